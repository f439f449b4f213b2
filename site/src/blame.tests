// Who's blamed, and for what, when a file's trends are untidy.
import test_tabs { css, open_tab }
import ./findings { Verdict }
import ./plant { Loop }
import ./samples {
  hunting, mode, one_loop, only_wobble, op, pv, search, sp, through, two_loops, wave, with_cells,
}
import ./screen { drop_file, edges, open_wobble }
import ./wobbles { Wobble }

fn verdict_and_points(text: Str) -> (Verdict, Int) {
  suspect = only_wobble(text).suspects[0]
  (suspect.finding.verdict, suspect.points())
}

// Each loop's position in the file, its verdict and its delay, from the top of the ranking down.
fn ranks(wobble: Wobble) -> List<(Int, Verdict, Int?)> {
  wobble.suspects.map(suspect => (Int(suspect.loop_index), suspect.finding.verdict, suspect.delay))
}

fn leader_and_follower() -> Text {
  two_loops(800, m => wave(40, 200, m), m => 0.8 * wave(40, 220, m))
}

test "one stray cell, in any column of either loop, changes no verdict or delay" {
  set_time_limit(120s)
  (column, cell) = (each(sp, pv, op) + each(0, 4), each("0", "100"))
  text = leader_and_follower()
  for minute in 400..440 {
    expect ranks(only_wobble(with_cells(text, [minute], column, cell)))
      == [(0, :following, 0), (1, :following, 20)]
  }
}

test "a stray target doesn't excuse a loop that hunts" {
  expect verdict_and_points(with_cells(hunting(start: 200), [430], sp, "-20")) == (:tuning, 90)
}

test "a stray command doesn't get a follower accused in week 1" with test_tabs {
  set_time_limit(120s)
  follower = Loop.all.find_where(each => each.tag() == "PC-206") else panic("that's a loop")
  text = with_cells(samples.first_week(to: 3000), [1200], 4 * follower + op, "0")
  expect only_wobble(text).suspects.all(suspect => suspect.finding.verdict is :following | :manual)
  tab = open_tab("/")
  drop_file(tab, text)
  expect tab.texts(css(".wobble-card .lead")) == ["Probably enters at TC-102, in manual"]
}

// B has a fast wave until minute `until`, and joins A's slow one at minute `joins`.
fn one_wave_after_another(until: Int, joins: Int) -> Text {
  two_loops(
    2000,
    m => wave(60, 1000, m),
    m => {
      if m < until { wave(25, 100, m) } else { 0.9 * wave(60, joins, m) }
    },
  )
}

test "a loop's earlier wobble doesn't make it first in the next" {
  [fast, slow] = search(one_wave_after_another(1000, 1030)) else panic("there should be two")
  expect ranks(fast) == [(1, :following, 0)]
  expect ranks(slow) == [(0, :following, 0), (1, :following, 30)]
  expect slow.began() >= 1000 and slow.span.from >= 1000
}

test "nobody is first where one wave runs straight into the next" with test_tabs {
  text = one_wave_after_another(1025, 1025)
  [_, slow] = search(text) else panic("there should be two")
  expect ranks(slow) == [(0, :following, none), (1, :following, none)]

  tab = open_tab("/")
  drop_file(tab, text)
  open_wobble(tab, 1)
  expect tab.texts(css(".suspects .hint"))[0]
    .starts_with("Can't tell who began first. A loop's earlier wave ran straight into this one")
}

test "a loop has to begin a whole cycle of its earlier wave after the last that's counted" {
  // That one ends at minute 1000, and the next wave stands out after six minutes.
  is_timed = [1018, 1019].map(joins => {
    text = two_loops(
      2000,
      m => wave(40, 1000, m),
      m => {
        if m < 1000 { wave(25, 100, m) } else { wave(40, joins, m) }
      },
    )

    search(text)[1].is_timed()
  })

  expect is_timed == [false, true]
}

// B's earlier wave has another period and swing, and stops anywhere in a cycle.
data Past { period: Int, percent: Int, until: Int, rest: Int }
  where (10 <= period <= 28 or 56 <= period <= 120)
    and 1 <= percent <= 5
    and 880 <= until <= 1000
    and 0 <= rest <= 260

// Both loops then swing every 40 minutes, and A begins 20 minutes before B.
fn wobble_after(past: Past) -> Wobble {
  // The earlier wave fills under half of the file, so that a fast one isn't taken for noise.
  joins = past.until + past.rest
  text = two_loops(
    2000,
    m => wave(40, joins - 20, m),
    m => {
      if m < past.until {
        F64(past.percent) * wave(past.period, 100, m)
      } else {
        wave(40, joins, m)
      }
    },
  )

  [_, later] = search(text) else panic("there should be two")
  later
}

test "whatever a follower did before, and however it stopped, it isn't first" (past: Past) {
  later = wobble_after(past)
  expect later.suspects.size == 2 and later.suspect(1)?.delay != 0

  // A shorter rest may be counted as part of the earlier wave's last cycle.
  expect past.rest < 2 * max(past.period, 40) or later.is_timed()
}

test "the tail of a slow wave isn't a start, even over half a cycle after the last that's counted" {
  expect not wobble_after(Past { period: 100, percent: 1, until: 968, rest: 2 }).is_timed()
}

test "a source whose swing grows is still first" {
  wobble = only_wobble(
    two_loops(1400, m => wave(40, 60, m) * if m < 620 { 0.5 } else { 3.0 }, m => wave(40, 300, m))
  )
  expect ranks(wobble) == [(0, :following, 0), (1, :following, 240)] and wobble.began() == 66
}

test "nobody is first if a growing swing is there from the first row" {
  text = two_loops(1400, m => (0.5 + F64(m) / 300.0) * wave(40, 0, m), m => wave(40, 200, m))
  expect ranks(only_wobble(text)) == [(0, :following, none), (1, :following, none)]
}

// After six cycles of 1%, the swing takes some minutes to grow.
data Growth { from: Int, minutes: Int, times: Int }
  where 320 <= from <= 900 and 1 <= minutes <= 600 and 2 <= times <= 40

test "however far or fast a wave grows, it began with its first swing" (growth: Growth) {
  // Over half of the file is calm, so that a large wave's curves aren't taken for noise.
  source = List.filled_by(1400, m => {
    done = F64((m - growth.from).clamp(0, growth.minutes)) / F64(growth.minutes)
    0.5 * (1.0 + done * F64(growth.times - 1)) * wave(40, 60, m)
  })

  text = two_loops(2900, m => source.get(m) else 0.0, m => wave(40, 100, m))
  expect search(text)[0].suspects.map(suspect => suspect.finding.began) == [66, 106]
}

test "two steady cycles are enough to show how a wave began" {
  text =
    two_loops(1400, m => wave(40, 60, m) * if m < 180 { 0.5 } else { 3.0 }, m => wave(40, 80, m))
  expect ranks(only_wobble(text)) == [(0, :following, 0), (1, :following, 20)]
}

test "a wave that keeps doubling has begun by the end of its second counted cycle" {
  text =
    one_loop(800, m => wave(40, 60, m) * 0.4 * F64(2.pow((m - 60).clamp(0, 160) / 40)), _ => 0.0)
  finding = only_wobble(text).suspects[0].finding
  expect finding.began == finding.cycles()[1].to
}

test "MANUAL and IMAN are manual, and an unknown word is still a lost cell" {
  (minutes, word, expected) = each(
    (through(400, 409), "MANUAL", (Verdict.manual, 45)),
    (through(400, 400), "iman", (Verdict.manual, 45)),
    (through(400, 409), "Bad", (Verdict.tuning, 90)),
  )
  expect verdict_and_points(with_cells(hunting(), minutes, mode, word)) == expected
}

test "a time in MANUAL is hatched, and isn't put down to tuning" with test_tabs {
  tab = open_tab("/")
  drop_file(tab, with_cells(hunting(), through(400, 409), mode, "MANUAL"))
  expect edges(tab, ".wall", ".manual-time") == [(400, 410)]
  open_wobble(tab, 0)
  expect tab.is_visible("TC-7 was in manual") and tab.is_visible("45 points as a source")
}

test "a source that stays in Manual has no gap, and leads its card" with test_tabs {
  text = two_loops(800, m => wave(40, 60, m), m => 0.8 * wave(40, 80, m))
  steady = with_cells(text, through(0, 799), op, "50")
  tab = open_tab("/")
  drop_file(tab, with_cells(steady, through(30, 799), mode, "Manual"))
  expect tab.count(css(".gap")) == 0
  expect tab.texts(css(".wobble-card .lead")) == ["Probably enters at A, in manual"]
}

test "dropouts that keep in step with a smooth wave don't make it stick" with test_tabs {
  smooth = one_loop(800, m => wave(40, 60, m), m => 3.0 * wave(40, 58, m))
  text = with_cells(smooth, through(0, 799).filter(m => (m + 5) % 20 < 10), pv, "Bad")
  expect only_wobble(text).suspects[0].finding.stalls.is_empty()

  tab = open_tab("/")
  drop_file(tab, text)
  open_wobble(tab, 0)
  expect tab.count(css(".stall, .ruler, .valve-plot figcaption b")) == 0
}

// The measurement jumps a minute after each multiple of eight, and is lost at this remainder.
fn sticky_but_for(lost: Int?) -> Text {
  text = one_loop(
    800,
    m => if m < 65 { 0.0 } else if (m - 1) % 16 < 8 { -2.0 } else { 2.0 },
    m => if m < 64 { 0.0 } else { 2.0 - F64((m % 16 - 8).abs()) / 2.0 },
  )

  with_cells(text, through(65, 799).filter(m => lost == m % 8), pv, "Bad")
}

test "a valve still sticks with a measurement lost in the middle of each stall" with test_tabs {
  tab = open_tab("/")
  drop_file(tab, sticky_but_for(each(none, some(4))))
  open_wobble(tab, 0)
  expect tab.is_visible("A probably sticks")
  expect tab.texts(css(".reason"))[0].starts_with("90 times,")
  expect tab.texts(css(".valve-plot figcaption b")) == ["4.0%"]
}

test "it isn't said to stick if each jump is from a held measurement" {
  expect only_wobble(sticky_but_for(0)).suspects[0].finding.verdict == :following
}

import test_tabs { css, open_tab }
import ./findings { finding_for }
import ./plant { Loop }
import ./samples {
  first_week, leader_and_follower, one_loop, only_wobble, pv, ranks, search, through, two_loops,
  wave, with_cells,
}
import ./screen { drop_file, open_wobble }
import ./waves
import ./wobbles { Wobble }

test "a wave that opens with a dip began half a cycle before its first counted rise" {
  dipping = waves.delayed(100, waves.square(20, 300, 200))
  rising = waves.delayed(100, waves.square(20, -300, 200))
  for (signal, first_rise) in [(dipping, 110), (rising, 100)] {
    finding = finding_for(waves.measuring(signal))
    expect (finding.start.minute, finding.span.from) == (100, first_rise)
  }
}

test "a lopsided first cycle isn't counted, but the wave still began with it" {
  signal = waves.flat(100) + List.filled(3, 5150) + waves.square(20, 300, 200)
  finding = finding_for(waves.measuring(signal))
  expect (finding.start.minute, finding.span.from) == (100, 113)
}

// It climbs or falls by up to the wave's whole swing, over 100 minutes.
data Ramp { from: Size, height: Int } where from <= 300 and -300 <= height <= 300

test "a slow ramp, before a wave or as it starts, never makes it seem early" (ramp: Ramp) {
  period = each(20, 40)
  wave = waves.delayed(300, waves.square(period, each(-300, 300), 600))
  signal: List<Reading> =
    List.filled_by(900, t => { wave[t] + ramp.height * (t - ramp.from).clamp(0, 100) / 100 })

  // A ramp that goes against the wave's first swing may hide that one, but not the second.
  expect 300 <= finding_for(waves.measuring(signal)).start.minute <= 300 + period / 2
}

test "a wave began with its first cycles, however many were too faint to count" {
  faint = waves.square(20, 58, 20 * each(1..=8))
  signal = waves.delayed(100, faint + waves.square(20, 64, 200))
  expect finding_for(waves.measuring(signal)).start.minute == 100
}

test "a movement only begins a wave if it's 6 times the noise" (roughness: waves.Roughness) {
  // Two fifths of the swing is 1.68%. The wave first rises at minute 640, just after a dip.
  least = max(168, 6 * min(roughness, 50))
  (dip, expected) = each((least, 632), (least - 1, 640))
  wave: List<Reading> = waves.square(20, -420, 260).map(reading => reading + 210)
  var signal = waves.with_noise_of(roughness, waves.delayed(40, wave))
  signal[632..640].fill(5000 - dip)
  expect finding_for(waves.measuring(signal)).start.minute == expected
}

test "a wave isn't traced back across a gap" {
  // It's too faint to count from minute 100, and the gap ends just before it rises at 150.
  signal = waves.delayed(100, waves.square(20, 58, 100) + waves.square(20, 64, 200))
  finding = finding_for(waves.with_gap(waves.measuring(signal), 144, 145))
  expect (finding.start.stretch, finding.start.minute) == (Span { from: 145, to: 400 }, 150)
}

// The rows from 9 Jan 14:00 to 10 Jan 13:59.
fn one_day() -> Text { first_week(from: 3 * 1440, to: 4 * 1440) }

test "in a day from the middle of a wobble, only the loop that sticks has points" {
  wobble = only_wobble(one_day())
  expect not wobble.is_timed() and wobble.source().loop_index == Loop.fresh_feed.index()
  expect wobble.source().finding.verdict == :sticking
  expect wobble.suspects.map(suspect => suspect.points()) == [90] + List.filled(20, 0)
}

test "the page lists that day's loops in the file's order, with no delays" with test_tabs {
  tab = open_tab("/")
  drop_file(tab, one_day())
  expect screen.in_view(tab) == "9 Jan 14:00 – 10 Jan 13:59"
  expect tab.texts(css(".untimed")) == ["Can't tell who began first"]
  every_tag = tab.texts(css(".wall li b"))
  open_wobble(tab, 0)
  tags = tab.texts(css(".wall li b"))
  expect tags.size == 21 and tags == every_tag.filter(tag => tags.has(tag))
  expect tab.texts(css(".suspects td"))[..3] == ["1 FC-201", "Sticks", "90"]
  expect tab.count(css(".onset")) == 0 and not tab.is_visible("Began")
}

test "a gap just before the first loop begins takes away the points for starts" with test_tabs {
  tab = open_tab("/")
  drop_file(tab, leader_and_follower())
  expect tab.texts(css(".wobble-card .lead")) == ["Perhaps enters at A"]
  expect tab.texts(css(".suspects td"))
    == ["1 A", "Follows", "first", "45", "2 B", "Follows", "+20 min", "10"]
  expect tab.count(css(".suspects .hint")) == 0

  drop_file(tab, with_cells(leader_and_follower(), through(170, 190), pv, "Bad"))
  expect tab.texts(css(".suspects td")) == ["1 A", "Follows", "20", "2 B", "Follows", "0"]
  expect tab.texts(css(".suspects .hint")) == [
    "Can't tell who began first. A loop began within a cycle of a gap or of the first reading, so it may have been swinging already.",
  ]
}

// B has a fast wave until minute `until`, and joins A's slow one at minute `joins`.
fn one_wave_after_another(until: Int, joins: Int) -> Text {
  two_loops(
    2000,
    m => wave(60, 1000, m),
    m => {
      if m < until { wave(25, 100, m) } else { 0.9 * wave(60, joins, m) }
    },
  )
}

test "a loop's earlier wobble doesn't make it first in the next" {
  [fast, slow] = search(one_wave_after_another(1000, 1030)) else panic("there should be two")
  expect ranks(fast) == [(1, :following, 0)]
  expect ranks(slow) == [(0, :following, 0), (1, :following, 30)]
  expect slow.began() >= 1000 and slow.span.from >= 1000
}

test "nobody is first where one wave runs straight into the next" with test_tabs {
  text = one_wave_after_another(1025, 1025)
  [_, slow] = search(text) else panic("there should be two")
  expect ranks(slow) == [(0, :following, none), (1, :following, none)]

  tab = open_tab("/")
  drop_file(tab, text)
  open_wobble(tab, 1)
  expect tab.texts(css(".suspects .hint"))[0]
    .starts_with("Can't tell who began first. A loop's earlier wave ran straight into this one")
}

test "it's the last earlier wave that runs on, and that's the reason given even after a gap"
    with test_tabs {
  text = two_loops(
    2000,
    m => wave(60, 1000, m),
    m => {
      if m < 500 { return wave(16, 100, m) }
      if m < 1025 { wave(25, 600, m) } else { 0.9 * wave(60, 1025, m) }
    },
  )

  tab = open_tab("/")
  drop_file(tab, each(text, with_cells(text, through(970, 990), pv, "Bad")))
  expect tab.texts(css(".wobble-card strong"))
    == ["1 loop, every 16 min", "1 loop, every 25 min", "2 loops, every 60 min"]
  expect [0, 1, 2].map(index => tab.count(css(".tint-{index} .untimed"))) == [0, 0, 1]
  open_wobble(tab, 2)
  expect tab.texts(css(".suspects .hint")) == [
    "Can't tell who began first. A loop's earlier wave ran straight into this one, so there's no telling where this one began.",
  ]
}

test "a loop has to begin a whole cycle of its earlier wave after the last that's counted" {
  // That one ends at minute 1000, and the next wave stands out after six minutes.
  is_timed = [1018, 1019].map(joins => {
    text = two_loops(
      2000,
      m => wave(40, 1000, m),
      m => {
        if m < 1000 { wave(25, 100, m) } else { wave(40, joins, m) }
      },
    )

    search(text)[1].is_timed()
  })

  expect is_timed == [false, true]
}

// B's earlier wave has another period and swing, and stops anywhere in a cycle.
data Past { period: Int, percent: Int, until: Int, rest: Int }
  where (10 <= period <= 28 or 56 <= period <= 120)
    and 1 <= percent <= 5
    and 880 <= until <= 1000
    and 0 <= rest <= 260

// Both loops then swing every 40 minutes, and A begins 20 minutes before B.
fn wobble_after(past: Past) -> Wobble {
  // The earlier wave fills under half of the file, so that a fast one isn't taken for noise.
  joins = past.until + past.rest
  text = two_loops(
    2000,
    m => wave(40, joins - 20, m),
    m => {
      if m < past.until {
        F64(past.percent) * wave(past.period, 100, m)
      } else {
        wave(40, joins, m)
      }
    },
  )

  [_, later] = search(text) else panic("there should be two")
  later
}

test "whatever a follower did before, and however it stopped, it isn't first" (past: Past) {
  later = wobble_after(past)
  expect later.suspects.size == 2 and later.suspect(1)?.delay != 0

  // A shorter rest may be counted as part of the earlier wave's last cycle.
  expect past.rest < 2 * max(past.period, 40) or later.is_timed()
}

test "the tail of a slow wave isn't a start, even over half a cycle after the last that's counted" {
  expect not wobble_after(Past { period: 100, percent: 1, until: 968, rest: 2 }).is_timed()
}

test "a source whose swing grows is still first" {
  wobble = only_wobble(
    two_loops(1400, m => wave(40, 60, m) * if m < 620 { 0.5 } else { 3.0 }, m => wave(40, 300, m))
  )
  expect ranks(wobble) == [(0, :following, 0), (1, :following, 240)] and wobble.began() == 66
}

test "nobody is first if a growing swing is there from the first row" {
  text = two_loops(1400, m => (0.5 + F64(m) / 300.0) * wave(40, 0, m), m => wave(40, 200, m))
  expect ranks(only_wobble(text)) == [(0, :following, none), (1, :following, none)]
}

// After six cycles of 1%, the swing takes some minutes to grow.
data Growth { from: Int, minutes: Int, times: Int }
  where 320 <= from <= 900 and 1 <= minutes <= 600 and 2 <= times <= 40

test "however far or fast a wave grows, it began with its first swing" (growth: Growth) {
  // Over half of the file is calm, so that a large wave's curves aren't taken for noise.
  source = List.filled_by(1400, m => {
    done = F64((m - growth.from).clamp(0, growth.minutes)) / F64(growth.minutes)
    0.5 * (1.0 + done * F64(growth.times - 1)) * wave(40, 60, m)
  })

  text = two_loops(2900, m => source.get(m) else 0.0, m => wave(40, 100, m))
  expect search(text)[0].suspects.map(suspect => suspect.finding.start.minute) == [66, 106]
}

test "two steady cycles are enough to show how a wave began" {
  text =
    two_loops(1400, m => wave(40, 60, m) * if m < 180 { 0.5 } else { 3.0 }, m => wave(40, 80, m))
  expect ranks(only_wobble(text)) == [(0, :following, 0), (1, :following, 20)]
}

test "a wave that keeps doubling has begun by the end of its second counted cycle" {
  text =
    one_loop(800, m => wave(40, 60, m) * 0.4 * F64(2.pow((m - 60).clamp(0, 160) / 40)), _ => 0.0)
  finding = only_wobble(text).source().finding
  expect finding.start.minute == finding.cycles()[1].to
}

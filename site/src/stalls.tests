import test_tabs { css, open_tab }
import ./mended { trusting }
import ./plant { Loop }
import ./samples {
  column_of, first_week, hunting, one_loop, only_wobble, op, pv, search, sp, through, wave,
  with_cells,
}
import ./screen { drop_file, open_wobble }
import ./trend { Reading }
import ./waves

fn stalls_in(recorded: Trend) -> List<(Int, Int)> {
  trend = trusting(recorded)
  find_stalls(trend, trend.span(), noise.measure(trend))
    .map(stall => (Int(stall.first), Int(stall.last)))
}

test "each half of a sticky cycle is a stall, and its push is the width of the sticking" {
  recorded = waves.sticky_loop(50)
  trend = trusting(recorded)
  stalls = find_stalls(trend, Span { from: 10, to: 40 }, noise.measure(trend))
  expect stalls.map(stall => (stall.first, stall.last)) == [(10, 19), (20, 29), (30, 39)]
  expect stalls.all(stall => stall.push(recorded) == 400)
}

test "a still response isn't a stall if the command is still too" {
  expect stalls_in(waves.measuring(waves.square(20, 300, 60))).is_empty()
}

test "nor if the command moves once and then rests" {
  trend = waves.trend_of(waves.square(20, 300, 60), waves.square(10, 400, 60))
  expect stalls_in(trend).is_empty()
}

test "nor if the command barely moves" {
  trend = waves.trend_of(waves.square(20, 300, 60), waves.triangle(20, 100, 61)[1..].list())
  expect stalls_in(trend).is_empty()
}

test "a response that follows its command isn't stuck" {
  ramps = waves.triangle(40, 900, 120)
  expect stalls_in(waves.trend_of(ramps, ramps)).is_empty()
}

test "a controller that holds its measurement steady isn't stuck" {
  expect stalls_in(waves.trend_of(waves.flat(120), waves.triangle(40, 900, 120))).is_empty()
}

test "a response may wander by 0.25% and no more" {
  var trend = waves.sticky_loop(21)
  trend.measured.signal[15] += 25
  expect stalls_in(trend).has((10, 19))
  trend.measured.signal[15] += 1
  expect stalls_in(trend) == [(1, 9)]
}

test "the typical stall is the one with the median push" {
  trend = waves.trend_of(waves.flat(4), [0, 900, 1000, 1300])
  stalls = [1, 2, 3].map(minute => Stall { first: minute, last: minute })
  expect typical(stalls, trend)?.push(trend) == 300
  expect typical([], trend) is none
}

// The command rises by `push` over `minutes` while the response is still, and then that jumps.
fn is_seen(minutes: Size, push: Int, jump: Int) -> Bool {
  ramp: List<Reading> = List.filled_by(minutes + 1, t => 5000 + push * t / minutes)
  measured: List<Reading> = waves.flat(minutes + 2) + [5000 + jump]
  command: List<Reading> = waves.flat(1) + ramp + waves.flat(1)
  not stalls_in(waves.trend_of(measured, command)).is_empty()
}

test "a stall takes six minutes, a push of 1% and a jump of 1%" {
  expect is_seen(6, 100, 100) and is_seen(6, -100, -100)
  expect not is_seen(5, 100, 100) and not is_seen(6, 99, 100) and not is_seen(6, 100, 99)
}

test "the stall that's most like a push has to be within a tenth of it" {
  trend = waves.trend_of(waves.flat(4), [0, 900, 1000, 1330])
  stalls = [1, 2, 3].map(minute => Stall { first: minute, last: minute })
  expect most_like(stalls, 300, trend) == stalls[2] and most_like(stalls, 1000, trend) == stalls[0]
  expect most_like(stalls, 299, trend) is none and most_like([], 300, trend) is none
}

// The command rises for ten minutes, in which the response strays by `wander`. Then that jumps.
fn is_seen_under(roughness: waves.Roughness, wander: Int, jump: Int) -> Bool {
  var response = waves.flat(11) + [5000 + jump]
  response[5] += wander
  ramp: List<Reading> = List.filled_by(12, t => 5000 + 11 * t)
  trend = waves.trend_of(waves.with_noise_of(roughness, response), waves.delayed(24, ramp))
  stalls_in(trend).has((24, 34))
}

test "a stall may wander by 6 times the noise, and has to jump by 12" (roughness: waves.Roughness) {
  (allowed, sign) = (min(roughness, 50), each(1, -1))
  (wander, jump) = (sign * max(25, 6 * allowed), sign * max(100, 12 * allowed))
  expect is_seen_under(roughness, wander, jump)
  expect not is_seen_under(roughness, wander + sign, jump)
  expect not is_seen_under(roughness, wander, jump - sign)
}

test "a stall needs readings from the minute before it to its jump" {
  (gap, expected) = each(
    (8, [(10, 19)].list()),
    (9, [(11, 19)].list()),
    (12, [(1, 9)].list()),
    (20, [(1, 9)].list()),
    (21, [(1, 9), (10, 19)].list()),
  )
  expect stalls_in(waves.with_gap(waves.sticky_loop(22), gap, gap + 1)) == expected
}

fn stalls_if_held(minutes: [Int]) -> List<(Int, Int)> {
  var trend = waves.sticky_loop(22)
  for minute in minutes { trend.measured.held.add(minute) }
  stalls_in(trend)
}

test "a stall goes on through held measurements, but six after its first have to be read" {
  (minutes, expected) = each(
    ([12, 13, 14].list(), [(1, 9), (10, 19)].list()),
    ([16, 17, 18].list(), [(1, 9), (10, 19)].list()),
    ([11, 13, 14, 18].list(), [(1, 9)].list()),
  )
  expect stalls_if_held(minutes) == expected
}

test "a jump only counts if the measurement was read at that minute and the one before" {
  expect stalls_if_held(each([19].list(), [20].list(), [17, 18, 19].list())) == [(1, 9)]
}

test "dropouts that keep in step with a smooth wave don't make it stick" with test_tabs {
  smooth = one_loop(800, m => wave(40, 60, m), m => 3.0 * wave(40, 58, m))
  text = with_cells(smooth, through(0, 799).filter(m => (m + 5) % 20 < 10), pv, "Bad")
  expect only_wobble(text).source().finding.stalls.is_empty()

  tab = open_tab("/")
  drop_file(tab, text)
  open_wobble(tab, 0)
  expect tab.count(css(".stall, .ruler, .valve-plot figcaption b")) == 0
}

// The measurement jumps a minute after each multiple of eight, and is lost at this remainder.
fn sticky_but_for(lost: Int?) -> Text {
  text = one_loop(
    800,
    m => if m < 65 { 0.0 } else if (m - 1) % 16 < 8 { -2.0 } else { 2.0 },
    m => if m < 64 { 0.0 } else { 2.0 - F64((m % 16 - 8).abs()) / 2.0 },
  )

  with_cells(text, through(65, 799).filter(m => lost == m % 8), pv, "Bad")
}

test "a valve still sticks with a measurement lost in the middle of each stall" with test_tabs {
  tab = open_tab("/")
  drop_file(tab, sticky_but_for(each(none, some(4))))
  open_wobble(tab, 0)
  expect tab.is_visible("A probably sticks")
  expect tab.texts(css(".reason"))[0].starts_with("90 times,")
  expect tab.texts(css(".valve-plot figcaption b")) == ["4.0%"]
}

test "it isn't said to stick if each jump is from a held measurement" {
  expect only_wobble(sticky_but_for(0)).source().finding.verdict == :following
}

test "a valve still sticks with one measurement in five held" {
  minutes = through(1, 2015).map(i => 5 * i)
  found = search(with_cells(first_week(), minutes, column_of(:fresh_feed, pv), "Bad"))
  source = found[1].source()
  expect (source.loop_index, source.finding.verdict, source.points())
    == (Loop.fresh_feed.index(), :sticking, 115)
}

test "a smooth loop doesn't stick just because its measurement is held while its command moves" {
  apart = each(2..=11)
  text = with_cells(hunting(), through(0, 799).filter(minute => minute % apart != 0), pv, "")
  expect only_wobble(text).source().finding.verdict == :tuning
}

test "a stray only costs a stall if it's at that stall's jump or its last command" with test_tabs {
  set_time_limit(120s)
  (column, minute, count) =
    each((sp, 404, 90), (pv, 404, 90), (op, 404, 90), (pv, 401, 89), (op, 400, 89))
  tab = open_tab("/")
  drop_file(tab, with_cells(sticky_but_for(none), [minute], column, "0"))
  open_wobble(tab, 0)
  expect tab.is_visible("A probably sticks") and tab.is_visible("115 points as a source")
  expect tab.texts(css(".reason"))[0].starts_with("{count} times,")
  expect tab.texts(css(".valve-plot figcaption b")) == ["4.0%"]
}

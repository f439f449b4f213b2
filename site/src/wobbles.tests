import ./findings { Verdict }
import ./mended { trusting }
import ./noise
import ./pairs { Pairs }
import ./stalls
import ./trend { Reading }
import ./waves

// A loop that's quiet for `delay` minutes, and then swings every 20 minutes with its valve at rest.
fn follower(delay: Size, swing: Int) -> Trend {
  waves.measuring(waves.delayed(delay, waves.sine(20, swing, 200)))
}

fn late_sticky_loop() -> Trend {
  sticky = waves.sticky_loop(200)
  waves.trend_of(
    waves.delayed(60, sticky.measured.signal),
    waves.delayed(60, sticky.command.signal),
  )
}

fn summary(wobble: Wobble) -> List<(Int, Int?, Int)> {
  wobble.suspects.map(suspect => (Int(suspect.loop_index), suspect.delay, suspect.points()))
}

test "a sticking valve outranks a loop that began first and swings most" {
  quiet = waves.measuring(waves.flat(200))
  trends = [follower(50, 100), quiet, follower(30, 900), late_sticky_loop(), follower(51, 200)]
  [wobble] = find_wobbles(trends) else panic("there should be one wobble")

  // Each row has the loop, its delay and its points.
  expect summary(wobble) == [(3, 30, 70), (2, 0, 45), (0, 20, 10), (4, 21, 0)]
  expect wobble.in_order_of_start().map(suspect => suspect.loop_index) == [2, 0, 4, 3]
  expect wobble.span == Span { from: 35, to: 250 } and wobble.period == 20 * 60
  expect wobble.suspect(1) is none
}

test "loops that begin together are both first, and a tie in points goes to the earlier" {
  trends = [follower(90, 100), follower(30, 300), follower(30, 200), follower(80, 100)]
  expect summary(find_wobbles(trends)[0]) == [(1, 0, 45), (2, 0, 25), (3, 50, 0), (0, 60, 0)]
}

test "nobody is first if any loop began less than its own period into its stretch" {
  trends = [follower(90, 100), follower(30, 300), follower(45, 200)]
  [seen, unseen] = [70, 71].map(start => {
    find_wobbles([waves.with_gap(trends[0], start - 1, start), trends[1], trends[2]])[0]
  }) else panic("there are two")

  expect seen.suspect(0)?.finding.start.minute == 90
    and unseen.suspect(0)?.finding.start.minute == 90
  expect seen.is_timed() and summary(seen) == [(1, 0, 45), (2, 15, 10), (0, 60, 0)]
  expect not unseen.is_timed() and summary(unseen) == [(1, none, 20), (0, none, 0), (2, none, 0)]
  expect unseen.in_order_of_start().map(suspect => suspect.loop_index) == [0, 1, 2]
}

test "a loop in manual gets no points for its tuning" {
  hunting = waves.after_rest(waves.smooth_loop(20, 900, 200))
  by_hand = Trend { ..hunting, manual: [Span { from: 0, to: hunting.minutes() }] }
  expect summary(find_wobbles([by_hand, hunting])[0]) == [(1, 0, 90), (0, 0, 45)]
}

test "a loop whose spell is broken by one odd cycle is listed once" {
  broken = waves.square(20, 300, 140) + waves.delayed(15, waves.square(20, 300, 140))
  [wobble] = find_wobbles([waves.measuring(broken)]) else panic("there should be one wobble")
  expect wobble.suspects.map(suspect => suspect.finding.spells.size) == [2]
}

test "a quiet plant, or none at all, has no wobbles" {
  expect find_wobbles([]).is_empty()
  expect find_wobbles([waves.measuring([]), follower(0, 40)]).is_empty()
}

test "a wobble's period is the mean of all its cycles, and a period over 15% off is another wobble" {
  trends = [(40, 15), (46, 5), (47, 5)].map(((period, count)) => {
    signal = waves.square(period, 300, period * (count + 1))
    waves.measuring(signal)
  })

  expect find_wobbles(trends).map(wobble => (wobble.suspects.size, wobble.period))
    == [(2, (15 * 40 + 5 * 46) * 60 / 20), (1, 47 * 60)]
}

// A run of square or sawtooth waves, whose lengths creep by `growth` from one to the next.
data Burst { period: Size, growth: Size, count: Size, swing: Int, is_square: Bool }
  where 2 <= period <= 16 and growth <= 2 and 3 <= count <= 9 and 0 <= swing <= 10_000

type Bursts = List<Burst> where it.size <= 4
type Plant = List<Bursts> where it.size <= 4

fn signal_of(bursts: [Burst]) -> List<Reading> {
  var signal = List<Reading>()
  for burst in bursts {
    for i in 0..burst.count {
      length = burst.period + i * burst.growth
      signal.append(
        if burst.is_square {
          waves.square(length, burst.swing, length)
        } else {
          List.filled_by(length, t => burst.swing * t / length)
        }
      )
    }
  }

  signal
}

// The proofs are about a search that returns, so this looks for trends that make it panic.
test "on any waves, the search returns, with the time and the period of its spells" (plant: Plant) {
  gap_every = each(none, some(47))
  trends = plant.map(bursts => {
    signal = signal_of(bursts)
    in_gap = List.filled_by(signal.size, t => gap_every is some(apart) and t % apart == 5)
    Trend { ..waves.trend_of(signal, signal.reversed()), in_gap }
  })

  for wobble in find_wobbles(trends) {
    counted = wobble.suspects.flat_map(suspect => suspect.finding.cycles())
    expect wobble.span.from == counted.map(cycle => cycle.from).min()
    expect wobble.span.to == counted.map(cycle => cycle.to).max()
    expect wobble.period == counted.sum(cycle => Int(cycle.to - cycle.from)) * 60 / counted.size
  }
}

test "a loop that obeys a swinging target is following, and gets no points for its tuning" {
  verdicts = [0, 80, 120, 200].map(swing => {
    suspect = find_wobbles([waves.after_rest(waves.led_loop(swing))])[0].source()
    (suspect.finding.verdict, suspect.points())
  })

  expect verdicts == [(:tuning, 90), (:tuning, 90), (:following, 45), (:following, 45)]
}

data Gap { from: Size, minutes: Size } where from < 600 and 1 <= minutes <= 30
type Gaps = List<Gap> where it.size <= 5

// A loop that sticks, rests and then hunts. It has no noise, and nor has any stretch of it.
fn broken_loop(gaps: [Gap]) -> Trend {
  (sticky, hunting) = (waves.sticky_loop(300), waves.triangle(20, 400, 300))
  var trend = waves.trend_of(
    sticky.measured.signal + waves.delayed(30, hunting),
    sticky.command.signal + waves.delayed(30, waves.triangle(20, -900, 300)),
  )
  for gap in gaps {
    trend = waves.with_gap(trend, gap.from, gap.from + gap.minutes)
  }

  trend
}

test "whatever is stored in a gap, the answer is the same" (gaps: Gaps, junk: Reading) {
  trend = broken_loop(gaps)
  var spoiled = trend
  for minute, is_missing in trend.in_gap {
    if not is_missing { continue }
    spoiled.target.signal[minute] = junk
    spoiled.measured.signal[minute] = (junk + 3000 * minute) % 10_000
    spoiled.command.signal[minute] = 10_000 - junk
  }

  expect find_wobbles([spoiled]) == find_wobbles([trend])
}

// The minutes that a trend's spells and stalls run between, as if it began at `start`.
fn landmarks(recorded: Trend, start: Int) -> (Pairs, Pairs) {
  trend = trusting(recorded)
  counted = spells.find_spells(trend).flat_map(spell => spell.cycles)
  seen = stalls.find_stalls(trend, trend.span(), noise.measure(trend))
  (
    pairs.of_cycles(counted).map(((from, to)) => (start + from, start + to)),
    seen.map(stall => (start + stall.first, start + stall.last)),
  )
}

test "each stretch has the cycles and stalls that it would have as a whole trend" (gaps: Gaps) {
  trend = broken_loop(gaps)
  var pieces = List<(Pairs, Pairs)>(), from = 0
  for to in 0..=trend.minutes() {
    if trend.in_gap.get(to) == false { continue }
    piece =
      waves.trend_of(trend.measured.signal[from..to].list(), trend.command.signal[from..to].list())
    pieces.push(landmarks(piece, from))
    from = to + 1
  }

  expect landmarks(trend, 0)
    == (pieces.flat_map(piece => piece.0), pieces.flat_map(piece => piece.1))
}

// A loop that follows, sticks, hunts or is led. Each begins an hour after the last, and has only
// the five cycles that it needs, so it can't spare one to a stray.
fn four_kinds() -> List<Trend> {
  (gentle, wild) = (waves.sine(20, 200, 120), waves.sine(20, 600, 120))
  kinds = [
    waves.trend_of(gentle, gentle),
    waves.sticky_loop(120),
    waves.trend_of(gentle, wild),
    waves.with_target(waves.trend_of(gentle, wild), gentle),
  ]

  var trends = List<Trend>(), rests = 1
  for kind in kinds {
    var trend = kind
    for _ in 0..rests { trend = waves.after_rest(trend) }
    trends.push(trend)
    rests += 1
  }

  trends
}

// The verdicts from the top of the ranking down, and then the loops in the order that they began.
type Blame = (List<(Size, Verdict)>, List<Size>)

fn blame(trends: [Trend]) -> List<Blame> {
  find_wobbles(trends).map(
    wobble => (
      wobble.suspects.map(suspect => (suspect.loop_index, suspect.finding.verdict)),
      wobble.in_order_of_start().map(suspect => suspect.loop_index),
    )
  )
}

type Column = target | measured | command

data Stray { loop_index: Size, column: Column, minute: Size, reading: Reading }
  where loop_index < 4 and minute < 360 and (reading <= 4000 or reading >= 6000)

test "wherever a stray reading falls, the verdicts and the order are those without it" (
  stray: Stray,
) {
  var trends = four_kinds()
  expected: List<Blame> = [
    ([(1, :sticking), (2, :tuning), (0, :following), (3, :following)], [0, 1, 2, 3]),
  ]
  expect blame(trends) == expected

  // The minute is counted back from the end, where the wave is. The first and last are left alone.
  edit trend = trends[stray.loop_index]
  minute = trend.minutes() - 2 - stray.minute % (trend.minutes() - 2)
  match stray.column {
    :target => trend.target.signal[minute] = stray.reading
    :measured => trend.measured.signal[minute] = stray.reading
    :command => trend.command.signal[minute] = stray.reading
  }

  expect blame(trends) == expected
}

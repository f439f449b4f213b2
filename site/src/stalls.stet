// Finds the times when a valve seems stuck: the command keeps changing, the response stays still,
// and then it jumps.
import ./noise { Noise }
import ./trend { Span, Trend, is_unbroken }

pub const least_minutes = 6

// A response is still while it stays within 0.25% of where it started, or more if it's noisy.
pub const least_stillness = 25

// The command has to travel 1% of its range, and the response then has to jump at least as far.
pub const least_push = 100
pub const least_jump = 100

// The response is still from the reading at `first` to the one at `last`, and has moved by the
// next.
pub data Stall { first: Size, last: Size } where 0 < first <= last

pub fn Stall.span(self) -> Span { Span { from: @first, to: @last + 1 } }

// How far the valve was pushed before it moved. That's counted from the minute before the stall,
// which has the last command that the valve obeyed.
pub fn Stall.push(self, trend: Trend) -> Int {
  (trend.command.signal[@last] - trend.command.signal[@first - 1]).abs()
}

// The stall with the median push, or the larger of the middle two.
pub fn typical(stalls: [Stall], trend: Trend) -> Stall? {
  stalls.sorted_by(stall => stall.push(trend)).get(stalls.size / 2)
}

// The stall whose push is nearest to `push`, if that's within a tenth.
pub fn most_like(stalls: [Stall], push: Int, trend: Trend) -> Stall? {
  nearest = try stalls.min_by(stall => (stall.push(trend) - push).abs())
  if 10 * (nearest.push(trend) - push).abs() <= push { nearest } else { none }
}

// The limits here and in `is_stuck` are README.md's, written out so that changing them in the code
// breaks a proof.
pub spec fn still_limit(trend: Trend) -> Int { max(25, noise.measure(trend).times(6)) }

pub spec fn jump_limit(trend: Trend) -> Int { max(100, noise.measure(trend).times(12)) }

// The command moves the same way every minute, and far, while the response goes nowhere and then
// jumps. There's no gap from the minute that its push is counted from to the jump. Six of its
// minutes end in a measurement that was read, and not held, and so are both ends of its jump.
pub spec fn is_stuck(trend: Trend, stall: Stall) -> Bool {
  (first, last, command, measured) =
    (stall.first, stall.last, trend.command.signal, trend.measured.signal)
  first + 6 <= last < measured.size - 1
    and is_unbroken(trend, first - 1, last + 1)
    and range_list(first + 1, last + 1).count(t => not trend.measured.held.has(t)) >= 6
    and (command[last] - command[first]).abs() >= 100
    and (every t in first..last { command[t + 1] > command[t] }
      or every t in first..last { command[t + 1] < command[t] })
    and every t in first..=last { (measured[t] - measured[first]).abs() <= still_limit(trend) }
    and (measured[last + 1] - measured[last]).abs() >= jump_limit(trend)
    and not (trend.measured.held.has(last) or trend.measured.held.has(last + 1))
}

pub fn find_stalls(trend: Trend, during: Span, level: Noise) -> List<Stall> {
  require during.to <= trend.minutes()
  proved require level == noise.measure(trend)
  claim every stall in result {
    is_stuck(trend, stall) and during.has(stall.first) and during.has(stall.last)
  }

  claim every i in 1..result.size { result[i - 1].last < result[i].first }

  (stillness, jump) = (max(least_stillness, level.times(6)), max(least_jump, level.times(12)))
  var stalls = List<Stall>(), first = max(during.from, 1)
  while first + 1 < during.to {
    if trend.in_gap[first - 1] or trend.in_gap[first] {
      first += 1
      continue
    }

    stall = Stall { first, last: end_of_push(trend, first, during.to, stillness) }
    if is_long_and_far(trend, stall)
        and ends_in_jump(trend, stall, jump)
        and was_seen_still(trend, stall) {
      stalls.push(stall)
      first = stall.last + 1
    } else {
      first += 1
    }
  }

  stalls
}

// The last minute up to which the command keeps going one way and the response stays still.
fn end_of_push(trend: Trend, first: Size, limit: Size, stillness: Size) -> Size {
  proved require first + 1 < limit <= trend.minutes()
  claim first <= result < limit
  claim is_unbroken(trend, first + 1, result)
  claim every t in first..result { trend.command.signal[t + 1] > trend.command.signal[t] }
    or every t in first..result { trend.command.signal[t + 1] < trend.command.signal[t] }
  claim every t in first..=result {
    (trend.measured.signal[t] - trend.measured.signal[first]).abs() <= stillness
  }

  is_opening = trend.command.signal[first + 1] > trend.command.signal[first]
  var last = first
  while last + 1 < limit and not trend.in_gap[last + 1] {
    step = trend.command.signal[last + 1] - trend.command.signal[last]
    keeps_going = if is_opening { step > 0 } else { step < 0 }
    if not keeps_going
        or (trend.measured.signal[last + 1] - trend.measured.signal[first]).abs() > stillness {
      break
    }

    last += 1
  }

  last
}

fn is_long_and_far(trend: Trend, stall: Stall) -> Bool {
  stall.last - stall.first >= least_minutes
    and (trend.command.signal[stall.last] - trend.command.signal[stall.first]).abs() >= least_push
}

// A held measurement is still whatever the valve does, and then jumps as it catches up. So a
// dropout doesn't end a stall, but it can't make one either.
fn was_seen_still(trend: Trend, stall: Stall) -> Bool {
  claim result
    == (range_list(stall.first + 1, stall.last + 1).count(t => not trend.measured.held.has(t)) >= 6)

  var seen = 0
  for minute in stall.first + 1..stall.last + 1 {
    if not trend.measured.held.has(minute) { seen += 1 }
  }

  seen >= least_minutes
}

// A good controller also moves its valve while the measurement holds still, as it fights off a slow
// change in load. What gives a stuck valve away is the jump when it breaks free. It has to be
// read at both ends, since nobody knows what happened during a dropout.
fn ends_in_jump(trend: Trend, stall: Stall, jump: Int) -> Bool {
  after = trend.measured.signal.get(stall.last + 1) else return false
  not trend.in_gap[stall.last + 1]
    and (after - trend.measured.signal[stall.last]).abs() >= jump
    and not trend.measured.held.has(stall.last)
    and not trend.measured.held.has(stall.last + 1)
}

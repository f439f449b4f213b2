// Finds the times when a valve seems stuck: the command keeps changing, the response stays still,
// and then it jumps.
import ./mended { MendedTrend, is_unbroken }
import ./noise { Noise }
import ./trend { Span, Trend }

pub const least_minutes = 6

// A response is still while it stays within 0.25% of where it started, or more if it's noisy.
pub const least_stillness = 25

// The command has to travel 1% of its range, and the response then has to jump at least as far.
pub const least_push = 100
pub const least_jump = 100

// The response is still from the reading at `first` to the one at `last`, and has moved by the
// next.
pub data Stall { first: Size, last: Size } where 0 < first <= last

pub fn Stall.span(self) -> Span { Span { from: @first, to: @last + 1 } }

// How far the valve was pushed before it moved. That's counted from the minute before the stall,
// which has the last command that the valve obeyed. It's measured on the recorded trend, since its
// ruler has to span the commands that the valve plot draws. A stray at either end spoils this one
// push, but not the median.
pub fn Stall.push(self, recorded: Trend) -> Int {
  (recorded.command.signal[@last] - recorded.command.signal[@first - 1]).abs()
}

// The stall with the median push, or the larger of the middle two.
pub fn typical(stalls: [Stall], recorded: Trend) -> Stall? {
  stalls.sorted_by(stall => stall.push(recorded)).get(stalls.size / 2)
}

// The stall whose push is nearest to `push`, if that's within a tenth.
pub fn most_like(stalls: [Stall], push: Int, recorded: Trend) -> Stall? {
  nearest = try stalls.min_by(stall => (stall.push(recorded) - push).abs())
  if 10 * (nearest.push(recorded) - push).abs() <= push { nearest } else { none }
}

// The limits here and in `is_stuck` are README.md's, written out so that changing them in the code
// breaks a proof.
pub spec fn still_limit(trend: MendedTrend) -> Int { max(25, noise.measure(trend).times(6)) }

pub spec fn jump_limit(trend: MendedTrend) -> Int { max(100, noise.measure(trend).times(12)) }

// The command moves the same way every minute, and far, while the response goes nowhere and then
// jumps. There's no gap from the minute that its push is counted from to the jump. Six of its
// minutes end in a measurement that was really read, and so are both ends of its jump.
pub spec fn is_stuck(trend: MendedTrend, stall: Stall) -> Bool {
  (first, last, command, measured) =
    (stall.first, stall.last, trend.command.signal, trend.measured.signal)
  first + 6 <= last < measured.size - 1
    and is_unbroken(trend, first - 1, last + 1)
    and range_list(first + 1, last + 1).count(t => not trend.measured.unread.has(t)) >= 6
    and (command[last] - command[first]).abs() >= 100
    and (every t in first..last { command[t + 1] > command[t] }
      or every t in first..last { command[t + 1] < command[t] })
    and every t in first..=last { (measured[t] - measured[first]).abs() <= still_limit(trend) }
    and (measured[last + 1] - measured[last]).abs() >= jump_limit(trend)
    and not (trend.measured.unread.has(last) or trend.measured.unread.has(last + 1))
}

pub fn find_stalls(trend: MendedTrend, during: Span, level: Noise) -> List<Stall> {
  require during.to <= trend.minutes()
  proved require level == noise.measure(trend)
  claim every stall in result {
    is_stuck(trend, stall) and during.has(stall.first) and during.has(stall.last)
  }

  claim every i in 1..result.size { result[i - 1].last < result[i].first }

  (stillness, jump) = (max(least_stillness, level.times(6)), max(least_jump, level.times(12)))
  var stalls = List<Stall>(), first = max(during.from, 1)
  while first + 1 < during.to {
    if trend.in_gap[first - 1] or trend.in_gap[first] {
      first += 1
      continue
    }

    stall = Stall { first, last: end_of_push(trend, first, during.to, stillness) }
    if was_pushed_far(trend, stall)
        and ends_in_jump(trend, stall, jump)
        and was_seen_still(trend, stall) {
      stalls.push(stall)
      first = stall.last + 1
    } else {
      first += 1
    }
  }

  stalls
}

// The last minute up to which the command keeps going one way and the response stays still.
fn end_of_push(trend: MendedTrend, first: Size, limit: Size, stillness: Size) -> Size {
  proved require first + 1 < limit <= trend.minutes()
  claim first <= result < limit
  claim is_unbroken(trend, first + 1, result)
  claim every t in first..result { trend.command.signal[t + 1] > trend.command.signal[t] }
    or every t in first..result { trend.command.signal[t + 1] < trend.command.signal[t] }
  claim every t in first..=result {
    (trend.measured.signal[t] - trend.measured.signal[first]).abs() <= stillness
  }

  command = trend.command.signal
  measured = trend.measured.signal
  is_opening = command[first + 1] > command[first]
  var last = first
  while last + 1 < limit and not trend.in_gap[last + 1] {
    step = command[last + 1] - command[last]
    keeps_going = if is_opening { step > 0 } else { step < 0 }
    if not keeps_going or (measured[last + 1] - measured[first]).abs() > stillness { break }
    last += 1
  }

  last
}

fn was_pushed_far(trend: MendedTrend, stall: Stall) -> Bool {
  (trend.command.signal[stall.last] - trend.command.signal[stall.first]).abs() >= least_push
}

// A value that stands in for a dropout or a stray can be still whatever the valve does. So it
// doesn't end a stall, but it isn't one of the six minutes that a stall needs.
fn was_seen_still(trend: MendedTrend, stall: Stall) -> Bool {
  claim result
    == (range_list(stall.first + 1, stall.last + 1).count(t => not trend.measured.unread.has(t))
      >= 6)

  var seen = 0
  for minute in stall.first + 1..stall.last + 1 {
    if not trend.measured.unread.has(minute) { seen += 1 }
  }

  seen >= least_minutes
}

// A good controller also moves its valve while the measurement holds still, as it fights off a slow
// change in load. What gives a stuck valve away is the jump when it breaks free. It has to be
// read at both ends, since a measurement also jumps as it catches up after a dropout, and nobody
// knows what a stray hid.
fn ends_in_jump(trend: MendedTrend, stall: Stall, jump: Int) -> Bool {
  after = trend.measured.signal.get(stall.last + 1) else return false
  not trend.in_gap[stall.last + 1]
    and (after - trend.measured.signal[stall.last]).abs() >= jump
    and not trend.measured.unread.has(stall.last)
    and not trend.measured.unread.has(stall.last + 1)
}

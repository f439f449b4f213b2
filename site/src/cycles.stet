// Finds the complete cycles in a signal, without asking yet whether they're regular.
import ./trend { Reading, Span }

// A swing of less than 0.6% of the range is taken for noise.
pub const least_swing = 60

// A cycle runs from halfway up one rise to halfway up the next. That moment is sharp for any wave,
// while the peak of a square wave could be anywhere along its top.
pub data Cycle { from: Size, peak: Size, trough: Size, to: Size }
  where 0 < from <= peak < trough < to

pub fn Cycle.minutes(self) -> Size { @to - @from }

pub fn Cycle.span(self) -> Span { Span { from: @from, to: @to } }

// Whether the signal goes up, all the way down and up again in this cycle. The limits are
// README.md's, and are written out so that changing `least_swing` breaks a proof.
pub spec fn is_complete(cycle: Cycle, signal: [Reading]) -> Bool {
  cycle.to < signal.size
    and signal[cycle.peak] - signal[cycle.from - 1] >= 30
    and signal[cycle.peak] - signal[cycle.trough] >= 60
    and signal[cycle.to] - signal[cycle.trough] >= 30
}

// The turning points at the two ends of a climb.
data Rise { trough: Size, peak: Size }

pub fn find_cycles(signal: [Reading]) -> List<Cycle> {
  claim every cycle in result { is_complete(cycle, signal) }
  claim every i in 1..result.size { result[i - 1].to == result[i].from }

  rises = find_rises(signal)
  var cycles = List<Cycle>()
  for i in 1..rises.size {
    (rise, next) = (rises[i - 1], rises[i])
    cycles.push(Cycle {
      from: halfway_up(signal, rise),
      peak: rise.peak,
      trough: next.trough,
      to: halfway_up(signal, next),
    })
  }

  cycles
}

// A turning point counts once the signal has come back from it by `least_swing`. So neither noise
// nor a slow drift needs to be filtered out first.
fn find_rises(signal: [Reading]) -> List<Rise> {
  claim every rise in result { climbs(signal, rise) }
  claim every i in 1..result.size { falls(signal, result[i - 1].peak, result[i].trough) }

  var rises = List<Rise>()
  var trough: Size = 0, peak: Size = 0, is_rising = false
  for minute, reading in signal {
    if is_rising {
      if reading > signal[peak] { peak = minute }
      if signal[peak] - reading >= least_swing {
        rises.push(Rise { trough, peak })
        (trough, is_rising) = (minute, false)
      }
    } else {
      if reading < signal[trough] { trough = minute }
      if reading - signal[trough] >= least_swing { (peak, is_rising) = (minute, true) }
    }
  }

  if is_rising { rises.push(Rise { trough, peak }) }
  rises
}

spec fn climbs(signal: [Reading], rise: Rise) -> Bool {
  rise.trough < rise.peak < signal.size and signal[rise.peak] - signal[rise.trough] >= least_swing
}

spec fn falls(signal: [Reading], peak: Size, trough: Size) -> Bool {
  peak < trough < signal.size and signal[peak] - signal[trough] >= least_swing
}

// The first minute at which the rise is at least half done.
fn halfway_up(signal: [Reading], rise: Rise) -> Size {
  proved require climbs(signal, rise)
  claim rise.trough < result <= rise.peak
  claim 2 * signal[result - 1] < signal[rise.trough] + signal[rise.peak] <= 2 * signal[result]

  ends = signal[rise.trough] + signal[rise.peak]
  var minute = rise.trough + 1
  while 2 * signal[minute] < ends { minute += 1 }
  minute
}

// Finds the complete cycles in a signal, without asking yet whether they're regular.
import ./noise
import ./swings
import ./trend { Reading, Span }

// A swing of less than 0.6% of the range is taken for noise, however clean the signal is.
pub const least_swing = 60

// A cycle runs from halfway up one rise to halfway up the next. That moment is sharp for any wave,
// while the peak of a square wave could be anywhere along its top.
pub data Cycle { from: Size, peak: Size, trough: Size, to: Size }
  where 0 < from <= peak < trough < to

pub fn Cycle.minutes(self) -> Size { @to - @from }

pub fn Cycle.span(self) -> Span { Span { from: @from, to: @to } }

// Whether the signal goes up, all the way down and up again in this cycle.
pub spec fn is_complete(cycle: Cycle, signal: [Reading]) -> Bool {
  cycle.to < signal.size
    and 2 * (signal[cycle.peak] - signal[cycle.from - 1]) >= swings.limit(signal)
    and signal[cycle.peak] - signal[cycle.trough] >= swings.limit(signal)
    and 2 * (signal[cycle.to] - signal[cycle.trough]) >= swings.limit(signal)
}

// The turning points at the two ends of a climb.
data Rise { trough: Size, peak: Size }

pub fn find_cycles(signal: [Reading]) -> List<Cycle> {
  claim every cycle in result { is_complete(cycle, signal) }
  claim every i in 1..result.size { result[i - 1].to == result[i].from }
  claim every cycle in result { swings.is_cycle(signal, cycle) }

  // None is missed.
  claim every cycle: Cycle {
    if swings.is_cycle(signal, cycle) { result.has(cycle) }
  }

  rises = find_rises(signal)
  var cycles = List<Cycle>()
  for i in 1..rises.size {
    invariant cycles.size == i - 1
      and every k in 1..i { joins(signal, rises[k - 1], rises[k], cycles[k - 1]) }

    (rise, next) = (rises[i - 1], rises[i])
    cycles.push(Cycle {
      from: halfway_up(signal, rise),
      peak: rise.peak,
      trough: next.trough,
      to: halfway_up(signal, next),
    })
  }

  prove every cycle: Cycle {
    if swings.is_cycle(signal, cycle) {
      any k in 1..rises.size { joins(signal, rises[k - 1], rises[k], cycle) }
    }
  } by {
    joins_neighbors(signal, rises, cycle)
  }

  cycles
}

// A turning point counts once the signal has come back from it by more than noise could take it.
// So neither noise nor a slow drift needs to be filtered out first.
fn find_rises(signal: [Reading]) -> List<Rise> {
  claim are_all_rises(signal, result)

  limit = max(least_swing, noise.measure(signal).times(8))
  var rises = List<Rise>()
  var trough: Size = 0, peak: Size = 0, is_rising = false
  for minute, reading in signal {
    invariant every rise in rises { swings.is_rise(signal, rise.trough, rise.peak) }
    invariant every i in 1..rises.size {
      swings.is_drop(signal, rises[i - 1].peak, rises[i].trough)
    }

    invariant trough < max(minute, 1)
    invariant if rises.last() is some(last) {
      swings.is_drop(signal, last.peak, trough)
    } else {
      every t in 0..trough { signal[t] > signal[trough] }
    }

    invariant if is_rising {
      peak < minute
        and swings.is_climb(signal, trough, peak)
        and every t in peak..minute { 0 <= signal[peak] - signal[t] < limit }
    } else {
      every t in trough..minute { 0 <= signal[t] - signal[trough] < limit }
    }

    invariant every b in 0..minute {
      every a in 0..b {
        signal[b] - signal[a] < limit
          or overlaps_any(rises, a, b)
          or (is_rising and trough < b and a < peak)
      }
    }

    if is_rising {
      if reading > signal[peak] { peak = minute }
      if signal[peak] - reading >= limit {
        rises.push(Rise { trough, peak })
        (trough, is_rising) = (minute, false)
      }
    } else {
      if reading < signal[trough] { trough = minute }
      if reading - signal[trough] >= limit { (peak, is_rising) = (minute, true) }
    }
  }

  if is_rising { rises.push(Rise { trough, peak }) }
  rises
}

// The first minute at which the rise is at least half done.
fn halfway_up(signal: [Reading], rise: Rise) -> Size {
  proved require swings.is_climb(signal, rise.trough, rise.peak)
  claim swings.is_halfway(signal, rise.trough, rise.peak, result)

  ends = signal[rise.trough] + signal[rise.peak]
  var minute = rise.trough + 1
  while 2 * signal[minute] < ends { minute += 1 }
  minute
}

// Rises and drops take turns, and the signal never gains the limit without a rise.
spec fn are_all_rises(signal: [Reading], rises: [Rise]) -> Bool {
  every rise in rises { swings.is_rise(signal, rise.trough, rise.peak) }
    and every i in 1..rises.size { swings.is_drop(signal, rises[i - 1].peak, rises[i].trough) }
    and every b in 0..signal.size {
      every a in 0..b {
        signal[b] - signal[a] < swings.limit(signal) or overlaps_any(rises, a, b)
      }
    }
}

spec fn overlaps_any(rises: [Rise], from: Int, to: Int) -> Bool {
  any rise in rises { rise.trough < to and from < rise.peak }
}

spec fn joins(signal: [Reading], rise: Rise, next: Rise, cycle: Cycle) -> Bool {
  cycle.peak == rise.peak
    and cycle.trough == next.trough
    and swings.is_halfway(signal, rise.trough, rise.peak, cycle.from)
    and swings.is_halfway(signal, next.trough, next.peak, cycle.to)
}

// Both of a cycle's rises are in the list, and no other fits in the drop between them.
proof fn joins_neighbors(signal: [Reading], rises: [Rise], cycle: Cycle) {
  require are_all_rises(signal, rises) and swings.is_cycle(signal, cycle)
  claim any k in 1..rises.size { joins(signal, rises[k - 1], rises[k], cycle) }

  prove every rise: Rise {
    if swings.is_rise(signal, rise.trough, rise.peak) { rises.has(rise) }
  } by {
    prove overlaps_any(rises, rise.trough, rise.peak)

    // Some listed rise overlaps this one, so it is this one.
    prove every other in rises {
      other == rise or other.peak <= rise.trough or rise.peak <= other.trough
    } by {
      swings.rises_are_apart(signal, rise.trough, rise.peak, other.trough, other.peak)
    }
  }

  prove every j in 0..rises.size {
    every i in 0..j { rises[i].peak < rises[j].trough }
  }

  prove every high in cycle.trough..signal.size {
    if swings.is_rise(signal, cycle.trough, high) {
      rises.has(Rise { trough: cycle.trough, peak: high })
    }
  }
}

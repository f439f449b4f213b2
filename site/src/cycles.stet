// Finds the complete cycles in a stretch of a measurement, without asking yet whether they're
// regular.
import ./mended { MendedTrend }
import ./noise { Noise }
import ./swings
import ./trend { Reading, Span }

// A swing of less than 0.6% of the range is taken for noise, however clean the signal is.
pub const least_swing = 60

// A cycle runs from halfway up one rise to halfway up the next. That moment is sharp for any wave,
// while the peak of a square wave could be anywhere along its top.
pub data Cycle { from: Size, peak: Size, trough: Size, to: Size }
  where 0 < from <= peak < trough < to

pub fn Cycle.minutes(self) -> Size { @to - @from }

pub fn Cycle.span(self) -> Span { Span { from: @from, to: @to } }

// Whether the signal goes up, all the way down and up again in this cycle.
pub spec fn is_complete(cycle: Cycle, trend: MendedTrend) -> Bool {
  signal = trend.measured.signal
  cycle.to < signal.size
    and 2 * (signal[cycle.peak] - signal[cycle.from - 1]) >= swings.limit(trend)
    and signal[cycle.peak] - signal[cycle.trough] >= swings.limit(trend)
    and 2 * (signal[cycle.to] - signal[cycle.trough]) >= swings.limit(trend)
}

// The turning points at the two ends of a climb.
data Rise { trough: Size, peak: Size }

// `level` is the noise of the whole trend.
pub fn find_cycles(trend: MendedTrend, stretch: Span, level: Noise) -> List<Cycle> {
  proved require stretch.to <= trend.minutes() and level == noise.measure(trend)
  claim every cycle in result { is_complete(cycle, trend) }
  claim every cycle in result { stretch.from < cycle.from and cycle.to < stretch.to }
  claim every i in 1..result.size { result[i - 1].to == result[i].from }
  claim every cycle in result { swings.is_cycle(trend, stretch, cycle) }

  // None is missed.
  claim every cycle: Cycle {
    if swings.is_cycle(trend, stretch, cycle) { result.has(cycle) }
  }

  rises = find_rises(trend, stretch, level)
  var cycles = List<Cycle>()
  for i in 1..rises.size {
    invariant cycles.size == i - 1 and every k in 1..i {
      joins(trend.measured.signal, rises[k - 1], rises[k], cycles[k - 1])
    }

    (rise, next) = (rises[i - 1], rises[i])
    cycles.push(Cycle {
      from: halfway_up(trend, rise),
      peak: rise.peak,
      trough: next.trough,
      to: halfway_up(trend, next),
    })
  }

  prove every cycle: Cycle {
    if swings.is_cycle(trend, stretch, cycle) {
      any k in 1..rises.size { joins(trend.measured.signal, rises[k - 1], rises[k], cycle) }
    }
  } by {
    joins_neighbors(trend, stretch, rises, cycle)
  }

  cycles
}

// A turning point counts once the signal has come back from it by more than noise could take it.
// So neither noise nor a slow drift needs to be filtered out first.
fn find_rises(trend: MendedTrend, stretch: Span, level: Noise) -> List<Rise> {
  proved require stretch.to <= trend.minutes() and level == noise.measure(trend)
  claim are_all_rises(trend, stretch, result)

  (signal, limit) = (trend.measured.signal, max(least_swing, level.times(8)))
  var rises = List<Rise>()
  var trough = stretch.from, peak = stretch.from, is_rising = false
  for minute in stretch.from..stretch.to {
    invariant every rise in rises { swings.is_rise(trend, stretch, rise.trough, rise.peak) }
    invariant every i in 1..rises.size { swings.is_drop(trend, rises[i - 1].peak, rises[i].trough) }

    invariant stretch.from <= trough < max(minute, stretch.from + 1)
    invariant if rises.last() is some(last) {
      swings.is_drop(trend, last.peak, trough)
    } else {
      every t in stretch.from..trough { signal[t] > signal[trough] }
    }

    invariant if is_rising {
      peak < minute
        and swings.is_climb(trend, trough, peak)
        and every t in peak..minute { 0 <= signal[peak] - signal[t] < limit }
    } else {
      every t in trough..minute { 0 <= signal[t] - signal[trough] < limit }
    }

    invariant every b in stretch.from..minute {
      every a in stretch.from..b {
        signal[b] - signal[a] < limit
          or overlaps_any(rises, a, b)
          or (is_rising and trough < b and a < peak)
      }
    }

    reading = signal[minute]
    if is_rising {
      if reading > signal[peak] { peak = minute }
      if signal[peak] - reading >= limit {
        rises.push(Rise { trough, peak })
        (trough, is_rising) = (minute, false)
      }
    } else {
      if reading < signal[trough] { trough = minute }
      if reading - signal[trough] >= limit { (peak, is_rising) = (minute, true) }
    }
  }

  if is_rising { rises.push(Rise { trough, peak }) }
  rises
}

// The first minute at which the rise is at least half done.
fn halfway_up(trend: MendedTrend, rise: Rise) -> Size {
  proved require swings.is_climb(trend, rise.trough, rise.peak)
  claim swings.is_halfway(trend.measured.signal, rise.trough, rise.peak, result)

  signal = trend.measured.signal
  ends = signal[rise.trough] + signal[rise.peak]
  var minute = rise.trough + 1
  while 2 * signal[minute] < ends { minute += 1 }
  minute
}

// Rises and drops take turns, and the signal never gains the limit without a rise.
spec fn are_all_rises(trend: MendedTrend, stretch: Span, rises: [Rise]) -> Bool {
  signal = trend.measured.signal
  every rise in rises { swings.is_rise(trend, stretch, rise.trough, rise.peak) }
    and every i in 1..rises.size { swings.is_drop(trend, rises[i - 1].peak, rises[i].trough) }
    and every b in stretch.from..stretch.to {
      every a in stretch.from..b {
        signal[b] - signal[a] < swings.limit(trend) or overlaps_any(rises, a, b)
      }
    }
}

spec fn overlaps_any(rises: [Rise], from: Int, to: Int) -> Bool {
  any rise in rises { rise.trough < to and from < rise.peak }
}

spec fn joins(signal: [Reading], rise: Rise, next: Rise, cycle: Cycle) -> Bool {
  cycle.peak == rise.peak
    and cycle.trough == next.trough
    and swings.is_halfway(signal, rise.trough, rise.peak, cycle.from)
    and swings.is_halfway(signal, next.trough, next.peak, cycle.to)
}

// Both of a cycle's rises are in the list, and no other fits in the drop between them.
proof fn joins_neighbors(trend: MendedTrend, stretch: Span, rises: [Rise], cycle: Cycle) {
  require are_all_rises(trend, stretch, rises) and swings.is_cycle(trend, stretch, cycle)
  claim any k in 1..rises.size { joins(trend.measured.signal, rises[k - 1], rises[k], cycle) }

  // Some listed rise overlaps any given one, and rises that overlap are one and the same.
  prove every rise: Rise {
    if swings.is_rise(trend, stretch, rise.trough, rise.peak) { rises.has(rise) }
  }

  prove every j in 0..rises.size {
    every i in 0..j { rises[i].peak < rises[j].trough }
  }
}

// What a cycle is, said of the readings alone. None of this runs: cycles.stet is proved to find
// just the cycles that fit it.
import ./cycles { Cycle }
import ./mended { MendedTrend }
import ./noise
import ./trend { Reading, Span }

// The least that counts as a rise or a fall: 0.6%, or 8 times the loop's noise if that's more.
// The limits are README.md's, and are written out so that changing them in the code breaks a proof.
pub spec fn limit(trend: MendedTrend) -> Int {
  opaque

  claim 60 <= result <= 400

  max(60, noise.measure(trend).times(8))
}

// The signal climbs by the limit or more from its lowest point to its highest, and never dips as
// far.
pub spec fn is_climb(trend: MendedTrend, trough: Int, peak: Int) -> Bool {
  signal = trend.measured.signal
  0 <= trough < peak < signal.size
    and signal[peak] - signal[trough] >= limit(trend)
    and every t in trough..peak { signal[trough] <= signal[t] < signal[peak] }
    and every b in trough..=peak {
      every a in trough..b { signal[a] - signal[b] < limit(trend) }
    }
}

// The same, upside down.
pub spec fn is_drop(trend: MendedTrend, peak: Int, trough: Int) -> Bool {
  signal = trend.measured.signal
  0 <= peak < trough < signal.size
    and signal[peak] - signal[trough] >= limit(trend)
    and every t in peak..trough { signal[peak] >= signal[t] > signal[trough] }
    and every b in peak..=trough {
      every a in peak..b { signal[b] - signal[a] < limit(trend) }
    }
}

// It's the lowest point since the signal was higher by the limit, or since the stretch began.
pub spec fn is_bottom(trend: MendedTrend, stretch: Span, trough: Int) -> Bool {
  signal = trend.measured.signal
  any since in stretch.from..=trough {
    (since == stretch.from or signal[since] - signal[trough] >= limit(trend))
      and every t in since..trough { signal[t] > signal[trough] }
  }
}

// Nothing is higher until the signal is lower by the limit, or the stretch ends.
pub spec fn is_top(trend: MendedTrend, stretch: Span, peak: Int) -> Bool {
  signal = trend.measured.signal
  any until in peak..stretch.to {
    (until == stretch.to - 1 or signal[peak] - signal[until] >= limit(trend))
      and every t in peak..=until { signal[t] <= signal[peak] }
  }
}

// A whole climb, and not just a part of one.
pub spec fn is_rise(trend: MendedTrend, stretch: Span, trough: Int, peak: Int) -> Bool {
  stretch.from <= trough
    and peak < stretch.to <= trend.minutes()
    and is_climb(trend, trough, peak)
    and is_bottom(trend, stretch, trough)
    and is_top(trend, stretch, peak)
}

// It's the first minute at which the rise is at least half done.
pub spec fn is_halfway(signal: [Reading], trough: Int, peak: Int, minute: Int) -> Bool {
  trough < minute <= peak
    and 2 * signal[minute] >= signal[trough] + signal[peak]
    and every t in trough..minute { 2 * signal[t] < signal[trough] + signal[peak] }
}

// From halfway up one rise, through one drop, to halfway up the next rise.
pub spec fn is_cycle(trend: MendedTrend, stretch: Span, cycle: Cycle) -> Bool {
  signal = trend.measured.signal
  is_drop(trend, cycle.peak, cycle.trough)
    and any low in 0..cycle.peak {
      is_rise(trend, stretch, low, cycle.peak) and is_halfway(signal, low, cycle.peak, cycle.from)
    }
    and any high in cycle.trough..signal.size {
      is_rise(trend, stretch, cycle.trough, high)
        and is_halfway(signal, cycle.trough, high, cycle.to)
    }
}

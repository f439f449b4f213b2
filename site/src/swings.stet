// What a cycle is, said of the readings alone. None of this runs: cycles.stet is proved to find
// just the cycles that fit it.
import ./cycles { Cycle }
import ./noise
import ./trend { Reading }

// The least that counts as a rise or a fall: 0.6%, or 8 times the signal's noise if that's more.
// The limits are README.md's, and are written out so that changing them in the code breaks a proof.
pub spec fn limit(signal: [Reading]) -> Int {
  opaque

  claim 60 <= result <= 400

  max(60, noise.measure(signal).times(8))
}

// The signal climbs by the limit or more from its lowest point to its highest, and never dips as
// far.
pub spec fn is_climb(signal: [Reading], trough: Int, peak: Int) -> Bool {
  0 <= trough < peak < signal.size
    and signal[peak] - signal[trough] >= limit(signal)
    and every t in trough..peak { signal[trough] <= signal[t] < signal[peak] }
    and every b in trough..=peak {
      every a in trough..b { signal[a] - signal[b] < limit(signal) }
    }
}

// The same, upside down.
pub spec fn is_drop(signal: [Reading], peak: Int, trough: Int) -> Bool {
  0 <= peak < trough < signal.size
    and signal[peak] - signal[trough] >= limit(signal)
    and every t in peak..trough { signal[peak] >= signal[t] > signal[trough] }
    and every b in peak..=trough {
      every a in peak..b { signal[b] - signal[a] < limit(signal) }
    }
}

// It's the lowest point since the signal was higher by the limit, or since the record began.
pub spec fn is_bottom(signal: [Reading], trough: Int) -> Bool {
  any since in 0..=trough {
    (since == 0 or signal[since] - signal[trough] >= limit(signal))
      and every t in since..trough { signal[t] > signal[trough] }
  }
}

// Nothing is higher until the signal is lower by the limit, or the record ends.
pub spec fn is_top(signal: [Reading], peak: Int) -> Bool {
  any until in peak..signal.size {
    (until == signal.size - 1 or signal[peak] - signal[until] >= limit(signal))
      and every t in peak..=until { signal[t] <= signal[peak] }
  }
}

// A whole climb, and not just a part of one.
pub spec fn is_rise(signal: [Reading], trough: Int, peak: Int) -> Bool {
  is_climb(signal, trough, peak) and is_bottom(signal, trough) and is_top(signal, peak)
}

// It's the first minute at which the rise is at least half done.
pub spec fn is_halfway(signal: [Reading], trough: Int, peak: Int, minute: Int) -> Bool {
  trough < minute <= peak
    and 2 * signal[minute] >= signal[trough] + signal[peak]
    and every t in trough..minute { 2 * signal[t] < signal[trough] + signal[peak] }
}

// From halfway up one rise, through one drop, to halfway up the next rise.
pub spec fn is_cycle(signal: [Reading], cycle: Cycle) -> Bool {
  is_drop(signal, cycle.peak, cycle.trough)
    and any low in 0..cycle.peak {
      is_rise(signal, low, cycle.peak) and is_halfway(signal, low, cycle.peak, cycle.from)
    }
    and any high in cycle.trough..signal.size {
      is_rise(signal, cycle.trough, high) and is_halfway(signal, cycle.trough, high, cycle.to)
    }
}

// Rises that overlap are one and the same.
pub proof fn rises_are_apart(signal: [Reading], trough: Int, peak: Int, low: Int, high: Int) {
  require is_rise(signal, trough, peak) and is_rise(signal, low, high)
  claim (trough == low and peak == high) or peak <= low or high <= trough
}

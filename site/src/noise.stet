// Measures how noisy a signal is, so that the search's limits can allow for that.
import ./trend { Reading }

// A fast wave looks just like noise, so no more than 0.5% is ever allowed for.
const most = 50

// It's kept doubled, since the mean of two readings may end in a half.
pub type Noise { pub readonly doubled: Int }
  claim 0 <= @doubled <= 100

pub fn Noise.times(self, factor: u8) -> Int {
  proved require factor % 2 == 0  // So that it's exact.
  claim 2 * result == factor * @doubled

  @doubled * factor / 2
}

// The median distance of a reading from the mean of its two neighbors, or the larger of the middle
// two.
pub fn measure(signal: [Reading]) -> Noise {
  claim if signal.size < 3 { result.doubled == 0 }

  // At most half of the distances are less than it. Over half are no greater, unless it's capped.
  spec end = signal.size - 1
  spec distances = signal.size - 2
  claim if signal.size >= 3 {
    2 * count_within(signal, end, result.doubled - 1) <= distances
      and (result.doubled == 100 or 2 * count_within(signal, end, result.doubled) > distances)
  }

  if signal.size < 3 { return Noise { doubled: 0 } }

  // Tallying is much quicker than sorting a week of readings.
  var tally = [0; 2 * most]
  for minute in 1..signal.size - 1 {
    invariant every doubled, count in tally {
      count == count_within(signal, minute, doubled) - count_within(signal, minute, doubled - 1)
    }

    invariant count_within(signal, minute, -1) == 0

    distance = (2 * signal[minute] - signal[minute - 1] - signal[minute + 1]).abs()
    if distance < 2 * most { tally[distance] += 1 }
  }

  var seen = 0
  for doubled, count in tally {
    invariant seen == count_within(signal, end, doubled - 1)

    seen += count
    if 2 * seen > signal.size - 2 { return Noise { doubled } }
  }

  Noise { doubled: 2 * most }
}

// How many readings before `end` are within half of `doubled` of the mean of their neighbors.
spec fn count_within(signal: [Reading], end: Int, doubled: Int) -> Int {
  range_list(1, end).count(t => (signal[t - 1] + signal[t + 1] - 2 * signal[t]).abs() <= doubled)
}

import ./mended { MendedTrend }

// Measures how noisy a loop's measurement is, so that the search's limits can allow for that.

// A fast wave looks just like noise, so no more than 0.5% is ever allowed for.
const most = 50

// It's kept doubled, since the mean of two readings may end in a half.
pub type Noise { pub readonly doubled: Int }
  claim 0 <= @doubled <= 100

pub fn Noise.times(self, factor: u8) -> Int {
  proved require factor % 2 == 0  // So that it's exact.
  claim 2 * result == factor * @doubled

  @doubled * factor / 2
}

// The median distance of a reading from the mean of its two neighbors, or the larger of the middle
// two. It's taken over every three minutes in a row that have no gap.
pub fn measure(trend: MendedTrend) -> Noise {
  spec end = max(trend.minutes() - 1, 1)
  spec distances = count_distances(trend, end)
  claim if distances == 0 { result.doubled == 0 }

  // At most half of the distances are less than it. Over half are no greater, unless it's capped.
  claim if distances > 0 {
    2 * count_within(trend, end, result.doubled - 1) <= distances
      and (result.doubled == 100 or 2 * count_within(trend, end, result.doubled) > distances)
  }

  (signal, in_gap) = (trend.measured.signal, trend.in_gap)

  // Tallying is much quicker than sorting a week of readings.
  var tally = [0; 2 * most], total = 0
  for minute in 1..max(signal.size - 1, 1) {
    invariant every doubled, count in tally {
      count == count_within(trend, minute, doubled) - count_within(trend, minute, doubled - 1)
    }

    invariant count_within(trend, minute, -1) == 0 and total == count_distances(trend, minute)

    if in_gap[minute - 1] or in_gap[minute] or in_gap[minute + 1] { continue }
    total += 1
    distance = (2 * signal[minute] - signal[minute - 1] - signal[minute + 1]).abs()
    if distance < 2 * most { tally[distance] += 1 }
  }

  if total == 0 { return Noise { doubled: 0 } }
  var seen = 0
  for doubled, count in tally {
    invariant seen == count_within(trend, end, doubled - 1)

    seen += count
    if 2 * seen > total { return Noise { doubled } }
  }

  Noise { doubled: 2 * most }
}

// How many readings before `end` have both of their neighbors.
spec fn count_distances(trend: MendedTrend, end: Int) -> Int {
  range_list(1, end).count(t => has_neighbors(trend, t))
}

// How many of those are within half of `doubled` of the mean of their neighbors.
spec fn count_within(trend: MendedTrend, end: Int, doubled: Int) -> Int {
  signal = trend.measured.signal
  range_list(1, end).count(t => {
    has_neighbors(trend, t) and (signal[t - 1] + signal[t + 1] - 2 * signal[t]).abs() <= doubled
  })
}

spec fn has_neighbors(trend: MendedTrend, minute: Int) -> Bool {
  not (trend.in_gap[minute - 1] or trend.in_gap[minute] or trend.in_gap[minute + 1])
}

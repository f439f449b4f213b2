import ./mended { trusting }
import ./trend { Reading, Trend }
import ./waves

fn noise_in(trend: Trend) -> Noise { measure(trusting(trend)) }

fn noise_of(signal: [Reading]) -> Noise { noise_in(waves.measuring(signal)) }

test "the noise is the median distance from the neighbors' mean, or the larger of the middle two" {
  // The distances are 0.5, 20.5, 41 and 25.5.
  signal: List<Reading> = [100, 100, 101, 143, 103, 114]
  expect [3, 4, 5, 6].map(size => noise_of(signal[..size]).doubled) == [1, 41, 41, 51]
  expect noise_of(signal[..3]).times(6) == 3
}

test "a steady climb has none, and nor have fewer than three readings" {
  expect noise_of([0, 700, 1400, 2100]).doubled == 0
  expect noise_of([]).doubled == 0 and noise_of([0, 9000]).doubled == 0
}

test "it's capped at 0.5%" {
  expect noise_of(waves.jittery(waves.flat(400), 10)).doubled == 2 * 20
  expect noise_of(waves.jittery(waves.flat(400), 40)).doubled == 2 * 50
  expect noise_of(waves.sine(6, 500, 400)).doubled == 2 * 50
}

test "it's taken over every three minutes in a row that have no gap, whichever stretch they're in" {
  // The distances that count are 1 and 2, and then 10, 20 and 30.
  trend = waves.measuring([0, 0, 2, 8, 0, 900, 900, 0, 500, 500, 520, 580, 700])
  broken = waves.with_gap(waves.with_gap(trend, 4, 5), 7, 8)
  expect noise_in(broken).doubled == 2 * 10
  expect noise_in(waves.with_gap(broken, 12, 13)).doubled == 2 * 10
  expect noise_in(waves.with_gap(broken, 11, 13)).doubled == 2 * 2
  expect noise_in(waves.with_gap(waves.with_gap(broken, 2, 3), 10, 11)).doubled == 0
}

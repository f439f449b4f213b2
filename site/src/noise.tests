import ./waves

test "the noise is the median distance from the neighbors' mean, or the larger of the middle two" {
  // The distances are 0.5, 20.5, 41 and 25.5.
  signal: List<Reading> = [100, 100, 101, 143, 103, 114]
  expect [3, 4, 5, 6].map(size => measure(signal[..size]).doubled) == [1, 41, 41, 51]
  expect measure(signal[..3]).times(6) == 3
}

test "a steady climb has none, and nor have fewer than three readings" {
  expect measure([0, 700, 1400, 2100]).doubled == 0
  expect measure([]).doubled == 0 and measure([0, 9000]).doubled == 0
}

test "it's capped at 0.5%" {
  expect measure(waves.jittery(waves.flat(400), 10)).doubled == 2 * 20
  expect measure(waves.jittery(waves.flat(400), 40)).doubled == 2 * 50
  expect measure(waves.sine(6, 500, 400)).doubled == 2 * 50
}

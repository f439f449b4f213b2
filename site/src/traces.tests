const sample: List<Reading> = [10, 50, 30, 20, 90, 40, 0, 60, 70]

test "a line goes through each reading, and one more to reach the edge" {
  expect line(sample, Span { from: 1, to: 3 }, 1) == "M1 50L2 30L3 20"
  expect line(sample, Span { from: 7, to: 9 }, 1) == "M7 60L8 70"
}

test "a thinned line keeps each group's lowest and highest, in order" {
  expect line(sample, Span { from: 0, to: 9 }, 4) == "M0 10L1 50L4 90L6 0L8 70"
  expect line(sample, Span { from: 2, to: 9 }, 4) == "M2 30L3 20L4 90L6 0L8 70"
}

test "a scale has a margin, and doesn't magnify noise" {
  expect fitting([4000, 5000]) == Scale { low: 3900, high: 5100 }
  expect fitting([4990, 5010]) == Scale { low: 4880, high: 5120 }
  expect fitting([4000, 5000]).position_of(4200) == 0.25
}

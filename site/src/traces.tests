import ./waves

const sample: List<Reading> = [10, 50, 30, 20, 90, 40, 0, 60, 70]

test "a line goes through each reading, and one more to reach the edge" {
  expect line(sample, Span { from: 1, to: 3 }, 1) == "M1 50L2 30L3 20"
  expect line(sample, Span { from: 7, to: 9 }, 1) == "M7 60L8 70"
}

test "a thinned line keeps each group's lowest and highest, in order" {
  expect line(sample, Span { from: 0, to: 9 }, 4) == "M0 10L1 50L4 90L6 0L8 70"
  expect line(sample, Span { from: 2, to: 9 }, 4) == "M2 30L3 20L4 90L6 0L8 70"
}

test "a scale has a margin, and doesn't magnify noise" {
  expect fitting([4000, 5000]) == Scale { low: 3900, high: 5100 }
  expect fitting([4990, 5010]) == Scale { low: 4880, high: 5120 }
  expect fitting([4000, 5000]).position_of(4200) == 0.25
}

fn broken() -> Trend {
  waves.with_gap(waves.with_gap(waves.trend_of(sample, sample.reversed()), 4, 5), 6, 7)
}

test "lines break at a gap, even when they're thinned, and a lone reading still shows" {
  expect broken_line(sample, broken(), Span { from: 2, to: 8 }, 1) == "M2 30L3 20M5 40h1M7 60L8 70"
  expect broken_line(sample, broken(), Span { from: 2, to: 4 }, 1) == "M2 30L3 20"
  expect broken_line(sample, broken(), Span { from: 0, to: 9 }, 9) == "M0 10L1 50M5 40h1M7 60L8 70"
  expect orbit(broken(), Span { from: 2, to: 9 }) == "M0 30L40 20M20 40h0M50 60L10 70"
  expect orbit(broken(), Span { from: 4, to: 5 }) == ""
}

test "a scale leaves out what's in a gap" {
  expect fitting_read(sample, broken(), Span { from: 3, to: 8 }) == fitting([20, 60])
  expect fitting_read(sample, broken(), Span { from: 4, to: 5 }) == Scale { low: 0, high: 10_000 }
}

test "spans are only joined if what's between them is under a thousandth of the view" {
  spans = [Span { from: 0, to: 5 }, Span { from: 7, to: 8 }, Span { from: 11, to: 20 }]
  expect blurred(spans, Span { from: 0, to: 2000 }) == spans
  expect blurred(spans, Span { from: 0, to: 2001 }) == [Span { from: 0, to: 8 }, spans[2]]
}

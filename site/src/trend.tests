test "spans that only touch don't overlap" {
  morning = Span { from: 0, to: 10 }
  expect not morning.overlaps(Span { from: 10, to: 20 })
  expect not morning.overlaps(Span { from: 5, to: 5 })
  expect morning.overlap(Span { from: 9, to: 20 }) == Span { from: 9, to: 10 }
  expect morning.joined(Span { from: 15, to: 20 }) == Span { from: 0, to: 20 }
}

test "one minute in manual counts" {
  trend = Trend { target: [], measured: [], command: [], manual: [Span { from: 9, to: 12 }] }
  expect trend.is_ever_manual(Span { from: 0, to: 10 })
  expect not trend.is_ever_manual(Span { from: 0, to: 9 })
  expect trend.is_manual_at(11) and not trend.is_manual_at(12)
}

import ./waves

test "one minute in manual counts" {
  trend = trusting(Trend { ..waves.measuring([]), manual: [Span { from: 9, to: 12 }] })
  expect trend.is_ever_manual(Span { from: 0, to: 10 })
  expect not trend.is_ever_manual(Span { from: 0, to: 9 })
  expect trend.is_manual_at(11) and not trend.is_manual_at(12)
}

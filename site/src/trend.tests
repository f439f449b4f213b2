import ./pairs

test "spans that only touch don't overlap" {
  morning = Span { from: 0, to: 10 }
  expect not morning.overlaps(Span { from: 10, to: 20 })
  expect not morning.overlaps(Span { from: 5, to: 5 })
  expect morning.overlap(Span { from: 9, to: 20 }) == Span { from: 9, to: 10 }
  expect morning.joined(Span { from: 15, to: 20 }) == Span { from: 0, to: 20 }
}

test "a run is as long as it can be, within the time that's asked for" {
  flags = [true, true, false, true, false, false, true]
  (from, to, wanted, expected) = each(
    (0, 7, true, [(0, 2), (3, 4), (6, 7)].list()),
    (1, 5, false, [(2, 3), (4, 5)].list()),
    (4, 6, true, List<(Int, Int)>()),
  )
  expect pairs.of_spans(runs(flags, wanted, Span { from, to })) == expected
}

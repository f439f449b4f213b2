test "every week has four faults, in four different loops, and ends quietly" {
  story = for_week(each(1..=52))
  expect Set.of(story.faults.map(fault => fault.source.tag())).size == 4
  expect story.faults.all(fault => fault.span.to < week_minutes)
}

test "a week is the same each time, and unlike the next" {
  expect for_week(7) == for_week(7)
  expect for_week(7).faults != for_week(8).faults
}

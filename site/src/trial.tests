import ./wobbles

// How many of a wobble's loops still swing in the first week, after a remedy.
fn left_swinging(wobble_index: Size, subject: Loop, remedy: Remedy) -> Int {
  plot = story.for_week(1)
  wobble = wobbles.find_wobbles(simulator.run_week(plot))[wobble_index]
  replay(plot, wobble, subject, remedy).count(outcome => outcome.still_swings)
}

test "a sticking valve needs servicing, and retuning does nothing for it" {
  expect Remedy.all.map(remedy => left_swinging(1, :fresh_feed, remedy)) == [0, 21, 0]
}

test "a hunting controller needs retuning, and servicing does nothing for it" {
  expect Remedy.all.map(remedy => left_swinging(2, :jacket, remedy)) == [11, 0, 0]
}

test "nothing that's done to a loop stops a swing from outside" {
  expect Remedy.all.map(remedy => left_swinging(0, :furnace, remedy)) == [21, 21, 21]
}

test "nor does anything that's done to a follower stop its source" {
  expect Remedy.all.map(remedy => left_swinging(1, :feed_drum, remedy)) == [21, 21, 21]
}

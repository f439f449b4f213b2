import ./wobbles

// How many of a wobble's loops still swing in the first week, after a remedy.
fn left_swinging(wobble_index: Size, plant_loop: Loop, remedy: Remedy) -> Int {
  story = stories.for_week(1)
  wobble = wobbles.find_wobbles(simulator.run_week(story))[wobble_index]
  replay(story, wobble, plant_loop, remedy).count(outcome => outcome.still_swings)
}

test "a sticking valve needs servicing, and retuning does nothing for it" {
  expect Remedy.all.map(remedy => left_swinging(1, :fresh_feed, remedy)) == [0, 21, 0]
}

test "a hunting controller needs retuning, and servicing does nothing for it" {
  expect Remedy.all.map(remedy => left_swinging(2, :jacket, remedy)) == [11, 0, 0]
}

test "nothing that's done to a loop stops a swing from outside" {
  expect Remedy.all.map(remedy => left_swinging(0, :furnace, remedy)) == [21, 21, 21]
}

test "nor does anything that's done to a follower stop its source" {
  expect Remedy.all.map(remedy => left_swinging(1, :feed_drum, remedy)) == [21, 21, 21]
}

test "in every week, a remedy at the source stops all of its wobble or none, as it should" {
  set_time_limit(180s)
  story = stories.for_week(each(1..=52))
  for wobble in wobbles.find_wobbles(simulator.run_week(story)) {
    source = plant.loop_at(wobble.source().loop_index)
    fault = story.faults.first_where(each => each.source == source) else panic("it has no fault")
    all = wobble.suspects.size
    left = [Remedy.service, Remedy.retune, Remedy.manual].map(remedy => {
      replay(story, wobble, source, remedy).count(outcome => outcome.still_swings)
    })

    expect left == match fault.cause {
      :sticky_valve(_) => [0, all, 0]
      :high_gain => [all, 0, 0]
      :outside_swing(_) => [all, all, all]
    }
  }
}

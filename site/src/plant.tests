test "every loop comes after those that feed it, as the simulator needs" {
  expect links.all(pipe => pipe.from.index() < pipe.to.index())
}

test "each loop has its own tag, and its own place on the map" {
  expect Set.of(Loop.all.map(each => each.tag())).size == 36
  expect Set.of(Loop.all.map(each => (Int(each.area), each.place))).size == 36
  expect Loop.bed.tag() == "TC-303"
}

test "a swing only travels downstream" {
  expect downstream_of(:flash_level) == [:column_feed, :sump, :bottoms]
  expect downstream_of(:bottoms).is_empty()
  expect downstream_of(:fuel).all(each => each.area != :effluent)
}

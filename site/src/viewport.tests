fn showing(from: Int, to: Int) -> Viewport { whole(10_080).showing(from, to) }

test "zooming keeps the moment under the pointer where it is" {
  expect showing(1000, 2000).moved(0.25, 0.25, 2.0) == showing(1125, 1625)
}

test "dragging to the right goes back in time, and stops at minute 0" {
  expect showing(1000, 2000).moved(0.1, 0.4, 1.0) == showing(700, 1700)
  expect showing(100, 1100).moved(0.1, 0.9, 1.0) == showing(0, 1000)
}

test "zooming in stops at an hour, without sliding sideways" {
  expect showing(600, 660).moved(0.9, 0.9, 8.0) == showing(600, 660)
}

test "a scale of zero goes all the way out" {
  expect showing(600, 660).moved(0.5, 0.5, 0.0) == whole(10_080)
}

test "any gesture at all leaves a minute under the pointer" (from: F64, to: F64, scale: F64) {
  moved = showing(5000, 6000).moved(from, to, scale)
  expect moved.span().has(moved.minute_at(to))
}

test "ticks fall on round times" {
  expect whole(10_080).ticks(6, 0) == [0, 1440, 2880, 4320, 5760, 7200, 8640]
  expect showing(50, 400).ticks(6, 0) == [60, 120, 180, 240, 300, 360]
  expect whole(3000).ticks(2, 14 * 60) == [600, 2040]
  expect whole(60).ticks(4, 23 * 60 + 37) == [8, 23, 38, 53]
}

test "no gesture leaves shorter trends" (minutes: Length, from: F64, to: F64, scale: F64) {
  moved = whole(minutes).showing(30, 20_000).moved(from, to, scale)
  expect moved.span().to <= minutes and moved.moved(0.5, 0.5, 0.0) == whole(minutes)
  expect not whole(minutes).can_zoom_out()
}

import test_tabs { css, open_tab }
import ./screen
import ./simulator
import ./story

with test_tabs

test "a loop's strip is drawn from its own measurement, in the week that's open" {
  measured = simulator.run_week(story.for_week(2))[Int(Loop.bed)].measured
  drawn = screen.points(open_tab("/?week=2"), "[data-loop='303'] .plot > g > .trace")
  expect drawn.size > 400 and drawn.all(((minute, reading)) => measured[minute] == reading)
  expect drawn.map(point => point.1).max() == Int(measured.max() else 0)
}

test "a loop is tinted for each wobble that it's in, and hatched while it's in manual" {
  tab = open_tab("/")
  expect tab.count(css("[data-loop='303'] .spell")) == 3
  expect tab.count(css("[data-loop='101'] .spell")) == 0
  expect tab.count(css(".spell.tint-3")) == 5
  expect tab.count(css(".wall .manual-time")) == 3

  // The furnace is in manual from minute 503 to 2203, of 10,080.
  style = tab.attribute(css("[data-loop='102'] .manual-time"), "style") else ""
  expect style.contains("left: 4.99%") and style.contains("right: 78.145%")
}

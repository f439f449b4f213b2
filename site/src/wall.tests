import test_tabs { css, open_tab }
import ./screen
import ./weeks

with test_tabs

test "a loop's strip is drawn from its own measurement, in the week that's open" {
  measured = weeks.loop_trend(:bed, week: 2).measured.signal
  drawn = screen.points(open_tab("/?week=2"), "[data-loop='303'] .plot > g > .trace")
  expect drawn.size > 400 and drawn.all(((minute, reading)) => measured[minute] == reading)
  expect drawn.map(point => point.1).max() == Int(measured.max() else 0)
}

test "a loop is tinted for each wobble that it's in, and hatched while it's in manual" {
  tab = open_tab("/")
  expect tab.count(css("[data-loop='303'] .spell")) == 3
  expect tab.count(css("[data-loop='101'] .spell")) == 0
  expect tab.count(css(".spell.tint-3")) == 5
  expect tab.count(css(".wall .manual-time")) == 3

  // The furnace is in manual from minute 503 to 2203, of 10,080.
  style = tab.attribute(css("[data-loop='102'] .manual-time"), "style") else ""
  expect style.contains("left: 4.99%") and style.contains("right: 78.145%")
}

test "the wall has a notch at each end of every counted cycle" {
  tab = open_tab("/")
  tab.click("FC-201 Fresh feed")
  path = tab.attribute(css("[data-loop='201'] .notches"), "d") else ""
  notches = path.split('M').list()[1..].map(notch => screen.whole_number(notch.cut(' ').0))
  flow = weeks.loop_trend(:fresh_feed).measured.signal
  expect notches.size == tab.count(css(".cycle")) + 1
  expect notches.all(minute => flow[minute] - flow[minute - 1] > 300)
}

test "a loop's flag stands at the minute when it began" {
  tab = open_tab("/")
  screen.open_wobble(tab, 1)
  tab.type("First hour in view", "64")
  tab.type("Last hour in view", "66")

  // The valve first slips at 16:19, which is 101 minutes before the right edge.
  expect screen.style_percent(tab, "[data-loop='201'] .onset", "right").is_near(101.0 / 1.2, 0.01)
}

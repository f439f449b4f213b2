import test_tabs { BrowserTab, css, open_tab, wait }
import ./screen { open_wobble, point_along, selected_tags, show_hours }

with test_tabs

fn lit(tab: BrowserTab) -> List<Text> { tab.texts(css(".node.lit")) }

test "the map shows each likely source, and then all the loops of the wobble that's opened" {
  tab = open_tab("/")
  expect lit(tab) == ["TC-102", "FC-201", "TC-302", "LC-602"]
  open_wobble(tab, 3)
  expect lit(tab) == ["LC-602", "FC-603", "PC-604", "TC-605", "FC-606"]
  expect tab.texts(css(".node.source")) == ["LC-602"]
  tab.click(css("[data-node='604']"))
  expect selected_tags(tab) == ["PC-604"]
}

test "a loop is lit for the wobble that's opened, even if it was in earlier ones" {
  tab = open_tab("/")
  open_wobble(tab, 2)
  expect lit(tab).has("TC-303") and lit(tab).sorted() == tab.texts(css(".wall li b")).sorted()
  expect tab.count(css(".node.lit.tint-2")) == 11
}

test "at the cursor, only the loops that the wobble has reached are lit, and a high one rises" {
  tab = open_tab("/")
  show_hours(tab, 64, 66)

  // The feed valve slips open at 16:19, and the drum's swing stands out half an hour later.
  point_along(tab, 101, 10.0 / 120.0)
  expect lit(tab).is_empty() and tab.texts(css(".when")) == ["Wed 16:10"]
  point_along(tab, 101, 30.0 / 120.0)
  expect lit(tab) == ["FC-201"]
  expect tab.attribute(css("[data-node='201']"), "transform") == "translate(0 59)"
  point_along(tab, 101, 55.0 / 120.0)
  expect lit(tab) == ["FC-201", "LC-202"]
}

test "Play sweeps the cursor across the view in fifteen seconds, and then stops" {
  tab = open_tab("/")
  tab.set_frame_rate(5)
  show_hours(tab, 0, 15)
  tab.click("Play")
  wait(5500ms)
  expect tab.texts(css(".when"))[0].starts_with("Mon 05:")
  wait(10s)
  expect tab.is_visible("Play") and tab.count(css(".cursor-line")) == 0
}

test "playing is stopped by its button, by opening a wobble, and by another week" {
  tab = open_tab("/")
  tab.set_frame_rate(5)
  for stopper in ["Stop", css(".wobble-card.tint-1"), "Next week"] {
    tab.press("p")
    wait(1s)
    expect tab.is_visible("Stop")
    tab.click(stopper)
    wait(1s)
    expect tab.is_visible("Play")
  }
}

import test_tabs { css, open_tab }
import ./samples
import ./screen { in_view, open_wobble, selected_tags }

with test_tabs

test "each card gives a wobble's size, period, time and likely source" {
  tab = open_tab("/")
  expect tab.texts(css(".wobble-card .letter")) == ["A", "B", "C", "D"]
  expect tab.texts(css(".wobble-card strong")) == [
    "21 loops, every 100 min",
    "21 loops, every 71 min",
    "11 loops, every 40 min",
    "5 loops, every 20 min",
  ]

  // The second wobble's valve first slips at minute 3859, and its last counted cycle ends at 5878.
  expect tab.texts(css(".wobble-card small"))[1] == "Wed 16:19 – Fri 01:57"
  expect tab.texts(css(".wobble-card .lead")) == [
    "Probably enters at TC-102, in manual",
    "Probably FC-201: its valve sticks",
    "Probably TC-302: it's badly tuned",
    "Probably LC-602: it's badly tuned",
  ]
}

test "opening a wobble lists its loops in the order that the pipes carry it" {
  tab = open_tab("/")
  open_wobble(tab, 3)
  expect tab.texts(css(".wall li b")) == ["LC-602", "FC-603", "PC-604", "TC-605", "FC-606"]
  expect tab.texts(css(".onset"))[0] == "first" and tab.count(css(".onset")) == 5
  expect selected_tags(tab) == ["LC-602"] and in_view(tab).starts_with("Sat 1")

  tab.click("Show all 36")
  expect tab.count(css(".wall li")) == 36 and in_view(tab).starts_with("Sat 1")
}

test "pressing an open card again goes back to the whole week" {
  tab = open_tab("/")
  open_wobble(tab, 1)
  open_wobble(tab, 1)
  expect in_view(tab) == "Mon 00:00 – Sun 23:59" and selected_tags(tab).is_empty()
  expect tab.count(css(".wall li")) == 36
}

test "another week starts afresh" {
  tab = open_tab("/")
  open_wobble(tab, 1)
  tab.click("Next week")
  expect in_view(tab) == "Mon 00:00 – Sun 23:59" and selected_tags(tab).is_empty()
  expect tab.texts(css(".wobble-card .lead"))[3] == "Probably FC-203: its valve sticks"
}

test "a loop is selected by its name, its strip or the keys, but not by a drag" {
  tab = open_tab("/")
  tab.press("j")
  tab.press("k")
  expect selected_tags(tab) == ["FC-101"]
  tab.click("TC-303 Catalyst bed")
  tab.press("j")
  expect selected_tags(tab) == ["PC-304"]
  tab.click(css("[data-loop='402'] .surface"))
  screen.point_along(tab, 403, 0.2)
  tab.pointer_down()
  screen.point_along(tab, 403, 0.4)
  tab.pointer_up()
  expect selected_tags(tab) == ["FC-402"]
  tab.click("FC-402 Vent")
  expect selected_tags(tab).is_empty()
}

test "a follower whose target was moved just before a wobble isn't said to have begun it" {
  // The swing gets in at TC-302. An hour before that, an operator ramps FC-402 to a new target.
  tab = open_tab("/?week=44")
  open_wobble(tab, 3)
  expect tab.texts(css(".wall li b"))[0] == "TC-302"
  expect tab.texts(css(".clues li span")) == ["It began first", "It has the largest swing"]
}

test "sixty wobbles with long tags leave room for the trends, and the last can be opened" {
  set_time_limit(120s)
  width = each(360, 800, 1280)
  tab = open_tab("/")
  tab.resize(width, 740)
  screen.drop_file(tab, samples.crowded(), name: "{"a long name ".repeat(9)}.csv")
  cards = tab.bounding_boxes(css(".wobble-card"))
  expect cards.size == 60 and cards.all(card => card.height >= 60.0)
  expect tab.bounding_box(css(".trends")).y < 300.0 and not tab.overflows_horizontally(css("html"))

  tab.click(css(".wobble-card:last-child"))
  expect selected_tags(tab) == ["NORTH.UNIT4.FIC10060_MASTER"]
  expect tab.texts(css(".suspects .letter")) == ["60"]
  for part in ["html", ".trends", ".why", ".suspects td:first-child", ".wall .name"] {
    expect not tab.overflows_horizontally(css(part))
  }
}

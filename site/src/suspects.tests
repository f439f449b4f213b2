import test_tabs { css, open_tab }
import ./historian { Historian }
import ./screen { open_wobble, selected_tags, show_hours }
import ./waves

with test_tabs

test "until a wobble is in view, it lists what each clue is worth" {
  expect open_tab("/").texts(css(".scoring .points")) == ["60", "45", "25", "10", "20", "10"]
}

test "zooming in by hand ranks the wobble that's in view" {
  tab = open_tab("/")
  expect tab.count(css(".suspects table")) == 0
  show_hours(tab, 60, 100)
  expect tab.texts(css(".suspects .letter")) == ["B"]

  // FC-201 sticks (60), is first (25), swings most (20) and is square (10). The next is early (10).
  expect tab.texts(css(".suspects td b"))[..2] == ["FC-201", "LC-202"]
  expect tab.texts(css(".suspects .points"))[..2] == ["115", "10"]
  expect tab.texts(css(".suspects [class*=verdict-]"))[..2] == ["Sticks", "Follows"]

  tab.type("Last hour in view", "120")
  tab.type("First hour in view", "105")
  expect tab.count(css(".suspects table")) == 0
}

test "the loop that lets in an outside swing tops the list, but its tuning isn't blamed" {
  tab = open_tab("/")
  open_wobble(tab, 0)
  expect tab.texts(css(".suspects td b"))[0] == "TC-102"
  expect tab.texts(css(".suspects [class*=verdict-]"))[0] == "Manual"
  expect tab.count(css(".verdict-tuning")) == 0
  open_wobble(tab, 2)
  expect tab.texts(css(".verdict-tuning")) == ["Tuning"]
}

test "the table and the wall agree on when each loop began, and a row selects its loop" {
  tab = open_tab("/")
  open_wobble(tab, 3)
  tab.click("Began")
  expect tab.texts(css(".suspects td b")) == tab.texts(css(".wall li b"))
  expect tab.texts(css(".suspects td:nth-child(3)")) == tab.texts(css(".onset"))
  tab.click("Suspect 2, FC-603")
  expect selected_tags(tab) == ["FC-603"]
}

test "a view of three days keeps its ranking when it's dragged" {
  tab = open_tab("/")
  show_hours(tab, 48, 120)
  screen.point_along(tab, 101, 0.5)
  tab.pointer_down()
  screen.point_along(tab, 101, 0.4537)
  tab.pointer_up()
  expect screen.in_view(tab).starts_with("Wed 03:") and tab.texts(css(".suspects .letter")) == ["B"]
}

test "a wobble that was already under way has no first loop, and no delays"
    with Historian = historian.OneLoop { opening: waves.led_loop(0) } {
  tab = open_tab("/")
  expect tab.texts(css(".wobble-card .untimed")) == ["Can't tell who began first"]
  open_wobble(tab, 0)
  expect tab.texts(css(".suspects .hint"))[0].starts_with("Can't tell who began first.")
  expect tab.texts(css(".narrowed span")) == ["The loops of wobble A. Can't tell who began first."]
  expect tab.texts(css(".suspects td")) == ["1 FC-101", "Tuning", "65"]
  expect tab.count(css(".onset")) == 0
  expect tab.texts(css(".clues li span"))
    == ["Its controller amplifies the swing", "It has the largest swing"]
}

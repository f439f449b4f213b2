import test_tabs { BrowserTab, css, open_tab, wait }
import ./plant { Loop }
import ./screen { open_wobble }

with test_tabs

test "the week is in the address, and one that doesn't exist gives the first" {
  tab = open_tab("/?week=53")
  expect tab.is_visible("Week 1") and tab.is_disabled("Previous week")
  tab.click("Next week")
  expect tab.is_visible("Week 2") and tab.address().ends_with("?week=2")
  tab.back()
  expect tab.is_visible("Week 1")
  tab.visit("/?week=52")
  expect tab.is_disabled("Next week") and tab.count(css(".wall li")) == 36
}

test "the guide is shown until a loop is selected" {
  tab = open_tab("/")
  expect tab.is_visible("What to look for")
  tab.click("FC-101 Boiler fuel")
  expect not tab.is_visible("What to look for")
}

test "the selected loop's row is scrolled into sight, clear of the close-up" {
  tab = open_tab("/")
  tab.resize(1280, 720)
  for number in [606, 101] {
    tab.click(css("[data-node='{number}']"))
    wait(1s)
    (row, closeup) = (tab.bounding_box(css(".wall .selected")), tab.bounding_box(css(".closeup")))
    expect closeup.y + closeup.height <= row.y and row.y + row.height <= 720.0
  }
}

test "it fits a phone and a tablet, and a suspect's close-up is brought into sight" {
  tab = open_tab("/")
  tab.resize(each(360, 800), 740)
  expect not tab.overflows_horizontally(css("html"))
  open_wobble(tab, 0)
  tab.click("Suspect 2, PC-103")
  wait(1s)
  closeup = tab.bounding_box(css(".closeup"))
  expect -1.0 <= closeup.y and closeup.y + closeup.height <= 741.0
  expect not tab.overflows_horizontally(css("html"))
}

test "a double click zooms in four times" {
  tab = open_tab("/")
  tab.double_click(css("[data-loop='203'] .surface"))
  expect screen.hours_in_view(tab) is 42 | 43
}

// A person's two clicks are far enough apart for the page to be redrawn between them.
fn double_click_slowly(tab: BrowserTab, number: Int) {
  screen.point_along(tab, number, 0.25)
  for _ in 0..2 {
    tab.pointer_down()
    tab.pointer_up()
    wait(120ms)
  }
}

// The close-up takes the place of up to 18 rows, and its title takes that of the first.
test "a double click on any row zooms in about the pointer, whatever the first click moves" {
  set_time_limit(180s)
  (width, rows) = each((1440, 18), (390, 3))
  tab = open_tab("/")
  tab.resize(width, 900)
  for plant_loop in Loop.all[..rows] {
    double_click_slowly(tab, plant_loop.number)

    // The pointer is at hour 42, which stays a quarter of the way across.
    first_hour = screen.whole_number(tab.value("First hour in view"))
    expect screen.hours_in_view(tab) is 42 | 43 and first_hour == 31
    tab.press("w")
    wait(600ms)
  }
}

test "a double click that begins off the charts doesn't zoom, even just after a click on one" {
  tab = open_tab("/")
  tab.click(css("[data-loop='203'] .surface"))
  tab.double_click(css("h1"))
  expect screen.hours_in_view(tab) == 168
}

test "no run of clicks and keys breaks the page" {
  set_time_limit(180s)
  open_tab("/?week=3").run_random_steps(60)
}

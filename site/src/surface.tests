import test_tabs { BrowserTab, css, open_blank_tab, open_tab, wait }
import ./plant { Loop }
import ./samples { hunting, pv, through, with_cells }
import ./screen { open_wobble }

with test_tabs

fn open_on_phone() -> BrowserTab {
  tab = open_blank_tab()
  tab.add_touch_screen()
  tab.resize(390, 900)
  tab.visit("/")
  tab
}

// Puts a finger on a lane's chart, at a position from 0 at its left to 1 at its right.
fn touch(tab: BrowserTab, lane: Str, position: F64, finger: Int = 1) {
  chart = css("{lane} .surface")
  tab.finger_down(chart, position * tab.bounding_box(chart).width, 8.0, finger: finger)
}

fn tap(tab: BrowserTab, lane: Str, position: F64) {
  touch(tab, lane, position)
  tab.finger_up()
}

fn cursor(tab: BrowserTab) -> List<Text> { tab.texts(css(".axis b")) }

test "after a tap, the close-up has the loop's values at that minute" {
  tab = open_on_phone()
  open_wobble(tab, 1)

  // The view is the 780 minutes from Wed 13:57.
  tap(tab, each(".measurement", "[data-loop='201']"), 401.0 / 780.0)
  expect cursor(tab) == ["Wed 20:38"]
  expect tab.texts(css(".readout dd")) == ["38.72 t/h", "36.33 t/h", "56.9%"]
}

// Each has a lane, the minute to tap, and the loop that should then be selected.
const places: List<(Text, Int, Text)> = [
  ("[data-loop='101']", 58, "FC-101"),
  (".measurement", 7, "FC-101"),
  ("[data-loop='102']", 1, "TC-102"),
  ("[data-loop='102']", 40, "TC-102"),
  (".valve", 23, "TC-102"),
]

test "a tap on any trend stops Play, selects its loop, and leaves the cursor at that minute" {
  set_time_limit(120s)
  is_playing = each(false, true)
  tab = open_on_phone()
  tab.set_frame_rate(5)
  screen.show_hours(tab, 70, 71)
  for (lane, minute, tag) in places {
    if is_playing { tab.tap("Play") }
    tap(tab, lane, F64(minute) / 60.0)
    wait(1s)
    expect cursor(tab) == ["Wed 22:{minute.zero_pad(2)}"] and tab.is_visible("Play")
    expect screen.selected_tags(tab) == [tag]
  }
}

test "a double tap zooms in four times, with the cursor on the minute that was tapped" {
  tab = open_on_phone()
  screen.show_hours(tab, 70, 74)
  tab.tap("FC-101 Boiler fuel")
  for _ in 0..2 {
    tap(tab, ".measurement", 0.25)
    wait(120ms)
  }

  expect screen.in_view(tab) == "Wed 22:45 – 23:44" and cursor(tab) == ["Wed 23:00"]
}

test "a drag or a pinch neither places the cursor nor stops Play" {
  (is_pinch, is_playing) = (each(false, true), each(false, true))
  tab = open_on_phone()
  screen.show_hours(tab, 70, 74)
  if is_playing { tab.tap("Play") }
  touch(tab, "[data-loop='101']", 0.5)
  if is_pinch { touch(tab, "[data-loop='102']", 0.25, finger: 2) }
  tab.finger_move(css("[data-loop='101'] .surface"), 250.0, 8.0)
  tab.finger_up()
  if is_pinch { tab.finger_up(finger: 2) }
  expect screen.in_view(tab) != "Wed 22:00 – Thu 01:59" and tab.is_visible("Stop") == is_playing
  if is_playing { tab.tap("Stop") }
  expect cursor(tab).is_empty()
}

test "a mouse's click leaves Play running" {
  tab = open_tab("/")
  tab.click("Play")
  tab.click(css("[data-loop='203'] .surface"))
  expect tab.is_visible("Stop") and screen.selected_tags(tab) == ["FC-203"]
}

test "a tap selects its loop, even if that puts the close-up's close button under the finger" {
  tab = open_on_phone()
  tap(tab, "[data-loop='101']", 0.96)
  expect screen.selected_tags(tab) == ["FC-101"]
}

// The close-up's title and button take the place of the top rows.
test "a tap anywhere along a row selects its loop, whatever then moves under the finger" {
  set_time_limit(120s)
  tab = open_on_phone()
  for plant_loop in Loop.all[..3] {
    for position in [0.02, 0.5, 0.9, 0.98] {
      tap(tab, "[data-loop='{plant_loop.number}']", position)
      wait(1s)
      expect screen.selected_tags(tab) == [plant_loop.tag()] and screen.hours_in_view(tab) == 168
      tab.tap("Close the close-up")
      wait(1s)  // Any sooner, and a stray click there would be ignored as a double press.
    }
  }
}

test "a file can be tapped, zoomed and dragged, and the view stays within it" {
  tab = open_on_phone()
  screen.drop_file(tab, with_cells(hunting(), through(395, 405), pv, "Bad"))
  tap(tab, "[data-loop='1']", 0.5)
  expect cursor(tab) == ["6 Jan 20:40"] and screen.selected_tags(tab) == ["TC-7"]
  expect tab.texts(css(".readout dd")) == ["No reading", "No reading", "No reading"]

  tab.tap("Zoom in")
  touch(tab, ".measurement", 0.9)
  tab.finger_move(css(".measurement .surface"), 5.0, 8.0)
  tab.finger_up()
  expect screen.in_view(tab) == "6 Jan 20:40 – 7 Jan 03:19"
}

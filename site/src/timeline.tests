import test_tabs { css, open_blank_tab, open_tab, wait }
import ./calendar { Calendar }
import ./samples
import ./screen { hours_in_view, in_view, point_along }

with test_tabs

test "the buttons and the keys zoom about the middle, and move by a quarter" {
  tab = open_tab("/")
  expect in_view(tab) == "Mon 00:00 – Sun 23:59" and tab.is_disabled("Zoom out")
  tab.click("Zoom in")
  expect in_view(tab) == "Tue 18:00 – Sat 05:59"
  tab.press("right")
  expect in_view(tab) == "Wed 15:00 – Sun 02:59"
  tab.press("i")
  tab.press("left")
  expect in_view(tab) == "Thu 01:30 – Fri 19:29"
  expect tab.texts(css(".axis span"))
    == ["06:00", "12:00", "18:00", "Fri", "06:00", "12:00", "18:00"]
  tab.press("w")
  expect in_view(tab) == "Mon 00:00 – Sun 23:59"
}

test "the thumbs set the hours in view, and follow the other controls" {
  tab = open_tab("/")
  tab.type("First hour in view", "24")
  tab.type("Last hour in view", "48")
  expect in_view(tab) == "Tue 00:00 – 23:59"
  tab.click("Zoom in")
  expect (tab.value("First hour in view"), tab.value("Last hour in view")) == ("30", "42")
  tab.type("Last hour in view", "30")
  expect in_view(tab) == "Tue 06:00 – 06:59" and tab.value("Last hour in view") == "31"
}

test "an arrow key on a thumb moves only that thumb" {
  tab = open_tab("/")
  tab.click("Zoom in")
  tab.press_in("First hour in view", "right")
  expect in_view(tab) == "Tue 19:00 – Sat 05:59"
}

test "a drag keeps the same moment under the pointer, and ends when it's let go" {
  tab = open_tab("/")
  tab.type("Last hour in view", "2")
  point_along(tab, 101, 0.75)
  expect tab.texts(css(".axis b")) == ["Mon 01:30"]
  tab.pointer_down()
  point_along(tab, 101, 0.25)
  tab.pointer_up()
  expect tab.texts(css(".axis b")) == ["Mon 01:30"]
  point_along(tab, 101, 0.5)
  expect tab.texts(css(".axis b")) == ["Mon 02:00"]
  tab.hover(css("h1"))
  expect tab.count(css(".axis b")) == 0
}

test "a pinch across two lanes zooms, and one that's interrupted leaves no finger behind" {
  tab = open_blank_tab()
  tab.add_touch_screen()
  tab.visit("/")
  (upper, lower) = (css("[data-loop='101'] .surface"), css("[data-loop='102'] .surface"))
  tab.finger_down(upper, 200.0, 8.0)
  tab.finger_down(lower, 300.0, 8.0, finger: 2)
  tab.finger_move(lower, 400.0, 8.0, finger: 2)
  tab.cancel_touch()
  expect 84 <= hours_in_view(tab) <= 87

  tab.finger_down(upper, 300.0, 8.0)
  tab.finger_move(upper, 200.0, 8.0)
  tab.finger_up()
  expect 84 <= hours_in_view(tab) <= 87
}

test "the miniature week shows where the view is, and where each wobble is" {
  tab = open_tab("/")
  screen.show_hours(tab, 42, 63)
  expect screen.style_percent(tab, ".miniature .window", "left") == 25.0
  expect screen.style_percent(tab, ".miniature .window", "width") == 12.5

  // The second wobble's cycles run from minute 3878 to 5878.
  expect screen.style_percent(tab, ".miniature .tint-1", "left") == 38.47
  expect screen.style_percent(tab, ".miniature .tint-1", "width") == 19.84
}

test "the miniature week names its own days, whatever is in view, and stands clear of the axis" {
  tab = open_tab("/")
  tab.resize(each(360, 1280), 800)
  screen.show_hours(tab, 48, 72)
  expect tab.texts(css(".days span")) == ["Mon", "Tue", "Wed", "Thu", "Fri", "Sat", "Sun"]

  // Just Wednesday is in view.
  (name, window) =
    (tab.bounding_box(css(".days span", text: "Wed")), tab.bounding_box(css(".miniature .window")))
  expect name.x.is_near(window.x, 1.0) and name.width.is_near(window.width, 1.0)
  strip = tab.bounding_box(css(".whole-week"))
  expect tab.bounding_box(css(".axis")).y - (strip.y + strip.height) >= 6.0
}

test "a sideways scroll pans, and an upright one is left to the page" {
  tab = open_tab("/")
  screen.show_hours(tab, 24, 48)
  strip = css("[data-loop='101'] .surface")
  tab.scroll_by(strip, tab.bounding_box(strip).width / 2.0, 0.0)
  expect in_view(tab).starts_with("Tue 12:0") or in_view(tab).starts_with("Tue 11:5")
  before = in_view(tab)
  tab.scroll_by(strip, 5.0, 40.0)
  expect in_view(tab) == before
}

test "a drag whose lane goes away doesn't carry on once the button is up" {
  tab = open_tab("/")
  screen.open_wobble(tab, 1)
  point_along(tab, 201, 0.5)
  tab.pointer_down()
  point_along(tab, 201, 0.6)
  tab.press("w")
  tab.hover(css("h1"))
  tab.pointer_up()
  tab.press("i")
  point_along(tab, 101, 0.2)
  point_along(tab, 101, 0.9)
  expect in_view(tab) == "Tue 18:00 – Sat 05:59"
}

test "the keys bring the cursor to every minute of the closest view, and stop at its ends" {
  set_time_limit(120s)
  tab = open_tab("/")

  // These keys give an hour that starts partway through a minute.
  tab.press("i")
  tab.press("left")
  for _ in 0..7 { tab.press("i") }
  tab.press("right")
  before = in_view(tab)
  var seen = List<Text>()
  for _ in 0..35 { tab.press("shift+left") }
  for _ in 0..65 {
    seen.append(tab.texts(css(".axis b")))
    tab.press("shift+right")
  }

  expect in_view(tab) == before and before == "Wed 14:45 – 15:45"
  expect seen
    == List.filled_by(65, i => Calendar.from_monday.moment(2 * 1440 + 14 * 60 + 45 + min(i, 60)))
}

test "a wider view is crossed in about sixty steps, and a step pauses Play where it is" {
  tab = open_tab("/")
  tab.set_frame_rate(5)
  screen.show_hours(tab, 0, 15)
  tab.click("Play")
  wait(5500ms)
  tab.press("shift+left")
  [paused] = tab.texts(css(".when")) else panic("the map has one clock")
  expect tab.is_visible("Play")
  for _ in 0..4 { tab.press("shift+right") }
  wait(2s)
  expect paused.starts_with("Mon 05:")
    and tab.texts(css(".when")) == [paused.replace(" 05:", " 06:")]
}

test "the keys, the thumbs and the miniature keep to a file that isn't a whole number of hours" {
  tab = open_tab("/")
  screen.drop_file(tab, samples.hunting())
  tab.press("i")
  for _ in 0..3 { tab.press("right") }
  expect in_view(tab) == "6 Jan 20:40 – 7 Jan 03:19"
  tab.press("w")
  tab.press("j")
  expect in_view(tab) == "6 Jan 14:00 – 7 Jan 03:19" and screen.selected_tags(tab) == ["TC-7"]

  // Its 800 minutes are 14 steps, and midnight is three quarters of the way along.
  screen.show_hours(tab, 3, 7)
  expect in_view(tab) == "6 Jan 16:52 – 20:39"
  expect (tab.value("First hour in view"), tab.value("Last hour in view")) == ("3", "7")
  expect screen.style_percent(tab, ".miniature .window", "left") == 21.5
  expect screen.style_percent(tab, ".days div:first-child", "width") == 75.0
}

import test_tabs { BrowserTab, css, open_blank_tab, wait }
import ./screen { open_wobble }

with test_tabs

fn open_on_phone() -> BrowserTab {
  tab = open_blank_tab()
  tab.add_touch_screen()
  tab.resize(390, 900)
  tab.visit("/")
  tab
}

// Puts a finger on a lane's chart, at a position from 0 at its left to 1 at its right.
fn touch(tab: BrowserTab, lane: Str, position: F64, finger: Int = 1) {
  chart = css("{lane} .surface")
  tab.finger_down(chart, position * tab.bounding_box(chart).width, 8.0, finger: finger)
}

fn tap(tab: BrowserTab, lane: Str, position: F64) {
  touch(tab, lane, position)
  tab.finger_up()
}

fn cursor(tab: BrowserTab) -> List<Text> { tab.texts(css(".axis b")) }

test "after a tap, the close-up has the loop's values at that minute" {
  tab = open_on_phone()
  open_wobble(tab, 1)

  // The view is the 780 minutes from Wed 13:57.
  tap(tab, each(".measurement", "[data-loop='201']"), 401.0 / 780.0)
  expect cursor(tab) == ["Wed 20:38"]
  expect tab.texts(css(".readout dd")) == ["38.72 t/h", "36.33 t/h", "56.9%"]
}

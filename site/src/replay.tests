import test_tabs { BrowserTab, css, open_tab, role }
import ./screen { in_view, open_wobble, points }

with test_tabs

// The swing up to minute 5665, when the fault ends. An operator moves the target soon after that.
fn swing(tab: BrowserTab, selector: Str) -> Int {
  readings = points(tab, selector).filter(point => point.0 < 5665).map(point => point.1)
  (readings.max() else 0) - (readings.min() else 0)
}

test "the right remedy flattens the wobble, and the real week is left as it was" {
  tab = open_tab("/")
  open_wobble(tab, 1)
  tab.click("Service its valve")
  expect tab.is_visible("The wobble is gone")
  expect tab.is_visible("With FC-201's valve serviced, 0 of its 21 loops still oscillate.")
  expect swing(tab, "[data-pair='201'] .before path") > 500
  expect swing(tab, "[data-pair='201'] .after path") < 50
  expect tab.count(css(".after")) == 21 and tab.count(css(".after.spell")) == 0

  tab.click("Close")
  expect tab.count(role(:dialog)) == 0 and tab.is_visible("FC-201 probably sticks")
}

test "the wrong remedy, or the wrong loop, changes nothing" {
  tab = open_tab("/")
  open_wobble(tab, 1)
  tab.click("Retune it")
  expect tab.is_visible("The wobble goes on") and tab.count(css(".after.spell")) == 21
  tab.press("escape")
  tab.click("Suspect 2, LC-202")
  tab.click("Put it in manual")
  expect tab.is_visible("With LC-202 in manual, 21 of its 21 loops still oscillate.")
}

test "keys don't move the view behind a replay, and going Back closes it" {
  set_time_limit(120s)
  tab = open_tab("/?week=2")
  tab.click("Previous week")
  open_wobble(tab, 1)
  before = in_view(tab)
  tab.click("Retune it")
  tab.press("right")
  expect in_view(tab) == before and tab.count(role(:dialog)) == 1
  tab.back()
  expect tab.count(role(:dialog)) == 0 and tab.is_visible("Week 2")
}

test "a loop that only drifts, once it's in manual, doesn't keep the wobble going" {
  tab = open_tab("/?week=46")
  open_wobble(tab, 2)
  tab.click("Put it in manual")
  expect tab.is_visible("The wobble is gone")
  expect tab.is_visible("With TC-106 in manual, 0 of its 19 loops still oscillate.")
}

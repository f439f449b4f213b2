import test_tabs { css, open_tab }

with test_tabs

test "the week is in the address, and one that doesn't exist gives the first" {
  tab = open_tab("/?week=53")
  expect tab.is_visible("Week 1") and tab.is_disabled("Previous week")
  tab.click("Next week")
  expect tab.is_visible("Week 2") and tab.address().ends_with("?week=2")
  tab.back()
  expect tab.is_visible("Week 1")
  tab.visit("/?week=52")
  expect tab.is_disabled("Next week") and tab.count(css(".wall li")) == 36
}

test "the guide is shown until a loop is selected" {
  tab = open_tab("/")
  expect tab.is_visible("What to look for")
  tab.click("FC-101 Boiler fuel")
  expect not tab.is_visible("What to look for")
}

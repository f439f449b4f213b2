import test_tabs { css, open_tab, role }

with test_tabs

test "the answers give each planted fault, and the wobble that was traced to it" {
  tab = open_tab("/")
  tab.click("What really happened")
  expect tab.texts(css(".answers strong"))
    == ["TC-102 Furnace", "FC-201 Fresh feed", "TC-302 Jacket", "LC-602 Surge tank"]
  expect tab.texts(css(".cause"))[..2] == [
    "A 101 min swing got in from outside while it was in manual.",
    "Its valve stuck until it was pushed 5.3%.",
  ]

  // The valve sticks from minute 3858 to 5665.
  expect tab.texts(css(".answers small"))[1] == "Wed 16:18 – Thu 22:24"
  expect tab.texts(css(".traced .letter")) == ["A", "B", "C", "D"]
  tab.click("Close")
  expect tab.count(role(:dialog)) == 0
}

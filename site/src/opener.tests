import test_tabs { BrowserTab, css, open_tab, role, wait }
import ./samples { small }
import ./screen { drop_file, in_view, open_wobble, selected_tags }

with test_tabs

test "the page shows the file's form, and a file that's chosen takes the place of the week" {
  tab = open_tab("/?week=7")
  tab.click("Open a file")
  expect tab.texts(css("pre"))[0].words().list() == small.words().list()
  expect tab.texts(css(".opener li"))[1]
    .contains("Any mode with MAN in it, in either case, is manual")
  expect tab.texts(css(".opener li"))[3].contains("up to ten lost minutes in a row are held")
  tab.add_file("unit 4.csv", "text/csv", each(small, samples.small_in_disguise()).bytes)
  tab.type(css("input[type=file]"), "unit 4.csv")
  wait(100ms)
  expect tab.count(css("dialog")) == 0 and tab.texts(css(".masthead strong")) == ["unit 4.csv"]
  expect tab.texts(css(".wall li b")) == ["TC-7"] and tab.is_visible("No wobble was found.")
  expect in_view(tab) == "31 Jan 23:30 – 1 Feb 00:29"
  expect tab.texts(css(".axis span")) == ["23:30", "23:40", "23:50", "1 Feb", "00:10", "00:20"]
  expect tab.texts(css(".days span")) == ["31 Jan", "1 Feb"]

  tab.click("Back to week 7")
  expect tab.is_visible("Week 7") and tab.count(css(".wall li")) == 36
}

// Whether each thing that belongs to the made-up plant is there, with a wobble open.
fn made_up_parts(tab: BrowserTab) -> List<Bool> {
  [css(".map"), "Play", "Retune it", "What really happened"].map(part => tab.is_visible(part))
}

test "week 1 from a file has its wobbles, with dates, and none of the made-up plant" {
  set_time_limit(120s)
  tab = open_tab("/")
  before = (tab.texts(css(".wobble-card :is(strong, .lead)")), tab.texts(css(".wall li b")))
  drop_file(tab, samples.first_week())
  expect (tab.texts(css(".wobble-card :is(strong, .lead)")), tab.texts(css(".wall li b"))) == before
  expect in_view(tab) == "6 Jan 14:00 – 13 Jan 13:59" and not tab.is_visible("Play or stop")
  expect tab.texts(css(".wobble-card small"))[1] == "9 Jan 06:19 – 10 Jan 15:57"

  open_wobble(tab, 1)
  expect tab.is_visible("FC-201 probably sticks") and tab.is_visible("115 points as a source")
  expect tab.texts(css(".valve-plot figcaption b")) == ["5.2%"]
  expect made_up_parts(tab) == [false, false, false, false]
  tab.press("p")
  wait(100ms)
  expect tab.count(css(".cursor-line")) == 0

  tab.click("Back to week 1")
  expect tab.is_visible("Play or stop")
  open_wobble(tab, 1)
  expect made_up_parts(tab) == [true, true, true, true]
}

fn is_afresh(tab: BrowserTab) -> Bool {
  selected_tags(tab).is_empty()
    and tab.count(css(".cursor-line, .narrowed, .closeup")) == 0
    and tab.is_disabled("Zoom out")
}

test "opening a file, or going back, shows the whole time with no selection or cursor" {
  set_time_limit(120s)
  tab = open_tab("/")
  open_wobble(tab, 3)
  tab.press(each("shift+right", "p"))
  drop_file(tab, samples.hunting())
  expect is_afresh(tab) and in_view(tab) == "6 Jan 14:00 – 7 Jan 03:19"

  open_wobble(tab, 0)
  tab.press("shift+right")
  expect not is_afresh(tab)
  drop_file(tab, small)
  expect is_afresh(tab) and in_view(tab) == "31 Jan 23:30 – 1 Feb 00:29"

  tab.click("TC-7")
  tab.press("shift+right")
  tab.click("Back to week 1")
  expect is_afresh(tab) and in_view(tab) == "Mon 00:00 – Sun 23:59"
}

test "a file isn't kept after a reload, or on going to another week" {
  tab = open_tab("/")
  tab.click("Next week")
  drop_file(tab, small)
  tab.reload()
  expect tab.is_visible("Week 2")
  drop_file(tab, small)
  tab.back()
  expect tab.is_visible("Week 1") and in_view(tab) == "Mon 00:00 – Sun 23:59"
}

test "a refusal names its line, and the wobble that was open stays open" {
  set_time_limit(120s)
  tab = open_tab("/")
  if each(false, true) { drop_file(tab, samples.hunting()) }
  open_wobble(tab, 0)
  tab.press("shift+right")
  before = tab.texts(css(".masthead, .cards, main"))
  for (text, problem) in [
    (small.replace("TC-7.MODE", "Shift"), "Line 1: there's no TC-7.MODE column."),
    (small.replace("23:31", "23:31:30"), "Line 4: its time isn't a whole minute."),
    ("", "Line 1: it's empty."),
  ] {
    drop_file(tab, text, name: "bad.csv")
    expect tab.texts(css(".problem")) == ["bad.csv wasn't opened. {problem}"]
    expect tab.texts(css(".masthead, .cards, main")) == before
  }

  if each(false, true) { tab.click("Dismiss") } else { drop_file(tab, small) }
  expect tab.count(css(".problem")) == 0
}

test "a file can be dropped on the dialog, and the last of two is the one that opens" {
  tab = open_tab("/")
  tab.add_file("first.csv", "text/csv", samples.hunting().bytes)
  tab.click("Open a file")
  tab.drop_files(css("pre"), ["first.csv"])
  expect tab.count(css("dialog")) == 0
  drop_file(tab, small, name: "second.csv")
  expect tab.texts(css(".masthead strong")) == ["second.csv"]
}

test "of two files that are dropped at once, the first opens, though it has no wobble" {
  tab = open_tab("/")
  tab.add_file("one.csv", "text/csv", small.bytes)
  tab.add_file("two.csv", "text/csv", samples.hunting().bytes)
  tab.drop_files(css("h1"), ["one.csv", "two.csv"])
  wait(100ms)
  expect tab.texts(css(".masthead strong")) == ["one.csv"]
  expect tab.is_visible("With no wobble, there's nothing to rank.")
  tab.click("TC-7")
  expect tab.texts(css(".reason"))
    == ["No regular oscillation was found in this loop in the whole file."]
  expect tab.is_visible("Sticking is only looked for during a spell.")
}

test "a refusal is in sight, however far down the page has been scrolled" {
  tab = open_tab("/")
  tab.resize(800, 600)
  tab.click("FC-606 Outfall")
  tab.add_file("bad.csv", "text/csv", [])
  tab.drop_files(css("[data-loop='606']"), ["bad.csv"])
  wait(100ms)
  expect tab.bounding_box(css("h1")).y < 0.0 and tab.bounding_box(css(".problem")).y >= 0.0
}

test "a file with 60 loops and 10,080 rows opens, and is searched" {
  set_time_limit(180s)
  tab = open_tab("/")
  drop_file(tab, samples.written(samples.numbered(60), 0, 10_080, (index, minute) => {
    if index <= minute % 1000 <= index + 10 {
      "5,,5,MAN"
    } else {
      "5,{4 + minute / 50 % 2 * 2},5,AUTO"
    }
  }))

  expect in_view(tab) == "6 Jan 14:00 – 13 Jan 13:59" and tab.count(css(".wall .gap")) == 60
  expect tab.texts(css(".wobble-card strong")) == ["60 loops, every 100 min"]
  open_wobble(tab, 0)
  expect tab.count(css(".suspects td b")) == 60
}

test "no run of clicks and keys breaks a file's page" {
  set_time_limit(180s)
  tab = open_tab("/")

  // The steps may reload the page or go back to the week, so the file is opened again and again.
  gaps = [16, 420, 432].flat_map(first => samples.through(first, first + 10))
  text = samples.with_cells(samples.hunting(), gaps + [0, 200, 202, 799], samples.pv, "Bad")
  for _ in 0..6 {
    tab.reload()
    drop_file(tab, text)
    tab.run_random_steps(10)
  }
}

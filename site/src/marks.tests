// Each cycle that's counted is marked. These tests search one loop's measurement for themselves, so
// they notice a spell that's lost on its way through the groups, the findings or the views.
//
// In week 1, TC-303 is in three wobbles. In week 27, LC-505 is too, and has two spells in wobble B.
import test_tabs { BrowserTab, css, open_tab }
import ./mended { trusting }
import ./pairs
import ./plant { Loop }
import ./screen { edges, open_wobble, points, show_hours, whole_number }
import ./spells { Spell }
import ./stories
import ./weeks

with test_tabs

fn spells_of(week: stories.WeekNumber, plant_loop: Loop) -> List<Spell> {
  spells.find_spells(trusting(weeks.loop_trend(plant_loop, week: week)))
}

fn numbers(from: Int, to: Int) -> List<Text> { List.filled_by(to - from + 1, i => "{from + i}") }

fn band_counts(tab: BrowserTab) -> List<Int> {
  [0, 1, 2, 3].map(index => tab.count(css(".cycle.tint-{index}")))
}

test "the close-up has a band on every cycle of a loop's week, in its own wobble's color" {
  (week, plant_loop, counts) =
    each((1, Loop.bed, [12, 26, 44, 0]), (27, Loop.sump, [29, 11, 0, 32]))
  tab = open_tab("/?week={week}")
  tab.click("{plant_loop.tag()} {plant_loop.title}")
  expect band_counts(tab) == counts.list()
  expect edges(tab, ".measurement", ".cycle")
    == pairs.of_cycles(spells_of(week, plant_loop).flat_map(spell => spell.cycles))
}

test "each wobble's cycles are numbered from 1, and that's how many the evidence averages" {
  tab = open_tab("/")
  tab.resize(1920, 1080)  // A band only shows its number if there's room for that.
  tab.click("TC-303 Catalyst bed")
  expect tab.texts(css(".visit"))
    == ["A 12 cycles from Mon 12:50", "B 26 cycles from Wed 17:42", "C 44 cycles from Sat 08:08"]

  // The last hour is set first, so that the view can move later.
  for (from, to, count) in [(12, 33, 12), (65, 97, 26), (128, 158, 44)] {
    tab.type("Last hour in view", "{to}")
    tab.type("First hour in view", "{from}")
    expect tab.texts(css(".cycle")) == numbers(1, count)
    expect tab.texts(css(".wave-plot h3")) == ["The average of {count} cycles"]
  }
}

test "a second spell in one wobble carries on the numbering, and is counted with the first" {
  tab = open_tab("/?week=27")
  tab.click("LC-505 Column sump")
  expect tab.texts(css(".visit.tint-1")) == ["B 11 cycles from Wed 21:24"]

  // It has five cycles from minute 4164 to 4731, and six from 4949 to 5627.
  show_hours(tab, 69, 94)
  expect tab.texts(css(".cycle")) == numbers(1, 11)
  expect tab.texts(css(".wave-plot h3")) == ["The average of 11 cycles"]
  expect tab.texts(css(".dates")) == ["Cycles counted Wed 21:24 – Thu 21:46"]
}

test "a cycle that's only partly in view is marked, and keeps its number" {
  tab = open_tab("/?week=27")
  tab.click("LC-505 Column sump")

  // The view begins within the fourth cycle, and ends within the seventh.
  show_hours(tab, 76, 85)
  expect tab.texts(css(".cycle")) == numbers(4, 7)
  expect edges(tab, ".measurement", ".cycle")
    == pairs.of_cycles(spells_of(27, :sump)
      .flat_map(spell => spell.cycles)
      .filter(cycle => { cycle.to > 76 * 60 and cycle.from < 85 * 60 }))
}

// Expects a loop's strip to tint just these spells, and to notch both ends of each of their cycles.
fn expect_strip(tab: BrowserTab, plant_loop: Loop, expected: [Spell]) {
  lane = "[data-loop='{plant_loop.number}']"
  expect tab.count(css("{lane} .spell")) == expected.size
  if expected.is_empty() { return }
  spans = pairs.of_spells(expected)
  expect edges(tab, lane, ".spell rect") == spans
  expect tab.bounding_boxes(css("{lane} .notches")).count(box => box.height > 2.0) == spans.size

  for i, spell in expected {
    path = tab.attribute(css("{lane} .spell:nth-child({i + 1} of .spell) .notches"), "d") else ""
    notches = path.split('M').list()[1..].map(notch => whole_number(notch.cut(' ').0))
    expect notches == [Int(spell.cycles[0].from)] + spell.cycles.map(cycle => Int(cycle.to))
  }
}

test "the wall tints every spell of every loop, and notches each of its cycles" {
  set_time_limit(120s)
  week = each(1, 27)
  tab = open_tab("/?week={week}")
  trends = weeks.trends(week)
  for plant_loop in Loop.all {
    expect_strip(tab, plant_loop, spells.find_spells(trusting(trends[plant_loop.index()])))
  }
}

test "so does the wall of one wobble, even for spells that are only partly in view" {
  tab = open_tab("/?week=27")
  open_wobble(tab, 1)
  show_hours(tab, 76, 85)
  expect tab.count(css("[data-loop='505'] .spell.tint-1")) == 2
  expect_strip(tab, :sump, spells_of(27, :sump)[1..3])

  // Each is drawn over in its color, as far as the edge of the view.
  expect edges(tab, "[data-loop='505']", ".spell .trace") == [(76 * 60, 4731), (4949, 85 * 60)]
}

test "stalls are marked in a wobble that isn't the loop's first" {
  tab = open_tab("/?week=2")
  tab.click("FC-203 Reactor charge")
  expect tab.texts(css(".visit .letter")).size > 1 and tab.is_visible("Stuck")
  expect tab.count(css(".measurement .stall")) == 54 and tab.count(css(".valve .stall")) == 54
  tab.click(css(".visit.tint-3"))
  expect tab.texts(css(".evidence h2")) == ["FC-203 probably sticks"]
  expect tab.texts(css(".reason"))[0].starts_with("54 times,")
}

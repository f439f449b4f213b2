import test_tabs { css, open_tab }
import ./historian { Historian }
import ./screen { open_wobble, points, selected_tags, show_hours, style_percent }
import ./stories
import ./trend { Reading }
import ./waves
import ./weeks

with test_tabs

test "the valve plot has each minute's command across, and its measurement up" {
  tab = open_tab("/")
  tab.click("FC-201 Fresh feed")
  show_hours(tab, 70, 74)
  trend = weeks.loop_trend(:fresh_feed)
  expect points(tab, ".orbit") == List.filled_by(
    240,
    i => (Int(trend.command.signal[4200 + i]), Int(trend.measured.signal[4200 + i])),
  )
}

test "the push that's measured is the one that the simulated valve needs" {
  tab = open_tab("/")
  open_wobble(tab, 1)
  expect tab.texts(css(".evidence h2")) == ["FC-201 probably sticks"]

  // The valve was given a band of 5.3%, and the command overshoots that by less than one step.
  [push] = tab.texts(css(".valve-plot figcaption b")) else panic("there should be one push")
  expect 5.1 <= (push.replace("%", "").to_float() else 0.0) <= 5.5
  expect tab.texts(css(".ruler")) == [push]

  // The box fills the plot but for its margins, which are a twelfth of the width each.
  expect style_percent(tab, ".ruler", "left").is_near(8.3, 2.0)
  expect style_percent(tab, ".ruler", "right").is_near(8.3, 2.0)
  expect tab.texts(css(".clues li span")) == [
    "Its valve sticks",
    "It began first",
    "It has the largest swing",
    "Its wave is still square",
  ]
  expect tab.is_visible("115 points as a source")
}

test "the cycles and stalls that the evidence counts are the ones that are marked" {
  tab = open_tab("/")
  tab.click("FC-201 Fresh feed")
  show_hours(tab, 60, 100)
  expect tab.is_visible("The average of {tab.count(css(".cycle"))} cycles")
  expect tab.texts(css(".reason"))[0].starts_with("{tab.count(css(".valve .stall"))} times,")
}

test "a sticking valve gives a square measurement and a triangular command" {
  tab = open_tab("/")
  open_wobble(tab, 1)
  expect tab.texts(css(".wave-plot b")) == ["square (5.5%)", "triangular (4.8%)"]
  heights = points(tab, ".wave-plot .measured").map(point => point.1)

  // The cycles fall at slightly different points, which blurs the middle.
  expect heights[..16].all(height => height > 250) and heights[28..44].all(height => height < -250)

  // The controller closes the valve while the flow is too high.
  commands = points(tab, ".wave-plot .command").map(point => point.1)
  expect every i in 1..20 { commands[i] < commands[i - 1] }
}

test "a smooth swing is blamed on tuning in automatic, and not in manual" {
  tab = open_tab("/")
  open_wobble(tab, 2)
  expect tab.texts(css(".evidence h2")) == ["TC-302 looks badly tuned"]

  // The command swings by 23.7%, and the measurement by 6.1%.
  expect tab.has_text(css(".reason"), "3.9 times as far") and tab.count(css(".ruler")) == 0
  open_wobble(tab, 0)
  expect tab.texts(css(".evidence h2")) == ["TC-102 was in manual"]
  expect tab.texts(css(".wave-plot b")) == ["smooth (4.4%)", "still"]
}

test "from far out, a loop's spells are listed, and each leads to its evidence" {
  tab = open_tab("/")
  tab.click("TC-303 Catalyst bed")
  expect tab.texts(css(".visit .letter")) == ["A", "B", "C"] and tab.count(css(".orbit")) == 0
  tab.click(css(".visit.tint-2"))
  expect selected_tags(tab) == ["TC-303"]
  expect tab.texts(css(".evidence h2")) == ["TC-303 seems to be following"]
}

test "with no verdict to show, it says whether the loop has spells, and where to look" {
  tab = open_tab("/")
  tab.click("FC-101 Boiler fuel")
  expect tab.texts(css(".reason")) == ["No regular oscillation was found in this loop all week."]
  tab.click("FC-201 Fresh feed")
  expect tab.texts(css(".reason")) == ["Zoom in on one of its spells to see the evidence."]
  show_hours(tab, 0, 6)
  expect tab.texts(css(".reason"))
    == ["No regular oscillation was found in this loop in the time that's in view."]
}

test "a verdict goes when its spell is out of view" {
  tab = open_tab("/")
  open_wobble(tab, 1)
  for _ in 0..5 { tab.press("left") }
  expect tab.texts(css(".evidence h2")) == ["FC-201 Fresh feed"]
  expect tab.count(css(".orbit")) == 1 and tab.count(css(".ruler")) == 0
}

test "only the stalls that are wholly in view are marked, but all of them are measured" {
  tab = open_tab("/")
  tab.click("FC-201 Fresh feed")
  show_hours(tab, 70, 74)
  flow = weeks.loop_trend(:fresh_feed).measured.signal
  jumps = List.filled_by(240, i => 4201 + i).count(t => (flow[t] - flow[t - 1]).abs() > 300)
  expect tab.count(css(".valve-plot .stall")) == jumps - 1
  expect tab.has_text(css(".valve-plot figcaption"), "median of its 48 stalls")
}

test "a follower in manual is shown as that in a later wobble too, with no points for its tuning" {
  tab = open_tab("/?week=2")
  open_wobble(tab, 2)
  tab.click("Suspect 5, LC-305")
  expect tab.texts(css(".suspects tr:has([aria-current]) [class*=verdict-]")) == ["Manual"]
  expect tab.texts(css(".evidence h2")) == ["LC-305 was in manual"]
  expect tab.texts(css(".reason"))
    == ["Its controller was off for some or all of this time, so its tuning isn't blamed."]
  expect tab.texts(css(".clues li span")) == ["It began within a cycle of the first"]
  expect tab.is_visible("10 points as a source")
  expect tab.is_visible(css(".closeup .valve .manual-time"))
}

test "a view of one short stall doesn't understate the push" {
  // The valve needs 5.3%, and most stalls show 5.2%. The last is cut short when the fault ends.
  tab = open_tab("/?week=34")
  tab.click("FC-101 Boiler fuel")
  show_hours(tab, 36, 37)
  expect tab.count(css(".valve-plot .stall")) == 1
  expect tab.texts(css(".valve-plot figcaption b")) == ["5.2%"] and tab.count(css(".ruler")) == 0
}

// In these weeks, a stall is cut short by the end of the fault, or by a change in load.
test "whichever hour of a sticking valve is in view, its push is right to within a tenth" {
  set_time_limit(180s)
  (week_number, plant_loop) = each((34, Loop.fuel), (3, Loop.charge))
  fault = stories.for_week(week_number).faults.first_where(each => each.source == plant_loop)
    else panic("it has no fault")
  :sticky_valve(band) = fault.cause else panic("it doesn't stick")

  tab = open_tab("/?week={week_number}")
  show_hours(tab, fault.span.from / 60, fault.span.from / 60 + 1)
  tab.click("{plant_loop.tag()} {plant_loop.title}")

  // Each step is a quarter of an hour, and most of them should have a stall to measure.
  steps = fault.span.minutes() / 15 + 4
  var pushes = List<Text>()
  for _ in 0..steps {
    pushes.append(tab.texts(css(".valve-plot figcaption b")))
    tab.press("right")
  }

  expect screen.hours_in_view(tab) <= 2 and 2 * pushes.size > steps
  for push in pushes {
    expect (push.replace("%", "").to_float() else 0.0).is_near(band, band / 10.0)
  }
}

test "a loop that obeys a swinging target is said to be following it"
    with Historian = historian.OneLoop { opening: waves.after_rest(waves.led_loop(120)) } {
  tab = open_tab("/")
  open_wobble(tab, 0)
  expect tab.texts(css(".evidence h2")) == ["FC-101 seems to be following"]
  expect tab.texts(css(".reason"))
    == ["Its target swings at least half as far as its measurement, so its tuning isn't blamed."]
  expect tab.is_visible("45 points as a source")
}

// Its dips are so brief that its average cycle is as level as its target.
fn dipping_loop() -> historian.OneLoop {
  dips: List<Reading> = List.filled_by(800, t => if t % 100 == 99 { 4700 } else { 5000 })
  historian.OneLoop { opening: waves.measuring(dips) }
}

test "a steady target is never given as the reason" with Historian = dipping_loop() {
  tab = open_tab("/")
  open_wobble(tab, 0)
  expect tab.texts(css(".wave-plot b")) == ["still", "still"]
  expect tab.texts(css(".reason"))
    == ["It swings with the others, with no sign of sticking or of bad tuning."]
}

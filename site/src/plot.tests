import test_tabs { BrowserTab, css, open_tab }
import ./historian { Historian, OneLoop }
import ./samples { hunting, mode, op, pv, sp, through, with_cells, without_rows }
import ./screen { drop_file, edges, show_hours }
import ./waves

with test_tabs

fn twice_in_manual() -> OneLoop {
  manual = [Span { from: 2 * 60, to: 3 * 60 }, Span { from: 8 * 60, to: 10 * 60 }]
  OneLoop { opening: Trend { ..waves.measuring(waves.flat(1)), manual } }
}

test "every time in manual is hatched in its place" with Historian = twice_in_manual() {
  tab = open_tab("/")
  tab.click("FC-101 Boiler fuel")
  for (from, to, hatched) in [
    (0, 24, [(120, 180), (480, 600)].list()),
    (4, 9, [(480, 540)].list()),
  ] {
    show_hours(tab, from, to)
    expect edges(tab, "[data-loop='101']", ".manual-time") == hatched
    expect edges(tab, ".closeup .valve", ".manual-time") == hatched
  }
}

fn path(tab: BrowserTab, selector: Str) -> Text { tab.attribute(css(selector), "d") else "" }

test "a gap is shaded and has no reading, and only its minute in manual is hatched" {
  tab = open_tab("/")
  drop_file(tab, each(samples.small, samples.small_in_disguise()))
  tab.click("TC-7")
  for lane in [".wall", ".measurement", ".closeup .valve"] {
    expect edges(tab, lane, ".gap") == [(1, 59)]
  }

  for lane in [".wall", ".closeup .valve"] { expect edges(tab, lane, ".manual-time") == [(1, 2)] }
  expect path(tab, ".wall .trace") == "M0 5188h1M59 0h1"
  expect [".target", ".measured", ".command"].map(line => path(tab, ".closeup {line}"))
    == ["M0 5000h1M59 5000h1", "M0 5188h1M59 0h1", "M0 5500h1M59 10000h1"]
  expect path(tab, ".orbit") == "M5500 5188h0M10000 0h0"

  nothing = ["No reading", "No reading", "No reading"]
  for (minute, moment, values) in [
    (0, "31 Jan 23:30", ["20.00 °C", "21.50 °C", "55.0%"]),
    (sp, "31 Jan 23:31", nothing),
    (58, "1 Feb 00:28", nothing),
    (59, "1 Feb 00:29", ["20.00 °C", "-20.00 °C", "100.0%"]),
  ] {
    screen.point_along(tab, 1, (F64(minute) + 0.2) / 60.0)
    expect tab.texts(css(".axis b")) == [moment]
      and tab.texts(css(".readout dd")) == values.map(value => copy value)
    expect tab.count(css(".valve-plot .now")) == if values == nothing { 0 } else { 1 }
  }
}

test "a gap doesn't stretch a chart's scale, and a loop with no readings at all can be selected" {
  tab = open_tab("/")
  drop_file(tab, samples.written(samples.numbered(2), 0, 90, (index, minute) => {
    if index == 1 or 40 <= minute <= 50 { "0,0,0,OFF" } else { "70,70,30,AUTO" }
  }))

  tab.click("L1")
  expect tab.texts(css(".limits small")) == ["71.2", "68.8", "31.2%", "28.8%"]
  expect tab.texts(css(".valve-plot small")) == ["71.2", "68.8", "28.8%", "Valve command", "31.2%"]
  tab.click("L2")
  expect path(tab, ".closeup .measured") == "" and edges(tab, ".measurement", ".gap") == [(0, 90)]
}

// Opens a file of 800 minutes, and shows its loop close up from minute 400 to 460.
fn open_close_up(text: Str) -> BrowserTab {
  tab = open_tab("/")
  drop_file(tab, text)
  tab.click("TC-7")
  show_hours(tab, 7, 8)
  tab
}

fn read_at(tab: BrowserTab, minute: Int) -> Text {
  screen.point_along(tab, 1, (F64(minute - 400) + 0.2) / 60.0)
  tab.texts(css(".readout dd")).join(", ")
}

test "lines run on through a held minute, unshaded, and the cursor says which values are held" {
  (text, values) = each(
    (with_cells(hunting(), [435], sp, ""), "30.0 °C (held), 30.7 °C, 52.1%"),
    (with_cells(hunting(), [435], pv, "Bad"), "30.0 °C, 30.8 °C (held), 52.1%"),
    (with_cells(hunting(), [435], op, "101"), "30.0 °C, 30.7 °C, 52.4% (held)"),
    (with_cells(hunting(), [435], mode, "OFF"), "30.0 °C, 30.7 °C, 52.1%"),
    (without_rows(hunting(), [435]), "30.0 °C (held), 30.8 °C (held), 52.4% (held)"),
  )
  tab = open_close_up(text)
  expect tab.count(css(".gap")) == 0
  for line in [".closeup .target", ".closeup .measured", ".closeup .command", ".orbit"] {
    expect path(tab, line).bytes.count(letter => letter == 'M') == 1
  }

  expect screen.points(tab, ".closeup .measured").map(point => point.0) == through(400, 460)
  expect [434, 435, 436].map(minute => read_at(tab, minute))
    == ["30.0 °C, 30.8 °C, 52.4%", values, "30.0 °C, 30.6 °C, 51.8%"]
}

test "a stray is drawn and read out as it is" {
  (column, cell, line, reading, values) = each(
    (sp, "-20", ".target", 0, "-20.0 °C, 30.7 °C, 52.1%"),
    (pv, "80", ".measured", 10_000, "30.0 °C, 80.0 °C, 52.1%"),
    (op, "0", ".command", 0, "30.0 °C, 30.7 °C, 0.0%"),
  )
  tab = open_close_up(with_cells(hunting(), [435], column, cell))
  expect screen.points(tab, ".closeup {line}").has((435, reading))
  expect read_at(tab, 435) == values
}

test "in a gap there's no reading, even of a value that's held" {
  tab = open_close_up(with_cells(with_cells(hunting(), through(425, 435), pv, ""), [435], op, ""))
  expect edges(tab, ".measurement", ".gap") == [(425, 436)]
  expect read_at(tab, 435) == "No reading, No reading, No reading"
}

test "a held MAN is hatched" {
  tab = open_close_up(without_rows(with_cells(hunting(), [429], mode, "MAN"), through(430, 432)))
  for lane in [".wall", ".closeup .valve"] {
    expect edges(tab, lane, ".manual-time") == [(429, 433)]
  }
}

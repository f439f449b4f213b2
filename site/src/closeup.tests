import test_tabs { css, open_tab }
import ./screen { open_wobble, points, show_hours, style_percent, view_box }
import ./weeks

with test_tabs

fn readings(signal: [Reading], from: Size, to: Size) -> List<(Int, Int)> {
  List.filled_by(to - from + 1, i => (from + i, Int(signal[from + i])))
}

test "each of the three lines has its own signal's every reading" {
  tab = open_tab("/")
  tab.click("FC-201 Fresh feed")
  show_hours(tab, 70, 72)
  trend = weeks.loop_trend(:fresh_feed)
  expect points(tab, ".closeup .target") == readings(trend.target.signal, 4200, 4320)
  expect points(tab, ".closeup .measured") == readings(trend.measured.signal, 4200, 4320)
  expect points(tab, ".closeup .command") == readings(trend.command.signal, 4200, 4320)
}

test "the readout gives the values under the pointer, in the loop's own units" {
  tab = open_tab("/")
  tab.click("FC-201 Fresh feed")
  show_hours(tab, 70, 72)
  screen.point_along(tab, 102, 0.25)

  // The flow meter reads up to 80 t/h.
  trend = weeks.loop_trend(:fresh_feed)
  expect tab.texts(css(".readout dd")) == [
    "{(F64(trend.target.signal[4230]) * 0.008).to_fixed(2)} t/h",
    "{(F64(trend.measured.signal[4230]) * 0.008).to_fixed(2)} t/h",
    "{(F64(trend.command.signal[4230]) / 100.0).to_fixed(1)}%",
  ]
}

test "each counted cycle is numbered, and its band runs from one jump in the flow to the next" {
  tab = open_tab("/")
  tab.click("FC-201 Fresh feed")
  show_hours(tab, 60, 100)
  flow = weeks.loop_trend(:fresh_feed).measured.signal

  // The valve's first slip is only half a jump, and begins a short cycle that isn't counted.
  jumps = List.filled_by(2400, i => 3600 + i).filter(t => flow[t] - flow[t - 1] > 300)

  count = tab.count(css(".cycle"))
  expect count >= 20 and tab.texts(css(".cycle")) == List.filled_by(count, i => "{i + 1}")
  for i in 0..count {
    band = ".cycle:nth-child({i + 1} of .cycle)"
    expect style_percent(tab, band, "left").is_near(F64(jumps[i] - 3600) / 24.0, 0.01)
    expect style_percent(tab, band, "right").is_near(F64(6000 - jumps[i + 1]) / 24.0, 0.01)
  }
}

test "stalls are marked on a sticking valve, where the flow is still and the command isn't" {
  tab = open_tab("/")
  open_wobble(tab, 1)
  flows = points(tab, ".measurement .stall:nth-child(2 of .stall)")
  commands = points(tab, ".valve .stall:nth-child(2 of .stall)")
  expect flows.size > 20 and flows.map(point => point.0) == commands.map(point => point.0)
  expect flows.all(point => (point.1 - flows[0].1).abs() <= 25)
  expect (commands[commands.size - 1].1 - commands[0].1).abs() > 400

  tab.click("LC-202 Feed drum")
  expect tab.count(css(".stall")) == 0 and tab.count(css(".cycle")) > 5
}

test "the legend only says Stuck while a stall is in view" {
  tab = open_tab("/?week=2")
  open_wobble(tab, 0)
  tab.click("FC-203 Reactor charge")
  expect tab.texts(css(".readout dt")) == ["Target", "Measurement", "Command"]

  // It sticks in wobble D, and a view from just before that has no stall either.
  tab.press("w")
  open_wobble(tab, 3)
  expect screen.selected_tags(tab) == ["FC-203"]
  expect tab.texts(css(".readout dt")) == ["Target", "Measurement", "Command", "Stuck"]
  for _ in 0..4 { tab.press("left") }
  expect tab.count(css(".closeup .stall")) == 0 and not tab.is_visible("Stuck")
}

test "a quiet loop has no marks, and the close-up can be closed" {
  tab = open_tab("/")
  tab.click("FC-101 Boiler fuel")
  expect tab.count(css(".closeup")) == 1 and tab.count(css(".cycle")) == 0
  tab.click("Close the close-up")
  expect tab.count(css(".closeup")) == 0
}

test "each chart is scaled to the minutes in view, and labeled with its own top and bottom" {
  tab = open_tab("/")
  tab.click("FC-201 Fresh feed")
  show_hours(tab, 70, 74)
  trend = weeks.loop_trend(:fresh_feed)
  (flow_low, flow_high) = with_margins(trend.measured.signal[4200..4440])
  (low, high) = with_margins(trend.command.signal[4200..4440])
  expect view_box(tab, ".measurement .plot") == [4200, -flow_high, 240, flow_high - flow_low]
  expect view_box(tab, ".valve .plot") == [4200, -high, 240, high - low]
  expect view_box(tab, ".valve-plot .plot") == [low, -flow_high, high - low, flow_high - flow_low]

  flows = [flow_high, flow_low].map(flow => "{(F64(flow) * 0.008).to_fixed(2)} t/h")
  commands = [high, low].map(command => "{(F64(command) / 100.0).to_fixed(1)}%")
  expect tab.texts(css(".limits small")) == [flows[0], flows[1], commands[0], commands[1]]
  expect tab.texts(css(".valve-plot small"))
    == [flows[0], flows[1], commands[1], "Valve command", commands[0]]
}

fn with_margins(signal: [Reading]) -> (Int, Int) {
  (low, high) = (Int(signal.min() else 0), Int(signal.max() else 0))
  (low - (high - low) / 10, high + (high - low) / 10)
}

test "the keys can read a loop's values at a minute, as the pointer can" {
  tab = open_tab("/")
  show_hours(tab, 70, 71)
  tab.click("FC-201 Fresh feed")
  screen.point_along(tab, 102, 31.0 / 60.0)
  pointed = tab.texts(css(".readout dd"))
  tab.hover(css("h1"))

  // The cursor appears in the middle of the view.
  for _ in 0..2 { tab.press("shift+right") }
  expect tab.texts(css(".axis b")) == ["Wed 22:31"] and tab.texts(css(".readout dd")) == pointed
  tab.press("escape")
  expect tab.count(css(".cursor-line")) == 0 and screen.selected_tags(tab) == ["FC-201"]
}

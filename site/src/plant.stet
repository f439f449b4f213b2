// The made-up plant: its control loops, and the pipes along which one upsets the next.

pub table Area | label: Str {
  steam        | "Steam"
  feed         | "Feed"
  reactor      | "Reactor"
  separator    | "Separator"
  column       | "Column"
  effluent     | "Effluent"
}

pub table Kind | letters: Str | unit: Str | label: Str {
  flow         | "FC"         | "t/h"     | "Flow"
  pressure     | "PC"         | "bar"     | "Pressure"
  temperature  | "TC"         | "°C"      | "Temperature"
  level        | "LC"         | "%"       | "Level"
}

// Each loop comes after all those that feed it. `range` is its instrument's full scale, `place` is
// its position along its area's row of the map, and `pace` stretches the time that it takes to
// react.
pub table Loop | area: Area | number: Int | kind: Kind | title: Str | range: F64 | place: Int
    | pace: F64 {
  fuel           | :steam     | 101 | :flow        | "Boiler fuel"     | 12.0   | 0 | 1.3
  furnace        | :steam     | 102 | :temperature | "Furnace"         | 1200.0 | 1 | 1.4
  header         | :steam     | 103 | :pressure    | "Steam header"    | 40.0   | 2 | 1.0
  feedwater      | :steam     | 104 | :flow        | "Feedwater"       | 90.0   | 5 | 1.0
  steam_drum     | :steam     | 105 | :level       | "Steam drum"      | 100.0  | 4 | 1.2
  superheat      | :steam     | 106 | :temperature | "Superheater"     | 600.0  | 3 | 1.3
  fresh_feed     | :feed      | 201 | :flow        | "Fresh feed"      | 80.0   | 0 | 1.5
  feed_drum      | :feed      | 202 | :level       | "Feed drum"       | 100.0  | 1 | 1.5
  charge         | :feed      | 203 | :flow        | "Reactor charge"  | 80.0   | 2 | 1.1
  preheater      | :feed      | 204 | :temperature | "Preheater"       | 300.0  | 3 | 1.6
  hydrogen       | :feed      | 205 | :flow        | "Hydrogen"        | 10.0   | 5 | 1.2
  vaporizer      | :feed      | 206 | :pressure    | "Vaporizer"       | 30.0   | 4 | 1.0
  coolant        | :reactor   | 301 | :flow        | "Coolant"         | 200.0  | 0 | 1.4
  jacket         | :reactor   | 302 | :temperature | "Jacket"          | 150.0  | 1 | 1.5
  bed            | :reactor   | 303 | :temperature | "Catalyst bed"    | 400.0  | 2 | 1.8
  reactor_gas    | :reactor   | 304 | :pressure    | "Reactor gas"     | 30.0   | 3 | 1.0
  reactor_level  | :reactor   | 305 | :level       | "Reactor liquid"  | 100.0  | 4 | 1.1
  outflow        | :reactor   | 306 | :flow        | "Reactor outflow" | 90.0   | 5 | 1.0
  flash_gas      | :separator | 401 | :pressure    | "Flash gas"       | 16.0   | 2 | 1.0
  vent           | :separator | 402 | :flow        | "Vent"            | 10.0   | 1 | 1.2
  vent_cooler    | :separator | 403 | :temperature | "Vent cooler"     | 80.0   | 0 | 1.0
  flash_drum     | :separator | 404 | :temperature | "Flash drum"      | 200.0  | 3 | 1.2
  flash_level    | :separator | 405 | :level       | "Flash liquid"    | 100.0  | 5 | 1.0
  column_feed    | :separator | 406 | :flow        | "Column feed"     | 80.0   | 4 | 1.2
  tray           | :column    | 501 | :temperature | "Middle tray"     | 200.0  | 3 | 1.4
  overhead       | :column    | 502 | :temperature | "Overhead"        | 150.0  | 2 | 1.1
  reflux_drum    | :column    | 503 | :level       | "Reflux drum"     | 100.0  | 1 | 1.0
  distillate     | :column    | 504 | :flow        | "Distillate"      | 40.0   | 0 | 1.2
  sump           | :column    | 505 | :level       | "Column sump"     | 100.0  | 4 | 1.2
  bottoms        | :column    | 506 | :flow        | "Bottoms"         | 40.0   | 5 | 1.2
  waste_water    | :effluent  | 601 | :flow        | "Waste water"     | 60.0   | 0 | 0.5
  surge_tank     | :effluent  | 602 | :level       | "Surge tank"      | 100.0  | 1 | 0.6
  filter_feed    | :effluent  | 603 | :flow        | "Filter feed"     | 60.0   | 2 | 0.5
  filter         | :effluent  | 604 | :pressure    | "Filter"          | 10.0   | 3 | 0.8
  outfall_cooler | :effluent  | 605 | :temperature | "Outfall cooler"  | 50.0   | 4 | 0.8
  outfall        | :effluent  | 606 | :flow        | "Outfall"         | 60.0   | 5 | 1.0
}

// The name on the plant's drawings, such as FC-101.
pub fn Loop.tag(self) -> Text { "{@kind.letters}-{@number}" }

// Its position in a made-up week's list of trends.
pub fn Loop.index(self) -> Size { Int(self) }

pub fn loop_at(index: Size) -> Loop { Loop.all[index] }

// A swing in `from` reaches `to` after `delay` minutes. A negative gain turns it upside down.
pub data Link { from: Loop, to: Loop, gain: F64, delay: Size }

fn link(from: Loop, to: Loop, gain: F64, delay: Size) -> Link { Link { from, to, gain, delay } }

pub const links: List<Link> = [
  link(:fuel, :furnace, 0.75, 14),
  link(:furnace, :header, 1.05, 9),
  link(:header, :superheat, 0.85, 12),
  link(:feedwater, :steam_drum, 0.75, 16),
  link(:steam_drum, :superheat, -0.85, 14),
  link(:fresh_feed, :feed_drum, 0.75, 18),
  link(:feed_drum, :charge, 1.2, 10),
  link(:charge, :preheater, -0.8, 12),
  link(:superheat, :preheater, 0.85, 20),
  link(:preheater, :vaporizer, 1.05, 9),
  link(:hydrogen, :vaporizer, 0.85, 8),
  link(:coolant, :jacket, -0.75, 12),
  link(:jacket, :bed, 0.85, 18),
  link(:preheater, :bed, 0.85, 16),
  link(:bed, :reactor_gas, 1.1, 8),
  link(:vaporizer, :reactor_level, 0.85, 17),
  link(:reactor_level, :outflow, 1.2, 9),
  link(:reactor_gas, :flash_gas, 1.1, 11),
  link(:flash_gas, :vent, 1.15, 8),
  link(:vent, :vent_cooler, 0.8, 15),
  link(:reactor_gas, :flash_drum, 0.85, 19),
  link(:outflow, :flash_level, 0.85, 15),
  link(:flash_level, :column_feed, 1.2, 9),
  link(:flash_drum, :tray, 0.85, 22),
  link(:tray, :overhead, 0.85, 16),
  link(:overhead, :reflux_drum, 0.85, 18),
  link(:reflux_drum, :distillate, 1.2, 9),
  link(:column_feed, :sump, 0.85, 21),
  link(:sump, :bottoms, 1.2, 10),
  link(:waste_water, :surge_tank, 0.85, 14),
  link(:surge_tank, :filter_feed, 1.25, 10),
  link(:filter_feed, :filter, 1.0, 9),
  link(:filter, :outfall_cooler, 1.2, 15),
  link(:outfall_cooler, :outfall, 1.25, 11),
]

// The loops that a swing in `source` can reach.
pub fn downstream_of(source: Loop) -> List<Loop> {
  var reached: List<Loop> = [source]
  for each in Loop.all {
    if links.any(pipe => pipe.to == each and reached.has(pipe.from)) { reached.push(each) }
  }

  reached[1..].list()
}

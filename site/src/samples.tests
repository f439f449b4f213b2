// Files for the tests to open, written as a historian would, and what the search makes of them.
import math { tau }
import time
import ./findings { Verdict }
import ./plant { Loop }
import ./recording { Recording }
import ./weeks
import ./wobbles { Wobble }

pub fn opened(text: Str) -> Recording {
  recording.read(text.bytes) catch e { panic("line {e.line}: {e.reason}") }
}

pub fn search(text: Str) -> List<Wobble> { wobbles.find_wobbles(opened(text).trends) }

pub fn only_wobble(text: Str) -> Wobble {
  [wobble] = search(text) else panic("there should be one wobble")
  wobble
}

// Those of the likely source of the only wobble.
pub fn verdict_and_points(text: Str) -> (Verdict, Int) {
  suspect = only_wobble(text).source()
  (suspect.finding.verdict, suspect.points())
}

// Each loop's position in the file, its verdict and its delay, from the top of the ranking down.
pub fn ranks(wobble: Wobble) -> List<(Int, Verdict, Int?)> {
  wobble.suspects.map(suspect => (Int(suspect.loop_index), suspect.finding.verdict, suspect.delay))
}

pub const small = """
  Time,TC-7.SP,TC-7.PV,TC-7.OP,TC-7.MODE
  Range,,-20 to 60 °C,,
  2027-01-31 23:30,20,21.5,55,AUTO
  2027-01-31 23:31,20,Bad,55,man
  2027-02-01 00:29:00,20,-20,100,CAS
  """

// The same, with a byte order mark, Windows line ends, every cell in quotes, the four columns
// reversed and a further one.
pub fn small_in_disguise() -> Text {
  rows = small.lines().map(line => {
    cells = line.split(',').list()
    shift = if cells[0] == "Time" { "Shift" } else { "Nights, B" }
    "\"{[cells[0], cells[4], cells[3], shift, cells[2], cells[1]].join("\",\"")}\"\r\n"
  })

  "\u{feff}{rows.join("")}"
}

// Minute 0 is 2027-01-06 14:00.
pub fn stamp(minute: Int) -> Text {
  start = time.parse("2027-01-06T14:00:00Z") else panic("that's a time")
  time.format(start + 1m * minute).first_bytes(16).replace("T", " ")
}

// A file with a row for each minute from `from` up to `to`. Each loop has a tag and a range, and
// `cells` gives its SP, PV, OP and mode, by its position and the minute.
pub fn written(loops: [(Text, Text)], from: Int, to: Int, cells: fn(Int, Int) -> Text) -> Text {
  var text = "Time{loops.map(((tag, _)) => ",{tag}.SP,{tag}.PV,{tag}.OP,{tag}.MODE").join("")}\n"
  text.add("Range{loops.map(((_, range)) => ",,{range},,").join("")}\n")
  for minute in from..to {
    text.add(stamp(minute))
    for index in 0..loops.size { text.add(",{cells(index, minute)}") }
    text.add("\n")
  }

  text
}

// Loops called L1, L2 and so on, with a range of 0 to 100.
pub fn numbered(count: Int) -> List<(Text, Text)> {
  List.filled_by(count, i => ("L{i + 1}", "0 to 100"))
}

// Where a row has each of its first loop's cells.
pub const sp = 1
pub const pv = 2
pub const op = 3
pub const mode = 4

// Where a row of `first_week` has one of those cells for any loop.
pub fn column_of(plant_loop: Loop, cell: Int) -> Size { 4 * plant_loop.index() + cell }

// The same file, with one cell of each of these minutes' rows replaced. Time is column 0.
pub fn with_cells(text: Str, minutes: [Int], column: Size, cell: Str) -> Text {
  stamps = Set.of(minutes.map(stamp))
  text.lines()
    .map(line => {
      if not stamps.has(line.first_bytes(16)) { return "{line}\n" }
      var cells = line.split(',').list()
      cells[column] = cell
      "{cells.join(",")}\n"
    })
    .join("")
}

// The same file, with no rows for these minutes.
pub fn without_rows(text: Str, minutes: [Int]) -> Text {
  stamps = Set.of(minutes.map(stamp))
  text.lines().filter(line => not stamps.has(line.first_bytes(16))).join("\n")
}

// The minutes from `first` to `last`, counting both.
pub fn through(first: Int, last: Int) -> List<Int> {
  List.filled_by(last + 1 - first, i => first + i)
}

// Week 1's 36 loops, exactly, from minute `from` up to `to`.
pub fn first_week(from: Int = 0, to: Int = 10_080) -> Text {
  trends = weeks.trends(1)
  loops = Loop.all.map(each => (each.tag(), "0 to {each.range} {each.kind.unit}"))
  written(loops, from, to, (index, minute) => {
    (trend, range) = (trends[index], Loop.all[index].range.to_int_clamped())
    [target, measured, command] = [
      trend.target.signal[minute] * range,
      trend.measured.signal[minute] * range,
      trend.command.signal[minute] * 100,
    ].map(amount => "{amount / 10_000}.{(amount % 10_000).zero_pad(4)}")
      else panic("there are three")
    is_manual = trend.manual.any(span => span.has(minute))
    "{target},{measured},{command},{if is_manual { "MAN" } else { "AUTO" }}"
  })
}

// It's 0 before minute `start`, and then a sine of height 1.
pub fn wave(period: Int, start: Int, minute: Int) -> F64 {
  if minute < start { 0.0 } else { (tau * F64(minute - start) / F64(period)).sin() }
}

// Loop A, from how far its measurement and its command are from 50 at each minute.
pub fn one_loop(minutes: Int, measured: fn(Int) -> F64, command: fn(Int) -> F64) -> Text {
  written([("A", "0 to 100")], 0, minutes, (_, m) => around_fifty(measured(m), command(m)))
}

// Loops A and B, from how far each one's measurement is from 50. Their commands are the same.
pub fn two_loops(minutes: Int, a: fn(Int) -> F64, b: fn(Int) -> F64) -> Text {
  written([("A", "0 to 100"), ("B", "0 to 100")], 0, minutes, (index, minute) => {
    height = if index == 0 { a(minute) } else { b(minute) }
    around_fifty(height, height)
  })
}

fn around_fifty(measured: F64, command: F64) -> Text {
  "50,{(50.0 + measured).to_fixed(2)},{(50.0 + command).to_fixed(2)},AUTO"
}

// TC-7 rests until minute `start`, and then hunts every `period` minutes until minute 799.
pub fn hunting(range: Str = "-20 to 80 °C", period: Int = 40, start: Int = 60) -> Text {
  written([("TC-7", range)], 0, 800, (_, minute) => {
    y = wave(period, start, minute)
    "30,{(30.0 + y).to_fixed(2)},{(50.0 + 3.0 * y).to_fixed(2)},AUTO"
  })
}

// Sixty loops with long tags, over 4,000 minutes. Each has a wobble of its own, and some gaps.
pub fn crowded() -> Text {
  loops: List<(Text, Text)> =
    List.filled_by(60, i => ("NORTH.UNIT4.FIC{10_001 + i}_MASTER", "0 to 25000 Nm³/h"))
  written(loops, 0, 4000, (index, minute) => {
    (period, since) = ([8, 12, 18, 26][index % 4], minute - 40 - index / 4 * 260)
    y = if since < 7 * period { wave(period, 0, since) } else { 0.0 }
    if (minute + 700 * index) % 4100 < 90 and y == 0.0 and not (0 <= since < 260) {
      return "12000,Bad,50,MAN"
    }

    "12000,{(12_000.0 + 400.0 * y).to_fixed(1)},{(50.0 + 5.0 * y).to_fixed(1)},AUTO"
  })
}

// B swings 20 minutes after A, and less far.
pub fn leader_and_follower() -> Text {
  two_loops(800, m => wave(40, 200, m), m => 0.8 * wave(40, 220, m))
}

// Reads a CSV file from a plant's own historian. README.md gives its form.
import csv
import time
import ./gauge { Gauge }
import ./tapes { Tape }
import ./trend { Length, Trend }

const most_loops = 60

// The range of every command.
const valve = gauge.from_zero_to(100.0, "%")

// Why a file can't be opened. Lines are counted from 1, as an editor counts them.
pub data Refusal { line: Int, reason: Text }

pub data Instrument { tag: Text, gauge: Gauge }

// A file has no time zone, so `start` is its first time as if that were in UTC.
pub type Recording {
  pub readonly start: Moment,
  pub readonly minutes: Length,
  pub readonly instruments: List<Instrument>,
  pub readonly trends: List<Trend>,
}
  claim 1 <= @instruments.size <= 60 and @trends.size == @instruments.size
  claim every each in @trends { each.minutes() == @minutes }

table Role | suffix: Str {
  target   | "SP"
  measured | "PV"
  command  | "OP"
  mode     | "MODE"
}

// Where a loop's four cells are in each row.
data Columns { tag: Text, target: Size, measured: Size, command: Size, mode: Size }

// `width` is how many cells every row needs.
data Header { loops: List<Columns>, width: Size }

pub fn read(bytes: [u8]) -> Recording {
  text = bytes.utf8() else {
    index = bytes.split('\n').list().find_where(line => line.utf8() is none)
      else panic("a line break is never inside a character")
    fail Refusal { line: index + 1, reason: "it isn't UTF-8 text" }
  }

  read_rows(Rows { reader: csv.reader(text, ',') }) catch csv.ParseError(e) {
    fail Refusal { line: e.line, reason: "{e.kind.message()}" }
  }
}

fn read_rows(take rows: Rows) -> Recording {
  header = read_header(edit rows)
  instruments = read_ranges(edit rows, header)

  var times = Times {}, tapes = List.filled(header.loops.size, Tape())
  while rows.advance() {
    invariant tapes.size == header.loops.size
    invariant every tape in tapes { tape.minutes() == times.minutes }

    rows.count_cells(header)
    minute = times.add(rows)
    record_row(edit tapes, minute, rows.cells(), header, instruments)
  }

  (start, minutes) = times.finish(rows)
  Recording { start, minutes, instruments, trends: tapes.map(tape => tape.finish()) }
}

// A file's rows that aren't blank. `line` is that of the last one that was read.
data Rows { reader: csv.Reader, line: Int = 0 }

// Moves to the next one. A spreadsheet saves a blank row as commas.
fn Rows.advance(edit self) -> Bool {
  while @reader.next() {
    if @reader.row.all(cell => cell.is_blank()) { continue }
    @line = @reader.line
    return true
  }

  false
}

fn Rows.cells(self) -> [Text] { @reader.row }

fn Rows.refusal(self, reason: Str) -> Refusal { Refusal { line: @line, reason } }

// A file that stops short is refused on the line that should have come next.
fn Rows.cut_short(self, reason: Str) -> Refusal { Refusal { line: @line + 1, reason } }

fn Rows.count_cells(self, header: Header) {
  if @cells().size != header.width {
    fail @refusal("it has {@cells().size.with_noun("cell", "cells")}, and needs {header.width}")
  }
}

// The loops are in the order in which the first of each one's columns comes.
fn read_header(edit rows: Rows) -> Header {
  claim if succeeds { 1 <= result.loops.size <= 60 }

  if not rows.advance() { fail rows.cut_short("it's empty") }
  if rows.cells()[0].trim() != "Time" { fail rows.refusal("the first column has to be Time") }

  var tags = Set<Text>(), places = Map<(Text, Role), Size>()
  for place, cell in rows.cells() {
    name = cell.trim()
    (tag, suffix) = name.cut_last('.')
    role = Role.all.first_where(each => each.suffix == suffix) else continue
    if tag.is_empty() { continue }
    if places.has((tag, role)) { fail rows.refusal("the column {name} is there twice") }
    tags.add(tag)
    places[(tag, role)] = place
  }

  if tags.is_empty() {
    fail rows.refusal("there's no loop, with columns for SP, PV, OP and MODE")
  }

  if tags.size > most_loops {
    fail rows.refusal("there are {tags.size} loops, and the most is {most_loops}")
  }

  var loops = List<Columns>()
  for tag in tags {
    [target, measured, command, mode] = Role.all.map(role => {
      places.get((tag, role)) else fail rows.refusal("there's no {tag}.{role.suffix} column")
    }) else panic("there are four roles")

    loops.push(Columns { tag, target, measured, command, mode })
  }

  Header { loops, width: rows.cells().size }
}

fn read_ranges(edit rows: Rows, header: Header) -> List<Instrument> {
  if not rows.advance() { fail rows.cut_short("the Range row is missing") }
  if rows.cells()[0].trim() != "Range" { fail rows.refusal("the Range row has to come next") }
  rows.count_cells(header)
  header.loops.map(columns => {
    range = gauge.parse(rows.cells()[columns.measured]) else fail rows.refusal(
      "{columns.tag}.PV needs a range from a low end to a higher one, such as -20 to 60 °C"
    )
    Instrument { tag: columns.tag, gauge: range }
  })
}

// The first row's time, and how many minutes the rows so far cover.
data Times { start: Moment? = none, minutes: Size = 0 }

// Takes in this row's time, and returns its minute.
fn Times.add(edit self, rows: Rows) -> Size {
  at = read_time(rows)
  start = @start else at
  minute = (at - start).ms() / 60_000
  if minute < @minutes {
    fail rows.refusal("its time isn't later than the one before")
  }

  if minute >= trend.most_minutes {
    fail rows.refusal("the times cover more than 10,080 minutes, which is a week")
  }

  (@start, @minutes) = (start, minute + 1)
  minute
}

fn Times.finish(self, rows: Rows) -> (Moment, Length) {
  start = @start else fail rows.cut_short("there are no readings")
  length = Length.of(@minutes) else fail rows.refusal(
    "the times cover {@minutes.with_noun("minute", "minutes")}, and need to cover 60"
  )
  (start, length)
}

fn read_time(rows: Rows) -> Moment {
  (day, clock) = rows.cells()[0].trim().cut(' ')
  (some(date), some(of_day)) = (time.Date.parse(day), time.TimeOfDay.parse(clock else ""))
    else fail rows.refusal("its time isn't a real one, written like 2027-01-31 23:30")

  // What follows "HH:MM" is seconds, to any number of places.
  if (clock else "").bytes[5..].any(byte => byte is '1'..='9') {
    fail rows.refusal("its time isn't a whole minute")
  }

  date.at(of_day)
}

// Adds each loop's four cells to its tape.
fn record_row(
  edit tapes: [Tape],
  minute: Size,
  row: [Text],
  header: Header,
  instruments: [Instrument],
) {
  proved require every tape in tapes { tape.minutes() <= minute }
  claim every tape in tapes { tape.minutes() == minute + 1 }

  for i, edit tape in tapes {
    columns = header.loops[i]
    range = instruments[i].gauge
    tape.skip_to(minute)
    tape.record(
      range.read(row[columns.target].trim()),
      range.read(row[columns.measured].trim()),
      valve.read(row[columns.command].trim()),
      read_mode(row[columns.mode].trim()),
    )
  }
}

// Whether it's manual, or none if it isn't a known mode.
fn read_mode(mode: Str) -> Bool? {
  if mode.equals_no_case_ascii("AUTO") or mode.equals_no_case_ascii("CAS") { return false }
  if mode.upper_ascii().contains("MAN") { true } else { none }
}

pub const example = """
  Time,TC-7.SP,TC-7.PV,TC-7.OP,TC-7.MODE
  Range,,-20 to 60 °C,,
  2027-01-31 23:30,20,21.5,55,AUTO
  2027-01-31 23:31,20,Bad,55,man
  2027-02-01 00:29:00,20,-20,100,CAS
  """

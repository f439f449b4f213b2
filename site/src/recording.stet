// Reads a CSV file from a plant's own historian. README.md gives its form.
import csv
import time
import ./gauge { Gauge }
import ./tapes { Tape }
import ./trend { Length, Trend }

const most_loops = 60

// Why a file can't be opened. Lines are counted from 1, as an editor counts them.
pub data Refusal { line: Int, reason: Text }

pub data Instrument { tag: Text, gauge: Gauge }

// A file has no time zone, so `start` is its first time as if that were in UTC.
pub type Recording {
  pub readonly start: Moment,
  pub readonly minutes: Length,
  pub readonly instruments: List<Instrument>,
  pub readonly trends: List<Trend>,
}
  claim 1 <= @instruments.size <= 60 and @trends.size == @instruments.size
  claim every each in @trends { each.minutes() == @minutes }

table Role | suffix: Str {
  target   | "SP"
  measured | "PV"
  command  | "OP"
  mode     | "MODE"
}

// Where a loop's four cells are in each row.
data Columns { tag: Text, target: Size, measured: Size, command: Size, mode: Size }

pub fn read(bytes: [u8]) -> Recording {
  text = bytes.utf8() else {
    index = bytes.split('\n').list().find_where(line => line.utf8() is none)
      else panic("a line break is never inside a character")
    fail Refusal { line: index + 1, reason: "it isn't UTF-8 text" }
  }

  read_rows(csv.reader(text, ',')) catch csv.ParseError(e) {
    fail Refusal { line: e.line, reason: "{e.kind.message()}" }
  }
}

fn read_rows(take rows: csv.Reader) -> Recording {
  if not advance(edit rows) { fail Refusal { line: 1, reason: "it's empty" } }
  (layout, cells) = (read_names(rows), rows.row.size)

  var last_line = rows.line
  if not advance(edit rows) {
    fail Refusal { line: last_line + 1, reason: "the Range row is missing" }
  }

  if rows.row[0].trim() != "Range" { fail refusal(rows, "the Range row has to come next") }
  count_cells(rows, cells)
  instruments = layout.map(columns => read_range(rows, columns))

  valve = gauge.from_zero_to(100.0, "%")
  var tapes = List.filled(layout.size, Tape()), start: Moment? = none, minutes = 0
  last_line = rows.line
  while advance(edit rows) {
    invariant tapes.size == layout.size and every tape in tapes { tape.minutes() == minutes }

    count_cells(rows, cells)
    at = read_time(rows)
    if start is none { start = at }
    minute = (at - (start else at)).ms() / 60_000
    if minute < minutes {
      fail refusal(rows, "its time isn't later than the one before")
    }

    if minute >= trend.most_minutes {
      fail refusal(rows, "the times cover more than 10,080 minutes, which is a week")
    }

    for i, columns in layout {
      invariant tapes.size == layout.size and every j, tape in tapes {
        tape.minutes() == if j < i { minute + 1 } else { minutes }
      }

      tapes[i].skip_to(minute)
      read_cells(edit tapes[i], rows.row, columns, instruments[i].gauge, valve)
    }

    (minutes, last_line) = (minute + 1, rows.line)
  }

  first = start else fail Refusal { line: last_line + 1, reason: "there are no readings" }
  length = Length.of(minutes) else fail Refusal {
    line: last_line,
    reason: "the times cover {minutes.with_noun("minute", "minutes")}, and need to cover 60",
  }

  Recording { start: first, minutes: length, instruments, trends: tapes.map(tape => tape.finish()) }
}

// Moves to the next row that isn't blank. A spreadsheet saves a blank one as commas.
fn advance(edit rows: csv.Reader) -> Bool {
  while rows.next() {
    if rows.row.any(cell => not cell.is_blank()) { return true }
  }

  false
}

fn refusal(rows: csv.Reader, reason: Str) -> Refusal { Refusal { line: rows.line, reason } }

fn count_cells(rows: csv.Reader, expected: Size) {
  if rows.row.size != expected {
    fail refusal(rows, "it has {rows.row.size.with_noun("cell", "cells")}, and needs {expected}")
  }
}

// The loops are in the order in which the first of each one's columns comes.
fn read_names(rows: csv.Reader) -> List<Columns> {
  claim if succeeds { 1 <= result.size <= 60 }

  if rows.row[0].trim() != "Time" { fail refusal(rows, "the first column has to be Time") }

  var tags = Set<Text>(), places = Map<(Text, Role), Size>()
  for place, cell in rows.row {
    name = cell.trim()
    (tag, suffix) = name.cut_last('.')
    role = Role.all.first_where(each => each.suffix == suffix) else continue
    if tag.is_empty() { continue }
    if places.has((tag, role)) { fail refusal(rows, "the column {name} is there twice") }
    tags.add(tag)
    places[(tag, role)] = place
  }

  if tags.is_empty() {
    fail refusal(rows, "there's no loop, with columns for SP, PV, OP and MODE")
  }

  if tags.size > most_loops {
    fail refusal(rows, "there are {tags.size} loops, and the most is {most_loops}")
  }

  var layout = List<Columns>()
  for tag in tags {
    [target, measured, command, mode] = Role.all.map(role => {
      places.get((tag, role)) else fail refusal(rows, "there's no {tag}.{role.suffix} column")
    }) else panic("there are four roles")

    layout.push(Columns { tag, target, measured, command, mode })
  }

  layout
}

fn read_range(rows: csv.Reader, columns: Columns) -> Instrument {
  range = gauge.parse(rows.row[columns.measured]) else fail refusal(
    rows,
    "{columns.tag}.PV needs a range from a low end to a higher one, such as -20 to 60 °C",
  )
  Instrument { tag: columns.tag, gauge: range }
}

fn read_time(rows: csv.Reader) -> Moment {
  (day, clock) = rows.row[0].trim().cut(' ')
  (some(date), some(of_day)) = (time.Date.parse(day), time.TimeOfDay.parse(clock else ""))
    else fail refusal(rows, "its time isn't a real one, written like 2027-01-31 23:30")

  // What follows "HH:MM" is seconds, to any number of places.
  if (clock else "").bytes[5..].any(byte => byte is '1'..='9') {
    fail refusal(rows, "its time isn't a whole minute")
  }

  date.at(of_day)
}

fn read_cells(edit tape: Tape, row: [Text], columns: Columns, range: Gauge, valve: Gauge) {
  tape.record(
    range.read(row[columns.target].trim()),
    range.read(row[columns.measured].trim()),
    valve.read(row[columns.command].trim()),
    read_mode(row[columns.mode].trim()),
  )
}

// Whether it's manual, or none if it isn't a known mode.
fn read_mode(mode: Str) -> Bool? {
  if mode.equals_no_case_ascii("AUTO") or mode.equals_no_case_ascii("CAS") { return false }
  if mode.upper_ascii().contains("MAN") { true } else { none }
}

pub const example = """
  Time,TC-7.SP,TC-7.PV,TC-7.OP,TC-7.MODE
  Range,,-20 to 60 °C,,
  2027-01-31 23:30,20,21.5,55,AUTO
  2027-01-31 23:31,20,Bad,55,man
  2027-02-01 00:29:00,20,-20,100,CAS
  """

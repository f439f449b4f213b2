import test_tabs { css, open_tab }
import ./findings { Verdict }
import ./pairs
import ./samples {
  first_week, hunting, mode, op, opened, pv, small, sp, through, two_loops, verdict_and_points,
  wave, with_cells,
}
import ./screen { drop_file, edges, open_wobble }
import ./trend { Span }
import ./weeks
import ./wobbles

fn refused(bytes: [u8]) -> Text {
  _ = read(bytes) catch e { return "{e.line}: {e.reason}" }
  "it opened"
}

test "the example has two readings, with a gap between them whose first minute is in manual" {
  spaced = "\n{small.replace(",", " , ").replace("\n", "\n \n,,,,\n\n")}"
  file = opened(each(example, small, samples.small_in_disguise(), spaced))
  expect "{file.start}".starts_with("2027-01-31T23:30:00") and file.minutes == 60
  expect file.instruments.map(it => (it.tag, it.gauge.low, it.gauge.width, it.gauge.unit))
    == [("TC-7", -20.0, 80.0, "°C")]

  [trend] = file.trends else panic("there should be one trend")
  expect [0, 59].map(
    t => (trend.target.signal[t], trend.measured.signal[t], trend.command.signal[t])
  ) == [(5000, 5188, 5500), (5000, 0, 10_000)]
  expect pairs.of_gaps(trend) == [(1, 59)] and trend.manual == [Span { from: 1, to: 2 }]
}

test "loops are in the order of their first columns, each with its own cells and range" {
  file = opened("""
    Time,Z.MODE,Note,U1.A.PV,U1.A.OP,Z.OP,Note,Z.ALARM,Z.PV,U1.A.SP,.PV,U1.A.MODE,Z.SP
    Range,,x,0 to 10,,,,,0 to 1000 kg,,,,
    2027-01-01 00:00,Auto,a,1,2,3,b,c,40,5,d,MAN,60
    2027-01-01 00:59,cas,a,Bad,2,3,b,c,40,5,d,Man,60
    """)
  expect file.instruments.map(it => (it.tag, it.gauge.unit)) == [("Z", "kg"), ("U1.A", "")]
  expect file.trends.map(it => (it.target.signal[0], it.measured.signal[0], it.command.signal[0]))
    == [(600, 400, 300), (5000, 1000, 200)]
  expect file.trends.map(pairs.of_gaps) == [[(1, 59)], [(1, 60)]]
  expect file.trends.map(it => it.manual.size) == [0, 2]
}

test "week 1, written out exactly, has the same trends and the same wobbles" {
  trends = weeks.trends(1)
  file = opened(first_week())
  expect file.trends == trends
  expect wobbles.find_wobbles(file.trends) == wobbles.find_wobbles(trends)
}

test "bad cells in any one column make a gap unless they're held, in their own loop alone" {
  (column, cell) = (each(sp, pv, op, mode), each("", "Bad", "-0.001", "100.001"))
  whole = samples.written(samples.numbered(2), 0, 60, (_, _) => "0,100,100,AUTO")
  file = opened(with_cells(whole, [0].list() + through(5, 14) + through(30, 40), column, cell))
  expect file.trends.map(pairs.of_gaps) == [[(0, 1), (30, 41)], []]
    and file.trends[0].manual.is_empty()
}

// What may come before or after MAN in a mode. The known automatic ones are among them.
const mode_parts: List<Text> = ["I", "ual", "AUTO", "CAS", "M", "a", "/", " ", "É", "1"]
type Part = Int where 0 <= it < 10
type Parts = List<Part> where it.size <= 3

fn spelled(parts: [Part]) -> Text { parts.map(at => mode_parts[at]).join("") }

// A file in AUTO, but for this word from minute 20 to 39.
fn in_mode(word: Str) -> Trend {
  whole = samples.written(samples.numbered(1), 0, 60, (_, _) => "50,50,50,AUTO")
  opened(with_cells(whole, through(20, 39), mode, word)).trends[0]
}

test "any mode with MAN in it, in either case, is manual" (before: Parts, after: Parts) {
  trend = in_mode("{spelled(before)}{each("MAN", "man", "Man", "mAN")}{spelled(after)}")
  expect trend.manual == [Span { from: 20, to: 40 }] and pairs.of_gaps(trend).is_empty()
}

test "any other unknown mode is lost" {
  trend = in_mode(each("Automatic", "CASCADE", "MA", "M AN", "NAM", "Hand", "0"))
  expect trend.manual.is_empty() and pairs.of_gaps(trend) == [(20, 40)]
}

test "MANUAL and IMAN are manual, and an unknown word is still a lost cell" {
  (minutes, word, expected) = each(
    (through(400, 409), "MANUAL", (Verdict.manual, 45)),
    (through(400, 400), "iman", (Verdict.manual, 45)),
    (through(400, 409), "Bad", (Verdict.tuning, 90)),
  )
  expect verdict_and_points(with_cells(hunting(), minutes, mode, word)) == expected
}

test "a time in MANUAL is hatched, and isn't put down to tuning" with test_tabs {
  tab = open_tab("/")
  drop_file(tab, with_cells(hunting(), through(400, 409), mode, "MANUAL"))
  expect edges(tab, ".wall", ".manual-time") == [(400, 410)]
  open_wobble(tab, 0)
  expect tab.is_visible("TC-7 was in manual") and tab.is_visible("45 points as a source")
}

test "a source that stays in Manual has no gap, and leads its card" with test_tabs {
  text = two_loops(800, m => wave(40, 60, m), m => 0.8 * wave(40, 80, m))
  steady = with_cells(text, through(0, 799), op, "50")
  tab = open_tab("/")
  drop_file(tab, with_cells(steady, through(30, 799), mode, "Manual"))
  expect tab.count(css(".gap")) == 0
  expect tab.texts(css(".wobble-card .lead")) == ["Probably enters at A, in manual"]
}

// In one of a loop's four columns, or in whole rows if `column` is 4.
data Dropout { column: u8, from: u8, minutes: u8 } where column <= 4 and from < 60 and minutes <= 13

// A slow model: the minute whose cell a column shows at `minute`, or none if that's lost for good.
fn shown_at(is_lost: [Bool], minute: Int) -> Int? {
  var before = minute, after = minute
  while try is_lost.get(before) { before -= 1 }
  while try is_lost.get(after) { after += 1 }
  if is_lost[before..after].count(lost => lost) <= 10 { before } else { none }
}

test "each column is held by itself, as a slow model says" (losses: List<Dropout>) {
  // Every cell gives its own minute away, and the first and last rows are always there.
  var text = samples.written(samples.numbered(1), 0, 60, (_, t) => {
    "{t},{t + 20},{t + 40},{if t % 3 == 0 { "MAN" } else { "AUTO" }}"
  })

  var lost = List.filled(4, List.filled(60, false))
  for loss in losses[..min(losses.size, 8)] {
    var minutes = through(loss.from, min(loss.from + loss.minutes, 60) - 1)
    if loss.column == 4 {
      minutes.retain(t => 0 < t < 59)
      text = samples.without_rows(text, minutes)
    } else {
      text = with_cells(text, minutes, loss.column + 1, "Bad")
    }

    for column in 0..4 {
      if loss.column == column or loss.column == 4 {
        for t in minutes { lost[column][t] = true }
      }
    }
  }

  trend = opened(text).trends[0]
  for t in 0..60 {
    shown = lost.map(column => shown_at(column, t))
    expect trend.in_gap[t] == shown.has(none)
    expect trend.manual.any(span => span.has(t)) == (shown[3] is some(read) and read % 3 == 0)
    expect [trend.target.held.has(t), trend.measured.held.has(t), trend.command.held.has(t)]
      == shown[..3].map(minute => minute is some(read) and read < t)
    if trend.in_gap[t] { continue }
    expect [
      trend.target.signal[t],
      trend.measured.signal[t] - 2000,
      trend.command.signal[t] - 4000,
    ].map(reading => some(Int(reading) / 100)) == shown[..3]
  }
}

// Each has a change to the example, and the line and the reason that it's refused for.
const mistakes: List<(Text, Text, Text)> = [
  ("TC-7.MODE", "Shift", "1: there's no TC-7.MODE column"),
  ("TC-7.MODE", "TC-7.MODE,TC-7.PV", "1: the column TC-7.PV is there twice"),
  ("Time,", "Date,", "1: the first column has to be Time"),
  ("TC-7.", "TC-7_", "1: there's no loop, with columns for SP, PV, OP and MODE"),
  ("Range,,-20 to 60 °C,,\n", "", "2: the Range row has to come next"),
  ("°C,,", "°C", "2: it has 3 cells, and needs 5"),
  (
    "-20 to 60",
    "60 to 60",
    "2: TC-7.PV needs a range from a low end to a higher one, such as -20 to 60 °C",
  ),
  ("23:31", "23:30", "4: its time isn't later than the one before"),
  ("23:31", "23:29", "4: its time isn't later than the one before"),
  ("23:31", "23:31:30", "4: its time isn't a whole minute"),
  ("23:31", "23:31:00.0001", "4: its time isn't a whole minute"),
  ("23:31", "23:31+01:00", "4: its time isn't a real one, written like 2027-01-31 23:30"),
  ("2027-01-31 23:31", "", "4: its time isn't a real one, written like 2027-01-31 23:30"),
  ("Bad,55", "Bad", "4: it has 4 cells, and needs 5"),
  ("Bad", "21,5", "4: it has 6 cells, and needs 5"),
  ("Bad", "\"Bad", "4: a quote isn't closed"),
  ("02-01 00:29", "02-30 00:29", "5: its time isn't a real one, written like 2027-01-31 23:30"),
  ("02-01 00:29", "02-01 00:28", "5: the times cover 59 minutes, and need to cover 60"),
  ("02-01 00:29", "02-07 23:30", "5: the times cover more than 10,080 minutes, which is a week"),
  ("2027-02-01", "9999-12-31", "5: the times cover more than 10,080 minutes, which is a week"),
  ("2027-02-01", "0000-01-01", "5: its time isn't later than the one before"),
  ("02-01 00:29", "02-07 23:29", "it opened"),
]

test "a file that breaks the form is refused, with its line" {
  (right, wrong, expected) = mistakes[each(0..mistakes.size)]
  expect refused(small.replace(right, wrong)) == expected
}

test "blank lines and line breaks in quotes are counted" {
  text = "\r\n{small.replace("\n", "\r\n\r\n").replace("Bad", "\"B\nad\"")}\n\n"
  expect refused(text.replace("00:29", "00:28")).starts_with("11: ")
}

test "a file that stops short, or isn't UTF-8, is refused" {
  expect refused(each("", "\u{feff}\n\n")) == "1: it's empty"
  expect refused(small.lines()[0]) == "2: the Range row is missing"
  expect refused(small.lines()[..2].join("\n")) == "3: there are no readings"
  expect refused(small.bytes.replace("°", [0xb0])) == "2: it isn't UTF-8 text"
}

test "a file may have 60 loops and 10,080 rows, and no more loops" {
  set_time_limit(120s)
  largest = opened(samples.written(samples.numbered(60), 0, 10_080, (_, _) => "50,50,50,AUTO"))
  expect largest.trends.size == 60 and largest.trends.all(trend => pairs.of_gaps(trend).is_empty())
  expect largest.minutes == 10_080
  expect refused(samples.written(samples.numbered(61), 0, 60, (_, _) => "50,50,50,AUTO"))
    == "1: there are 61 loops, and the most is 60"
}

test "a damaged file opens or is refused, and never panics" (edits: List<(u8, u8)>) {
  var bytes = small.bytes.list()
  for (at, byte) in edits[..min(edits.size, 3)] { bytes[Int(at) % bytes.size] = byte }
  expect not refused(bytes).is_empty()
}

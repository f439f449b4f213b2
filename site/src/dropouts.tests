import ./findings { Verdict }
import ./mended { trusting }
import ./noise
import ./pairs
import ./plant { Loop }
import ./samples {
  column_of, first_week, hunting, mode, only_wobble, op, opened, pv, search, sp, through,
  with_cells, without_rows,
}
import ./trend { Span }
import ./wobbles

// A column as text, with a dot for each minute that's lost.
fn held(column: Str) -> Text {
  cells: List<u8?> = column.bytes.map(cell => if cell == '.' { none } else { some(cell) })
  hold(cells).map(cell => "{Char(cell else '.')}").join("")
}

test "up to ten lost minutes take the value before them, and a longer run takes none" {
  expect held("a.b..cd") == "aabbbcd"
  expect held("a..........b") == "aaaaaaaaaaab"
  expect held("a...........b.c") == "a...........bbc"
  expect held("a..........b..........c") == "aaaaaaaaaaabbbbbbbbbbbc"
}

test "nothing is held at the start or the end" {
  expect held(".a.b.") == ".aab."
  column = each("", ".", "...", "a", "a..", "..a")
  expect held(column) == column
}

// What the search makes of whole files, with and without dropouts and gaps.

// The only loop of the only wobble, with each of its spells' cycles and its first and last minutes.
data Lone {
  spells: List<(Int, Int, Int)>,
  began: Int,
  is_timed: Bool,
  verdict: Verdict,
  points: Int,
}

fn lone(text: Str) -> Lone {
  wobble = only_wobble(text)
  finding = wobble.source().finding
  Lone {
    spells: finding.spells.map(it => (Int(it.cycles.size), Int(it.span().from), Int(it.span().to))),
    began: finding.start.minute,
    is_timed: wobble.is_timed(),
    verdict: finding.verdict,
    points: wobble.source().points(),
  }
}

const unbroken = Lone {
  spells: [(18, 64, 780)],
  began: 66,
  is_timed: true,
  verdict: :tuning,
  points: 90,
}

const broken = Lone { ..unbroken, spells: [(9, 64, 419), (8, 460, 780)] }

test "a hunting loop looks badly tuned, unless its swing is too little of its range" {
  expect lone(hunting()) == unbroken
  expect search(hunting(range: "0 to 1000 °C")).is_empty()
}

test "a brief dropout leaves no gap, and the answer is as if the file were whole" {
  text = each(
    with_cells(hunting(), [435], pv, "Bad"),
    without_rows(hunting(), [435]),
    with_cells(hunting(), [430], op, "101"),
    with_cells(hunting(), [26], pv, ""),
    with_cells(hunting(), [120, 240, 360, 480, 600, 720], pv, "Bad"),
    without_rows(hunting(), through(425, 434)),
    with_cells(with_cells(hunting(), through(20, 27), sp, ""), through(26, 33), op, ""),
  )
  expect pairs.of_gaps(opened(text).trends[0]).is_empty() and lone(text) == unbroken
}

test "eleven bad readings or missing rows cut a spell in two" {
  minutes = through(425, 435)
  text = each(
    without_rows(hunting(), minutes),
    with_cells(hunting(), minutes, pv, "Bad"),
    with_cells(hunting(), minutes, op, "101"),
  )
  expect pairs.of_gaps(opened(text).trends[0]) == [(425, 436)] and lone(text) == broken
}

test "a dropout at the start or the end of the file is a gap" {
  text = with_cells(hunting(), [0, 1, 798, 799], pv, "")
  expect pairs.of_gaps(opened(text).trends[0]) == [(0, 2), (798, 800)] and lone(text) == unbroken
}

test "a minute in manual spares its tuning, even in a gap" {
  text = with_cells(with_cells(hunting(), through(425, 435), pv, "Bad"), [430], mode, "MAN")
  expect lone(text) == Lone { ..broken, verdict: :manual, points: 45 }
}

test "a held MAN is manual" {
  text = without_rows(with_cells(hunting(), [429], mode, "MAN"), through(430, 432))
  expect opened(text).trends[0].manual == [Span { from: 429, to: 433 }]
  expect lone(text) == Lone { ..unbroken, verdict: :manual, points: 45 }
}

test "with a gap every three cycles, there's no wobble" {
  minutes = through(1, 6).flat_map(i => through(120 * i, 120 * i + 10))
  expect search(with_cells(hunting(), minutes, pv, "Bad")).is_empty()
}

test "it's only first if it began a whole period after a gap" {
  expect lone(with_cells(hunting(), through(15, 25), pv, "")) == unbroken
  expect lone(with_cells(hunting(), through(16, 26), pv, ""))
    == Lone { ..unbroken, is_timed: false, points: 65 }
}

test "a valve still sticks with fifteen hours missing, and the other loops are as they were" {
  gap = Span { from: 3 * 1440, to: 3 * 1440 + 15 * 60 }
  minutes = through(gap.from, gap.to - 1)
  whole = first_week()
  (before, after) =
    (search(whole), search(with_cells(whole, minutes, column_of(:fresh_feed, pv), "I/O Timeout")))
  expect after.size == 4 and [0, 2, 3].all(i => after[i] == before[i])
  expect after[1].suspects[1..] == before[1].suspects[1..]

  source = after[1].source()
  expect (source.loop_index, source.finding.verdict, source.points())
    == (Loop.fresh_feed.index(), :sticking, 115)
  expect source.finding.cycles().size == 11
  expect source.finding.cycles().all(cycle => cycle.to < gap.from or gap.to < cycle.from)
  expect source.finding.stalls.all(stall => stall.last + 1 < gap.from or gap.to < stall.first)
}

test "with a row lost every four hours, week 1's wobbles are still found" {
  found = search(without_rows(first_week(), through(1, 15).map(i => 240 * i)))
  expect found.map(wobble => wobble.suspects.size) == [21, 21, 11, 5]

  source = found[0].source()
  expect plant.loop_at(source.loop_index).tag() == "TC-102" and source.delay == 0
  expect source.finding.verdict == :manual and source.points() == 45
}

fn every_five_minutes(text: Str) -> Text {
  without_rows(text, through(0, 10_079).filter(minute => minute % 5 != 0))
}

test "a hunting loop is found with a row every five minutes" {
  text = every_five_minutes(hunting())
  expect pairs.of_gaps(opened(text).trends[0]).is_empty()
  expect lone(text) == Lone { ..unbroken, spells: [(18, 65, 780)], began: 70 }
}

// The limits that README.md gives for such a file.

test "with a row every five minutes, week 1 has its sources, but not two of their faults" {
  file = opened(every_five_minutes(first_week()))
  expect file.trends.all(trend => noise.measure(trusting(trend)).doubled == 0)
  expect wobbles.find_wobbles(file.trends).map(wobble => {
    source = wobble.source()
    (plant.loop_at(source.loop_index).tag(), source.finding.verdict)
  }) == [("TC-102", :manual), ("FC-201", :following), ("TC-302", :tuning), ("LC-602", :following)]
}

test "with a row every five minutes, a fast wave is missed or seems slower" {
  (period, found) = each((6, [30].list()), (12, List<Int>()), (15, [15].list()))
  expect search(every_five_minutes(hunting(period: period))).map(it => (it.period + 30) / 60)
    == found
}

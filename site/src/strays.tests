import random
import test_tabs { css, open_tab }
import ./mended { trusting }
import ./samples {
  hunting, leader_and_follower, only_wobble, op, pv, ranks, sp, through, verdict_and_points,
  with_cells, without_rows,
}
import ./screen { drop_file }
import ./trend { Reading }
import ./waves
import ./weeks
import ./wobbles

// The minutes at which the measurement is changed, and what it's changed to.
fn changes(trend: Trend) -> List<(Int, Int)> {
  mended = without_strays(trend).measured.signal
  through(0, mended.size - 1)
    .filter(t => mended[t] != trend.measured.signal[t])
    .map(t => (t, Int(mended[t])))
}

fn changes_to(signal: [Reading]) -> List<(Int, Int)> { changes(waves.measuring(signal)) }

test "a stray is 0.6% beyond both of its neighbors, and their mean takes its place" {
  expect changes_to([5000, each(5070, 4940, 0, 10_000), 5010]) == [(1, 5005)]
  expect changes_to([5000, each(5069, 4941), 5010]).is_empty()
  expect without_strays(waves.measuring([5000, 0, 5000])).measured.unread == Set.of([1])
}

test "a step, an overshoot and a movement of two readings are all real" {
  expect changes_to([5000, 5000, 0, 0]).is_empty()
  expect changes_to([4800, 4800, 5600, 5200, 5200]).is_empty()
  expect changes_to([5000, 0, 0, 5000]).is_empty()
}

test "a good reading beside a stray, or between two, is kept" {
  expect changes_to([4800, 5200, 0, 5200, 5200]) == [(2, 5200)]
  expect changes_to([5000, 0, 5000, 0, 5000]) == [(1, 5000), (3, 5000)]
  expect changes_to([5000, 0, 5100, 0, 5000]) == [(1, 5050), (3, 5050)]
}

test "a reading with only one neighbor is kept, whatever is stored in a gap" {
  expect changes_to([]).is_empty() and changes_to([0, 5000, 5000, 0]).is_empty()
  gap = each(1, 2, 3)
  expect changes(waves.with_gap(waves.measuring([5000, 5000, 0, 5000, 5000]), gap, gap + 1))
    .is_empty()
}

// A level signal with a spike of 2% at minute 800, and five more that are `apart` from each other.
fn is_mended_among(apart: Int, height: Int) -> Bool {
  var signal = waves.flat(1600)
  signal[800] += 200
  for i in 1..=5 { signal[800 + i * apart] += height }
  changes_to(signal).has((800, 5000))
}

test "a spike is real if five more, at least half as tall, come within twelve hours of it" {
  side = each(1, -1)
  expect not is_mended_among(side * 144, 100) and not is_mended_among(side * 3, -100)
  expect is_mended_among(side * 145, 100) and is_mended_among(side * 144, 99)
}

test "five cycles of one-minute pulses are a wobble, even with a stray among them" {
  var signal = waves.flat(800)
  for i in 1..=6 { signal[100 * i] += 200 }
  signal[330] = 0
  expect changes_to(signal) == [(330, 5000)]
  expect wobbles.find_wobbles([waves.measuring(signal)]).map(wobble => wobble.period) == [6000]
}

test "a stray that's held is mended for as long as it's held" {
  text = without_rows(with_cells(hunting(), [430], pv, "80"), through(431, 434))
  expect changes(samples.opened(text).trends[0]) == through(430, 434).map(t => (t, 5085))
}

test "noise has no strays, and nor has a made-up week" {
  var rng = random.new(1)
  expect changes_to(waves.noisy(waves.flat(10_080), each(10, 20, 60), edit rng)).is_empty()
  expect weeks.trends(1).all(trend => without_strays(trend) == trusting(trend))
}

test "one stray cell, in any column of either loop, changes no verdict or delay" {
  set_time_limit(120s)
  (column, cell) = (each(sp, pv, op) + each(0, 4), each("0", "100"))
  text = leader_and_follower()
  for minute in 400..440 {
    expect ranks(only_wobble(with_cells(text, [minute], column, cell)))
      == [(0, :following, 0), (1, :following, 20)]
  }
}

test "a stray target doesn't excuse a loop that hunts" {
  expect verdict_and_points(with_cells(hunting(start: 200), [430], sp, "-20")) == (:tuning, 90)
}

test "a stray command doesn't get a follower accused in week 1" with test_tabs {
  set_time_limit(120s)
  text = with_cells(samples.first_week(to: 3000), [1200], samples.column_of(:vaporizer, op), "0")
  expect only_wobble(text).suspects.all(suspect => suspect.finding.verdict is :following | :manual)
  tab = open_tab("/")
  drop_file(tab, text)
  expect tab.texts(css(".wobble-card .lead")) == ["Probably enters at TC-102, in manual"]
}

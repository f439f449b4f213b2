import random
import ./findings { Verdict }
import ./stories { Cause }
import ./waves
import ./wobbles { Wobble }

fn right_verdict(cause: Cause) -> Verdict {
  match cause {
    :sticky_valve(_) => :sticking
    :high_gain => :tuning
    :outside_swing(_) => :manual
  }
}

test "in every week, the search finds each fault from the trends alone, and accuses nobody else" {
  set_time_limit(120s)
  story = stories.for_week(each(1..=52))
  trends = run_week(story)
  found = wobbles.find_wobbles(trends)
  expect found.size == story.faults.size

  for fault in story.faults {
    wobble = found.first_where(each => each.source().loop_index == fault.source.index())
      else panic("{fault.source.tag()} tops no ranking")
    finding = wobble.source().finding
    expect finding.verdict == right_verdict(fault.cause) and finding.span.overlaps(fault.span)
    for other in wobble.suspects[1..] {
      expect other.finding.verdict is :following | :manual
      expect plant.downstream_of(fault.source).has(plant.loop_at(other.loop_index))
    }

    if fault.cause is :outside_swing(period) {
      expect (wobble.period - period * 60).abs() <= period * 3
    }

    if fault.cause is :sticky_valve(band) {
      pushes = finding.stalls.map(stall => stall.push(trends[fault.source.index()])).sorted()
      expect F64(pushes[pushes.size / 2]).is_near(band * 100.0, band * 10.0)
    }
  }
}

test "in every week, a wobble begins at its source once the fault has, and spreads down the pipes" {
  set_time_limit(120s)
  story = stories.for_week(each(1..=52))
  found = wobbles.find_wobbles(run_week(story))
  expect every i in 1..found.size { found[i - 1].began() <= found[i].began() }

  for fault in story.faults {
    wobble = found.first_where(each => each.source().loop_index == fault.source.index())
      else panic("{fault.source.tag()} tops no ranking")
    firsts =
      wobble.suspects.filter(each => each.delay == 0).map(each => plant.loop_at(each.loop_index))
    expect firsts == [fault.source] and fault.span.has(wobble.began())

    // A wave that builds up may stand out one swing sooner in the next loop, but no more.
    for pipe in plant.links {
      upstream = wobble.suspect(pipe.from.index()) else continue
      downstream = wobble.suspect(pipe.to.index()) else continue
      expect (upstream.finding.start.minute - downstream.finding.start.minute) * 60
        <= wobble.period / 2
    }
  }
}

test "a plant with no faults has no wobbles, whatever its operators do" {
  story = Story { ..stories.for_week(each(1..=8)), faults: [] }
  expect wobbles.find_wobbles(run_week(story)).is_empty()
}

test "a command stays where it is while its loop is in manual" {
  trends = run_week(stories.for_week(1))
  expect trends.sum(trend => trend.manual.size) == 3
  for trend in trends {
    expect trend.minutes() == 10_080
    for span in trend.manual {
      expect trend.command.signal[span.from..span.to].all(
        each => each == trend.command.signal[span.from]
      )
    }
  }
}

// A digest of every loop's cycles, stalls, verdict, start and points.
fn checksum(found: [Wobble]) -> Int {
  var sum = 0
  for wobble in found {
    for suspect in wobble.suspects {
      finding = suspect.finding
      facts = [
        suspect.loop_index,
        Int(finding.verdict),
        finding.start.minute,
        suspect.points(),
      ].list()
        + finding.cycles().flat_map(cycle => [Int(cycle.from), cycle.peak, cycle.trough, cycle.to])
        + finding.stalls.flat_map(stall => [Int(stall.first), stall.last])
      for fact in facts { sum = (sum * 31 + fact) % 999_983 }
    }
  }

  sum
}

const checksums: List<Int> = [
  485400, 955505, 451332, 482197, 790932, 980046, 205159, 513559, 244512, 655192, 624779, 717930,
  737198, 756727, 267869, 975096, 443048, 462634, 409379, 671872, 127644, 462983, 271570, 952400,
  693754, 970165, 781351, 385317, 190116, 372424, 830348, 545817, 637089, 455606, 527580, 344898,
  918149, 859600, 634272, 95506, 733247, 69640, 533865, 122166, 305757, 447120, 573126, 202766,
  506526, 35695, 938560, 860755,
]

test "in every week, each cycle, stall, verdict, start and point is the one on record" {
  set_time_limit(120s)
  week = each(1..=52)
  expect checksum(wobbles.find_wobbles(run_week(stories.for_week(week)))) == checksums[week - 1]
}

// The week's wobbles, once noise has been added to every recorded measurement.
fn noisy_wobbles(story: Story, deviation: Int) -> List<Wobble> {
  var rng = random.new(story.week), trends = run_week(story)
  for edit trend in trends {
    signal = waves.noisy(trend.measured.signal, deviation, edit rng)
    trend = Trend { ..trend, measured: Channel { signal } }
  }

  wobbles.find_wobbles(trends)
}

test "under noise of 0.2%, the first week's faults top their rankings, and nobody else is accused" {
  found = noisy_wobbles(stories.for_week(1), 20)
  expect found.map(wobble => {
    (plant.loop_at(wobble.source().loop_index).tag(), wobble.source().finding.verdict)
  }) == [("TC-102", :manual), ("FC-201", :sticking), ("TC-302", :tuning), ("LC-602", :tuning)]

  for wobble in found {
    expect wobble.suspects[1..].all(other => other.finding.verdict is :following | :manual)
  }
}

test "under noise of up to 0.2%, each fault of eight weeks is found, and nobody else accused" {
  set_time_limit(120s)
  story = stories.for_week(each(1..=8))
  deviation = each(10, 20)
  found = noisy_wobbles(story, deviation)

  // Twice, noise takes a loop's drift in manual past its limit, in five cycles of over 12 hours.
  drifts = found.filter(wobble => wobble.period > 12 * 3600)
  expect drifts.flat_map(wobble => wobble.suspects.map(suspect => suspect.finding.verdict))
    == if deviation == 10 and story.week is 1 | 7 { [Verdict.manual].list() } else { [] }
  expect found.size == story.faults.size + drifts.size

  for fault in story.faults {
    wobble = found.first_where(each => each.source().loop_index == fault.source.index())
      else panic("{fault.source.tag()} tops no ranking")
    expect wobble.source().finding.verdict == right_verdict(fault.cause)
    expect wobble.suspects[1..].all(other => other.finding.verdict is :following | :manual)
  }
}

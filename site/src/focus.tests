import ./waves
import ./weeks

// Loops 0 and 1 share a wobble from minute 110 to 490, and loop 2 has its own from 315 to 885.
fn two_wobbles() -> List<Wobble> {
  signals = [(100, 20), (100, 20), (300, 30)].map(((start, period)) => {
    waves.delayed(start, waves.square(period, 300, period * 20))
  })

  wobbles.find_wobbles(signals.map(signal => waves.measuring(signal)))
}

fn looking_at(from: Size, to: Size, selected: Size? = none, opened: Size? = none) -> Size? {
  wobble_in(viewport.whole(10_080).showing(from, to), two_wobbles(), selected, opened)
}

test "the wobble that fills most of the view is in focus, once the view is close enough" {
  expect looking_at(0, 4320) == 0 and looking_at(400, 900) == 1
  expect looking_at(0, 4321) is none and looking_at(900, 1000) is none
}

test "the selected loop's wobble comes first, and then the one that was opened" {
  expect looking_at(0, 900, opened: 1) == 1
  expect looking_at(0, 900, selected: 0, opened: 1) == 0
  expect looking_at(600, 900, selected: 0, opened: 0) == 1
}

test "a wobble opens two cycles before it began, and runs for six" {
  expect opening_of(two_wobbles()[1], 2, 10_080) == viewport.whole(10_080).showing(240, 480)
}

test "whether a view is close depends on its length alone, and not on where it starts" {
  three_days = 3 * 24 * 3600
  (start, seconds) = (each(0..=120), three_days + each(-60, -1, 0, 1, 60))
  expect is_close(Viewport(start, seconds, 10_080)) == (seconds <= three_days)
}

// Otherwise the button that offers a loop's cycles would lead to a view with none of them.
test "in every week, a wobble opens on counted cycles of each of its loops" {
  set_time_limit(120s)
  found = wobbles.find_wobbles(weeks.trends(each(1..=52)))
  for index, wobble in found {
    opening = opening_of(wobble, wobble.source().loop_index, 10_080)
    for suspect in wobble.suspects {
      expect opening_of(wobble, suspect.loop_index, 10_080) == opening
      expect suspect.finding.span.overlaps(opening.span())
      expect wobble_in(opening, found, suspect.loop_index, index) == index
    }
  }
}

test "so does one with very long cycles, or a loop that joins it days later" {
  (period, joins) = each((40, 9000), (700, 4900), (1400, 0))
  signals = [0, joins].map(start => waves.delayed(start, waves.square(period, 300, 10_080 - start)))
  found = wobbles.find_wobbles(signals.map(signal => waves.measuring(signal)))
  expect found.size == 1 and found[0].suspects.size == 2
  for suspect in found[0].suspects {
    opening = opening_of(found[0], suspect.loop_index, 10_080)
    first = suspect.finding.cycles()[0].span()
    expect first.overlap(opening.span()) == first
    expect wobble_in(opening, found, suspect.loop_index, 0) == 0
  }
}

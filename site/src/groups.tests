import ./mended { trusting }
import ./waves

// Each loop has a start and a period, and swings for ten cycles. Returns the loops in each group.
fn grouped(loops: [(Size, Size)]) -> List<List<Int>> {
  var sightings = List<Sighting>()
  for loop_index, (start, period) in loops {
    signal = waves.delayed(start, waves.square(period, 400, period * 11))
    for spell in spells.find_spells(trusting(waves.measuring(signal))) {
      sightings.push(Sighting { loop_index, spell })
    }
  }

  group(sightings).map(members => members.map(member => Int(member.loop_index)))
}

test "loops with the same period are grouped, earliest first" {
  expect grouped([(50, 40), (0, 40), (30, 60), (90, 42)]) == [[1, 0, 3], [2]]
  expect grouped([]).is_empty()
}

test "periods may differ by 15%, and near misses don't chain" {
  expect grouped([(0, 40), (10, 46)]) == [[0, 1]]
  expect grouped([(0, 40), (10, 47)]) == [[0], [1]]
  expect grouped([(0, 40), (10, 44), (20, 48)]) == [[0, 1], [2]]
}

test "the same period at another time is another group" {
  expect grouped([(0, 40), (520, 40)]) == [[0, 1]]
  expect grouped([(0, 40), (521, 40)]) == [[0], [1]]
}

data Wave { start: Size, period: Size } where start <= 1500 and 30 <= period <= 50
type Plant = List<Wave> where it.size <= 8

test "a spell joins the first group that's still going, and whose every spell it matches" (
  plant: Plant,
) {
  loops = plant.map(wave => (wave.start, wave.period))
  first_rises = loops.map(((start, period)) => start + period / 2)
  var expected = List<List<Int>>()
  for i in List.filled_by(loops.size, i => i).sorted_by(i => first_rises[i]) {
    period = loops[i].1
    place = expected.find_where(members => {
      members.all(j => 100 * max(period, loops[j].1) <= 115 * min(period, loops[j].1))
        and members.any(j => first_rises[i] <= first_rises[j] + 10 * loops[j].1 + 3 * period)
    })

    if place is some(at) { expected[at].push(i) } else { expected.push([i]) }
  }

  expect grouped(loops) == expected
}

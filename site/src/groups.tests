import ./waves

// Each loop has a start and a period, and swings for ten cycles. Returns the loops in each group.
fn grouped(loops: [(Size, Size)]) -> List<List<Int>> {
  var sightings = List<Sighting>()
  for loop_index, (start, period) in loops {
    signal = waves.delayed(start, waves.square(period, 400, period * 11))
    for spell in spells.find_spells(waves.measuring(signal)) {
      sightings.push(Sighting { loop_index, spell })
    }
  }

  group(sightings).map(members => members.map(member => Int(member.loop_index)))
}

test "loops with the same period are grouped, earliest first" {
  expect grouped([(50, 40), (0, 40), (30, 60), (90, 42)]) == [[1, 0, 3], [2]]
  expect grouped([]).is_empty()
}

test "periods may differ by 15%, and near misses don't chain" {
  expect grouped([(0, 40), (10, 46)]) == [[0, 1]]
  expect grouped([(0, 40), (10, 47)]) == [[0], [1]]
  expect grouped([(0, 40), (10, 44), (20, 48)]) == [[0, 1], [2]]
}

test "the same period at another time is another group" {
  expect grouped([(0, 40), (520, 40)]) == [[0, 1]]
  expect grouped([(0, 40), (521, 40)]) == [[0], [1]]
}

import ./pairs { Pairs }
import ./waves

fn bounds(signal: [Reading]) -> Pairs { pairs.of_cycles(waves.cycles_of(signal)) }

test "a cycle runs from halfway up one rise to halfway up the next" {
  expect bounds(waves.square(20, 200, 60)) == [(10, 30), (30, 50)]
  expect bounds(waves.sine(40, 200, 110)) == [(10, 50), (50, 90)]
}

test "a cycle that the record cuts short isn't counted" {
  expect bounds(waves.square(20, 200, 50)) == [(10, 30)]
  expect bounds(waves.square(20, 200, 51)) == [(10, 30), (30, 50)]
}

test "noise, a step and an empty record have no cycles" {
  expect bounds(waves.square(20, 58, 200)).is_empty()
  expect bounds(waves.square(20, 60, 200)).size == 9
  expect bounds(waves.square(200, 900, 200)).is_empty()
  expect bounds([]).is_empty()
}

test "a drift doesn't hide a wave" {
  wave = waves.sine(40, 300, 400)
  drifting: List<Reading> = List.filled_by(400, t => wave[t] + 2 * t)
  expect waves.cycles_of(drifting).map(cycle => Int(cycle.minutes())) == List.filled(9, 40)
}

import random
import ./mended { trusting }
import ./pairs { Pairs }
import ./trend { Reading, Trend }
import ./waves

fn spells_of(signal: [Reading]) -> List<Spell> { find_spells(trusting(waves.measuring(signal))) }

// A square wave with one cycle of each length, and a last rise to finish it.
fn wave_of(lengths: [Size]) -> List<Reading> {
  var signal: List<Reading> = [4900]
  for length in lengths {
    signal.grow_by(length / 2, 5100)
    signal.grow_by(length - length / 2, 4900)
  }

  signal.push(5100)
  signal
}

fn counts(signal: [Reading]) -> List<Int> { spells_of(signal).map(spell => spell.cycles.size) }

test "five cycles make a spell, and four don't" {
  expect counts(wave_of([30, 30, 30, 30])).is_empty()
  [spell] = spells_of(wave_of([30, 30, 30, 30, 31])) else panic("there should be one spell")
  expect spell.span() == Span { from: 1, to: 152 }
  expect spell.period() == 30 * 60 + 12
}

test "a cycle may be a third longer than another, and no more" {
  expect counts(wave_of([30, 40, 30, 40, 30])) == [5]
  expect counts(wave_of([30, 40, 30, 41, 30])).is_empty()
}

test "a period that creeps up isn't regular, though each cycle is like the last" {
  expect counts(wave_of([20, 22, 24, 26, 28, 31, 34, 37])).is_empty()
}

test "an odd cycle is left out, and the spells on each side of it are kept" {
  expect counts(wave_of([9, 30, 30, 30, 30, 30, 70, 30, 30, 30, 30, 30, 30])) == [5, 6]
}

test "a short first cycle doesn't cost a spell its later ones" {
  [spell] = spells_of(wave_of([30, 40, 40, 40, 40, 41, 40])) else panic("there should be one spell")
  expect spell.span() == Span { from: 31, to: 272 }
}

test "five regular cycles are counted even if longer and longer ones follow them" {
  creeping: List<Size> = [30, 31, 32, 33, 34, 41, 41, 42, 42, 43, 43, 45, 45, 46, 46]
  expect spells_of(wave_of(creeping)).map(spell => spell.cycles.map(cycle => cycle.minutes()))
    == [[31, 32, 33, 34, 41, 41], [42, 42, 43, 43, 45, 45, 46, 46]]
}

test "a sine wave under noise is found, with its period" {
  period = each(16, 45, 130)
  var rng = random.new(1)
  noisy: List<Reading> = waves.sine(period, 200, period * 11).map(y => y + rng.between(-12, 12))
  [spell] = spells_of(noisy) else panic("there should be one spell")
  expect spell.cycles.size == 10
  expect (spell.period() - period * 60).abs() <= 30
}

test "with a noise of 0.2%, a rise needs 1.6%" {
  (high, expected) = each((5140, [9].list()), (5139, List<Int>()))
  steps: List<Reading> = List.filled_by(400, t => if t % 40 < 20 { 5000 } else { high })
  expect counts(waves.jittery(steps, 10)) == expected
}

test "noise alone makes no spell" {
  var rng = random.new(1)
  expect counts(waves.jittery(waves.flat(400), 40)).is_empty()
  expect counts(waves.noisy(waves.flat(10_080), 30, edit rng)).is_empty()
}

test "a large, fast wave isn't taken for noise" { expect counts(waves.sine(6, 500, 400)) == [66] }

test "a wave counts if it swings by 0.6% and 8 times the noise" (roughness: waves.Roughness) {
  least = max(60, 8 * min(roughness, 50))
  (swing, expected) = each((least, 1), (least - 1, 0))
  steps: List<Reading> = List.filled_by(200, t => 5000 - swing / 2 + t % 20 / 10 * swing)
  expect counts(waves.with_noise_of(roughness, steps)).size == expected
}

test "normal noise of up to 0.6% makes no spell in a week, and hides no cycle of a 5% wave" {
  deviation = each(5, 10, 20, 30, 40, 50, 60)
  var rng = random.new(each(1..=4))
  expect counts(waves.noisy(waves.flat(10_080), deviation, edit rng)).is_empty()
  expect counts(waves.noisy(waves.square(60, 500, 1260), deviation, edit rng)) == [20]
}

fn bounds(trend: Trend) -> Pairs { pairs.of_spells(find_spells(trusting(trend))) }

test "a gap ends a spell, and a cycle needs a reading on each side of both of its rises" {
  // It rises at minutes 10, 30 and so on, up to 290.
  wave = waves.measuring(waves.square(20, 200, 300))
  expect bounds(waves.with_gap(wave, 148, 149)) == [(10, 130), (150, 290)]
  expect bounds(waves.with_gap(wave, each(149, 150), 151)) == [(10, 130), (170, 290)]
  expect bounds(waves.with_gap(wave, 151, 152)) == [(10, 150), (170, 290)]
  expect bounds(waves.with_gap(wave, 110, 190)).is_empty()
}

test "a clean stretch has the noise of the whole loop" {
  signal = waves.jittery(waves.flat(500), 10) + waves.square(20, each(100, 158), 200)
  expect bounds(waves.with_gap(waves.measuring(signal), 499, 500)).is_empty()
  expect bounds(waves.with_gap(waves.measuring(signal), 0, 500)) == [(510, 690)]
}

import ./waves

fn wave_of(signal: [Reading]) -> Wave { average(signal, waves.cycles_of(signal)) }

test "each plain wave gets its own name, and its swing" {
  period = each(20, 48, 120)
  square = wave_of(waves.square(period, 400, 900))
  sine = wave_of(waves.sine(period, 400, 900))
  triangle = wave_of(waves.triangle(period, 400, 900))
  expect (square.shape, sine.shape, triangle.shape) == (:square, :smooth, :triangular)
  expect square.swing == 400 and 395 <= sine.swing <= 400 and 390 <= triangle.swing <= 400
}

test "cycles of different lengths are stretched to match" {
  signal = waves.square(20, 400, 60) + waves.square(24, 400, 72)
  wave = average(signal, [waves.cycles_of(signal)[0], waves.cycles_of(signal)[3]])
  expect wave.heights == List.filled(24, 200) + List.filled(24, -200)
}

test "a command that never moves has no swing" {
  wave = average(waves.flat(100), waves.cycles_of(waves.square(20, 400, 100)))
  expect wave.swing == 0 and wave.heights.all(height => height == 0)
}

fn gauge_of(text: Str) -> Gauge { parse(text) else panic("{text} isn't a range") }

fn parts(text: Str) -> (F64, F64, Text)? { parse(text).map(it => (it.low, it.width, it.unit)) }

test "a range has a low end, a high end and any unit" {
  expect parts("-20 to 60 °C") == (-20.0, 80.0, "°C")
  expect parts("-1.5  to  -.5") == (-1.5, 1.0, "")
  expect parts("0 to 100%") == (0.0, 100.0, "%")
  expect parts("0 to 1.2E+3 1/min to date") == (0.0, 1200.0, "1/min to date")
}

test "anything else isn't one" {
  text = each(
    "",
    "60",
    "0 to",
    "to 5",
    "0 - 60",
    "60 to 60 °C",
    "60 to -20",
    "0 °C to 60 °C",
    "0 to 1,000 kg",
    "0 to inf",
    "-1e308 to 1e308",
  )
  expect parse(text) is none
}

test "a reading is rounded to the nearest 0.01% of its range, halves up" {
  thermometer = gauge_of("-20 to 60 °C")
  expect ["-20", "21.5", "+2.15e1", "20.004", "20.0039999999999999999", "-19.996", "60.000"].map(
    text => thermometer.read(text)
  ) == [0, 5188, 5188, 5001, 5000, 1, 10_000]
}

test "one that's out of range by any amount, or isn't a number, is no reading" {
  text = each(
    "",
    "Bad",
    "NaN",
    "inf",
    "21,5",
    "21.5 °C",
    "1e999",
    "-20.001",
    "60.00000000000000000001",
    "-20.00000000000000000001",
  )
  expect gauge_of("-20 to 60 °C").read(text) is none
}

test "a narrow range that's far from zero is read exactly too" {
  narrow = gauge_of("1000000000000 to 1000000000001")
  expect narrow.read("1000000000000.00005") == 1 and narrow.read("1000000000000.000049") == 0
  expect narrow.read("1000000000001.000001") is none
}

type Hundredths = Int where -1_000_000 <= it <= 1_000_000
type Width = Int where 1 <= it <= 1_000_000
type Halves = Int where -2 <= it <= 20_002
type Fine = Decimal(9)

// Each number is on, or a billionth away from, a reading or the point halfway between two.
test "it agrees with whole numbers at every boundary" (low: Hundredths, width: Width, at: Halves) {
  (from, to) = (low * 10_000_000, (low + width) * 10_000_000)
  number = from + at * width * 500 + each(-1, 0, 1)
  expected = if from <= number <= to {
    some((20_000 * (number - from) / (to - from) + 1) / 2)
  } else {
    none
  }

  read = gauge_of("{Fine.units(from)} to {Fine.units(to)}").read("{Fine.units(number)}")
  expect read.map(reading => Int(reading)) == expected
}

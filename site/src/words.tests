import ./subjects { made_up }

expect duration(59) == "59 min" and duration(120) == "2 h" and duration(125) == "2 h 5 min"
expect delay(0) == "first" and delay(75) == "+1 h 15 min"
expect period(2429) == "40 min" and period(2430) == "41 min"
expect percent(518) == "5.2%" and percent(-4) == "0.0%"
expect quantity(made_up(:bed).gauge, 5025) == "201.0 °C"
expect quantity(made_up(:fuel).gauge, 5025) == "6.03 t/h"
expect letter(0) == "A" and letter(25) == "Z" and letter(26) == "27"

test "a value is in its own unit, finely enough to show 0.1% of its range" {
  (range, reading, expected) = each(
    ("-20 to 60 °C", 5188, "21.50 °C"),
    ("-20 to 60 °C", 0, "-20.00 °C"),
    ("-100 to 100 Pa", 4999, "0.0 Pa"),
    ("0 to 10", 10, "0.01"),
    ("0 to 9.9", 10, "0.010"),
    ("7 to 7.002 pH", 10, "7.000002 pH"),
  )
  expect quantity(gauge.parse(range) else panic("that's a range"), reading) == expected
}

test "the narrowest and the widest ranges can be printed" {
  range = gauge.parse(each("0 to 1e-90", "0 to 1e300")) else panic("that's a range")
  expect quantity(range, 5000) != quantity(range, 5010)
}

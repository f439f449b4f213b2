// Writes durations and readings the way that an engineer would say them.
import ./gauge { Gauge }
import ./trend { full_scale }

pub fn duration(minutes: Int) -> Text {
  if minutes < 60 { return "{minutes} min" }
  if minutes % 60 == 0 { "{minutes / 60} h" } else { "{minutes / 60} h {minutes % 60} min" }
}

// How long after the first loop another one began.
pub fn delay(minutes: Int) -> Text {
  if minutes == 0 { "first" } else { "+{duration(minutes)}" }
}

pub const untimed = "Can't tell who began first"

pub fn period(seconds: Int) -> Text { "{(seconds + 30) / 60} min" }

pub fn percent(hundredths: Int) -> Text { "{fixed(F64(hundredths) / 100.0, 1)}%" }

// A reading in its instrument's own unit, finely enough to show 0.1% of the range.
pub fn quantity(range: Gauge, reading: Int) -> Text {
  var places = 1, steps = range.width * 10.0
  while steps < 1000.0 { (places, steps) = (places + 1, steps * 10.0) }
  amount = fixed(range.low + F64(reading) * range.width / F64(full_scale), places)
  if range.unit.is_empty() { amount } else { "{amount} {range.unit}" }
}

// It never writes "-0.0".
fn fixed(amount: F64, places: Int) -> Text {
  text = amount.to_fixed(places)
  if text.to_float() == 0.0 { text.replace("-", "") } else { text }
}

// Wobbles are lettered in the order in which they began.
pub fn letter(index: Size) -> Text {
  if index < 26 { "{Char(u8(65 + index))}" } else { "{index + 1}" }
}

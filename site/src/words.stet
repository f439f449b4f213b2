// Writes times and readings the way that an engineer would say them.
import ./plant { Loop }
import ./trend { Span, full_scale }

const day_minutes = 24 * 60
pub const days: List<Text> = ["Mon", "Tue", "Wed", "Thu", "Fri", "Sat", "Sun"]

pub fn day(minute: Int) -> Text { days[minute / day_minutes] }

pub fn clock(minute: Int) -> Text {
  "{(minute % day_minutes / 60).zero_pad(2)}:{(minute % 60).zero_pad(2)}"
}

pub fn moment(minute: Int) -> Text { "{day(minute)} {clock(minute)}" }

// An axis names the day at midnight, and the time anywhere else.
pub fn tick(minute: Int) -> Text {
  if minute % day_minutes == 0 { day(minute) } else { clock(minute) }
}

// A span's first and last minutes.
pub fn stretch(span: Span) -> Text {
  last = max(span.to - 1, span.from)
  ending = if day(last) == day(span.from) { clock(last) } else { moment(last) }
  "{moment(span.from)} – {ending}"
}

pub fn duration(minutes: Int) -> Text {
  if minutes < 60 { return "{minutes} min" }
  if minutes % 60 == 0 { "{minutes / 60} h" } else { "{minutes / 60} h {minutes % 60} min" }
}

// How long after the first loop another one began.
pub fn delay(minutes: Int) -> Text {
  if minutes == 0 { "first" } else { "+{duration(minutes)}" }
}

pub const untimed = "Can't tell who began first"

pub fn period(seconds: Int) -> Text { "{(seconds + 30) / 60} min" }

pub fn percent(hundredths: Int) -> Text { "{(F64(hundredths) / 100.0).to_fixed(1)}%" }

// A reading in its instrument's own unit.
pub fn quantity(subject: Loop, reading: Int) -> Text {
  amount = F64(reading) * subject.range / F64(full_scale)
  "{amount.to_fixed(if subject.range < 100.0 { 2 } else { 1 })} {subject.kind.unit}"
}

// Wobbles are lettered in the order in which they began.
pub fn letter(index: Size) -> Text {
  if index < 26 { "{Char(u8(65 + index))}" } else { "{index + 1}" }
}

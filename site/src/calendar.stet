// Names the minutes of the trends: by weekday in a made-up week, and by date in a file.
import time
import ./trend { Length, Span }

const day_minutes = 24 * 60
const weekdays: List<Text> = ["Mon", "Tue", "Wed", "Thu", "Fri", "Sat", "Sun"]

pub type Calendar = from_monday | from(Moment)

// How far into their first day the trends begin.
pub fn Calendar.past_midnight(self) -> Int {
  :from(start) = self else return 0
  time.time_of_day(start).ms_since_midnight() / 60_000
}

pub fn Calendar.is_midnight(self, minute: Int) -> Bool { @of_day(minute) == 0 }

fn Calendar.of_day(self, minute: Int) -> Int { (@past_midnight() + minute) % day_minutes }

pub fn Calendar.day(self, minute: Int) -> Text {
  :from(start) = self else return weekdays[minute / day_minutes]
  date = time.date(start + 1m * minute)
  "{date.day} {time.month_names[date.month - 1].first_bytes(3)}"
}

fn Calendar.clock(self, minute: Int) -> Text {
  "{(@of_day(minute) / 60).zero_pad(2)}:{(@of_day(minute) % 60).zero_pad(2)}"
}

pub fn Calendar.moment(self, minute: Int) -> Text { "{@day(minute)} {@clock(minute)}" }

// An axis names the day at midnight, and the time anywhere else.
pub fn Calendar.tick(self, minute: Int) -> Text {
  if @is_midnight(minute) { @day(minute) } else { @clock(minute) }
}

// A span's first and last minutes.
pub fn Calendar.describe(self, span: Span) -> Text {
  last = max(span.to - 1, span.from)
  ending = if @day(last) == @day(span.from) { @clock(last) } else { @moment(last) }
  "{@moment(span.from)} – {ending}"
}

// The trends' minutes, cut at each midnight.
pub fn Calendar.days(self, all_minutes: Length) -> List<Span> {
  List.filled_by((@past_midnight() + all_minutes).ceil_div(day_minutes), i => {
    midnight = i * day_minutes - @past_midnight()
    Span { from: max(midnight, 0), to: min(midnight + day_minutes, all_minutes) }
  })
}

// The stretch of the week that's on the screen. It's kept in seconds, so that a slow drag at the
// closest zoom still moves it.
import ./story { week_minutes }
import ./trend { Span }

const week_seconds = week_minutes * 60
const least_seconds = 60 * 60

pub type Viewport { pub readonly start: Int, pub readonly seconds: Int }
  // However it's dragged or zoomed, it shows an hour or more, and nothing outside the week.
  claim @seconds >= 3600 and 0 <= @start and @start + @seconds <= 7 * 24 * 3600

// The nearest viewport to the one that's asked for.
pub fn Viewport.new(start: Int, seconds: Int) -> Viewport {
  claim if seconds >= least_seconds and 0 <= start and start + seconds <= week_seconds {
    result.start == start and result.seconds == seconds
  }

  length = seconds.clamp(least_seconds, week_seconds)
  Viewport { start: start.clamp(0, week_seconds - length), seconds: length }
}

pub fn whole_week() -> Viewport { Viewport(0, week_seconds) }

pub fn showing(from_minute: Int, to_minute: Int) -> Viewport {
  Viewport(from_minute * 60, (to_minute - from_minute) * 60)
}

pub fn Viewport.can_zoom_in(self) -> Bool { @seconds > least_seconds }

pub fn Viewport.can_zoom_out(self) -> Bool { @seconds < week_seconds }

// Every minute that's at least partly in view.
pub fn Viewport.span(self) -> Span {
  claim result.from < result.to <= week_minutes

  Span { from: @start / 60, to: (@start + @seconds).ceil_div(60) }
}

// Positions across the screen run from 0 at the left to 1 at the right.
pub fn Viewport.position_of(self, minute: Int) -> F64 { F64(minute * 60 - @start) / F64(@seconds) }

pub fn Viewport.minute_at(self, position: F64) -> Size {
  minute = (F64(@start) + position * F64(@seconds)) / 60.0
  minute.round().to_int_clamped(@span().from, @span().to - 1)
}

// Magnifies by `scale`, and brings the moment that was at position `from` to position `to`.
pub fn Viewport.moved(self, from: F64, to: F64, scale: F64) -> Viewport {
  seconds = (F64(@seconds) / scale).round().to_int_clamped(least_seconds, week_seconds)
  start = F64(@start) + from * F64(@seconds) - to * F64(seconds)
  Viewport(start.round().to_int_clamped(0, week_seconds), seconds)
}

// Round times for the axis: at most `most` of them, and never further apart than a day.
pub fn Viewport.ticks(self, most: Int) -> List<Int> {
  steps = [10, 15, 30, 60, 120, 180, 360, 720]
  step = steps.first_where(each => each * 60 * most >= @seconds) else (24 * 60)
  var ticks = List<Int>(), minute = @start.ceil_div(step * 60) * step
  while minute * 60 < @start + @seconds {
    ticks.push(minute)
    minute += step
  }

  ticks
}

// The part of the trends that's on the screen. It's kept in seconds, so that a slow drag at the
// closest zoom still moves it.
import ./trend { Length, Span }

const least_seconds = 60 * 60

pub type Viewport {
  pub readonly start: Int,
  pub readonly seconds: Int,
  pub readonly all_minutes: Length,  // How long the trends are.
}
  // However it's dragged or zoomed, it shows an hour or more, and nothing outside the trends.
  claim @seconds >= 3600 and 0 <= @start and @start + @seconds <= 60 * @all_minutes

// The nearest viewport to the one that's asked for.
pub fn Viewport.new(start: Int, seconds: Int, all_minutes: Length) -> Viewport {
  claim result.all_minutes == all_minutes
  claim if seconds >= least_seconds and 0 <= start and start + seconds <= 60 * all_minutes {
    result.start == start and result.seconds == seconds
  }

  length = seconds.clamp(least_seconds, 60 * all_minutes)
  Viewport { start: start.clamp(0, 60 * all_minutes - length), seconds: length, all_minutes }
}

pub fn whole(minutes: Length) -> Viewport { Viewport(0, 60 * minutes, minutes) }

pub fn Viewport.showing(self, from_minute: Int, to_minute: Int) -> Viewport {
  Viewport(from_minute * 60, (to_minute - from_minute) * 60, @all_minutes)
}

pub fn Viewport.can_zoom_in(self) -> Bool { @seconds > least_seconds }

pub fn Viewport.can_zoom_out(self) -> Bool { @seconds < 60 * @all_minutes }

// Every minute that's at least partly in view.
pub fn Viewport.span(self) -> Span {
  claim result.from < result.to <= @all_minutes

  Span { from: @start / 60, to: (@start + @seconds).ceil_div(60) }
}

// Positions across the screen run from 0 at the left to 1 at the right.
pub fn Viewport.position_of(self, minute: Int) -> F64 { F64(minute * 60 - @start) / F64(@seconds) }

pub fn Viewport.minute_at(self, position: F64) -> Size {
  minute = (F64(@start) + position * F64(@seconds)) / 60.0
  minute.round().to_int_clamped(@span().from, @span().to - 1)
}

// Magnifies by `scale`, and brings the moment that was at position `from` to position `to`.
pub fn Viewport.moved(self, from: F64, to: F64, scale: F64) -> Viewport {
  seconds = (F64(@seconds) / scale).round().to_int_clamped(least_seconds, 60 * @all_minutes)
  start = F64(@start) + from * F64(@seconds) - to * F64(seconds)
  Viewport(start.round().to_int_clamped(0, 60 * @all_minutes), seconds, @all_minutes)
}

// Round times for the axis: at most `most` of them, and never further apart than a day. The trends
// begin `past_midnight` minutes into their first day.
pub fn Viewport.ticks(self, most: Int, past_midnight: Int) -> List<Int> {
  steps = [10, 15, 30, 60, 120, 180, 360, 720]
  step = steps.first_where(each => each * 60 * most >= @seconds) else (24 * 60)
  var ticks = List<Int>()
  var minute = (@start + 60 * past_midnight).ceil_div(step * 60) * step - past_midnight
  while minute * 60 < @start + @seconds {
    ticks.push(minute)
    minute += step
  }

  ticks
}

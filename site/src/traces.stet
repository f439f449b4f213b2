// Turns readings into SVG paths. A path's points are real minutes and readings, and its viewBox
// does the scaling.
import ./trend { Reading, Span, Trend, full_scale }

// The readings that a drawing has room for, from its bottom to its top.
pub data Scale { low: Int, high: Int }

// A quiet signal isn't magnified past this, or its noise would look like a wobble.
const least_height = 240

// Fits the readings, and leaves a margin of a tenth at each end.
pub fn fitting(readings: [Reading]) -> Scale {
  low = Int(readings.min() else panic("a chart has readings"))
  high = Int(readings.max() else panic("a chart has readings"))
  margin = max((high - low) / 10, (least_height - (high - low)) / 2)
  Scale { low: low - margin, high: high + margin }
}

// Fits what one of a trend's signals read in `span`. If that's all a gap, it's the whole range.
pub fn fitting_read(signal: [Reading], trend: Trend, span: Span) -> Scale {
  ends = trend.stretches(span).flat_map(stretch => {
    readings = signal[stretch.from..stretch.to]
    [readings.min(), readings.max()].map(end => end else panic("a stretch has readings"))
  })

  if ends.is_empty() { Scale { low: 0, high: full_scale } } else { fitting(ends) }
}

pub fn Scale.joined(self, other: Scale) -> Scale {
  Scale { low: min(@low, other.low), high: max(@high, other.high) }
}

pub fn Scale.height(self) -> Int { @high - @low }

// How far up the scale a reading is, from 0 to 1.
pub fn Scale.position_of(self, reading: Int) -> F64 { F64(reading - @low) / F64(@height()) }

// A line through the readings in `span`, and the one after so that it reaches the edge. Of every
// `stride` minutes it keeps the lowest and the highest, so thinning never shrinks a swing.
pub fn line(signal: [Reading], span: Span, stride: Size) -> Text {
  require stride > 0

  end = min(span.to + 1, signal.size)
  var path = "", from = span.from
  while from < end {
    // The groups are counted from minute 0, or the line would shimmer as it was dragged.
    to = min((from / stride + 1) * stride, end)
    (earlier, later) = extremes(signal, from, to)
    path.add("{if path.is_empty() { "M" } else { "L" }}{earlier} {signal[earlier]}")
    if later != earlier { path.add("L{later} {signal[later]}") }
    from = to
  }

  path
}

// The same for one of a trend's signals, broken at each gap. A lone reading is a dash.
pub fn broken_line(signal: [Reading], trend: Trend, span: Span, stride: Size) -> Text {
  var path = ""
  for stretch in trend.stretches(Span { ..span, to: min(span.to + 1, signal.size) }) {
    path.add(line(signal[..stretch.to], stretch, stride))
    if stretch.minutes() == 1 { path.add("h1") }
  }

  path
}

// Joins the spans that are too close to tell apart in `view`, since a file can have thousands.
pub fn blurred(spans: [Span], view: Span) -> List<Span> {
  var joined = List<Span>()
  for span in spans {
    if edit joined.last() is some(last) and 0 <= (span.from - last.to) * 1000 < view.minutes() {
      last = last.joined(span)
    } else {
      joined.push(span)
    }
  }

  joined
}

// The minutes of the lowest and the highest readings, in order of time.
fn extremes(signal: [Reading], from: Size, to: Size) -> (Size, Size) {
  var lowest = from, highest = from
  for minute in from + 1..to {
    if signal[minute] < signal[lowest] { lowest = minute }
    if signal[minute] > signal[highest] { highest = minute }
  }

  (min(lowest, highest), max(lowest, highest))
}

// A stride that gives a line no more than about twice `columns` points.
pub fn stride_for(span: Span, columns: Size) -> Size { max(span.minutes().ceil_div(columns), 1) }

// A line through each minute's command and measurement, broken at each gap. A lone reading is a
// dot.
pub fn orbit(trend: Trend, span: Span) -> Text {
  var path = ""
  for stretch in trend.stretches(span) {
    corners = List.filled_by(stretch.minutes(), i => {
      "{trend.command.signal[stretch.from + i]} {trend.measured.signal[stretch.from + i]}"
    })

    path.add("M{corners.join("L")}{if corners.size == 1 { "h0" } else { "" }}")
  }

  path
}

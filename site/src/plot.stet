// The pieces that every chart against time is made of.
import ./desk
import ./study
import ./traces { Scale }
import ./trend { Reading, Span, Trend }

// Its children are drawn in minutes and readings, and it stretches them to fill its parent.
pub view Plot(scale: Scale, children: view()) {
  live (left, width) = (F64(desk.window.start) / 60.0, F64(desk.window.seconds) / 60.0)

  <svg
    class="plot"
    viewBox="{@left} {-scale.high} {@width} {scale.height()}"
    preserveAspectRatio="none"
    aria-hidden="true"
  >
    <g transform="scale(1 -1)">children()</g>
  </svg>
}

// A path for one of a trend's signals, in the part of `span` that's in view.
pub fn line_in_view(signal: [Reading], trend: Trend, span: Span, columns: Size) -> Text {
  visible = span.overlap(desk.span) else return ""
  traces.broken_line(signal, trend, visible, traces.stride_for(desk.span, columns))
}

pub fn scale_in_view(signal: [Reading], trend: Trend) -> Scale {
  traces.fitting_read(signal, trend, desk.span)
}

// How far across the view a minute is, in percent.
pub fn across(minute: Int) -> F64 { (desk.window.position_of(minute) * 100.0).round_to(3) }

// Shades the times when a loop has no reading. It goes in a Plot.
pub view Gaps(trend: Trend, scale: Scale) {
  live boxes = traces.blurred(trend.gaps(desk.span), desk.span)
    .map(gap => { "M{gap.from} {scale.low}H{gap.to}V{scale.high}H{gap.from}z" })

  if not @boxes.is_empty() { <path class="gap" d={@boxes.join("")}/> }
}

// Hatches the times when a loop was in manual.
pub view ManualTimes(trend: Trend) {
  live in_view = trend.manual.filter_map(manual => manual.overlap(desk.span))

  for i, visible in traces.blurred(@in_view, desk.span) key i {
    <div
      class="manual-time"
      style.left="{across(visible.from)}%"
      style.right="{100.0 - across(visible.to)}%"
    >
      <span>"manual"</span>
    </div>
  }
}

pub view Axis() {
  <div class="axis" aria-hidden="true">
    for minute in desk.window.ticks(8, study.calendar.past_midnight()) {
      <span class.midnight={study.calendar.is_midnight(minute)} style.left="{across(minute)}%">
        {study.calendar.tick(minute)}
      </span>
    }
    if desk.cursor is some(minute) {
      <b style.left="clamp(40px, {across(minute)}%, 100% - 40px)">
        {study.calendar.moment(minute)}
      </b>
    }
  </div>
}

pub view CursorLine() {
  if desk.cursor is some(minute) {
    <div class="cursor-line" style.left="{across(minute)}%"></div>
  }
}

// The pieces that every chart against time is made of.
import ./desk
import ./study
import ./traces { Scale }
import ./trend { Reading, Span, Trend }

// Its children are drawn in minutes and readings, and it stretches them to fill its parent.
pub view Plot(scale: Scale, children: view()) {
  live (left, width) = (F64(desk.window.start) / 60.0, F64(desk.window.seconds) / 60.0)

  <svg
    class="plot"
    viewBox="{@left} {-scale.high} {@width} {scale.height()}"
    preserveAspectRatio="none"
    aria-hidden="true"
  >
    <g transform="scale(1 -1)">children()</g>
  </svg>
}

// A path for the part of `span` that's in view.
pub fn line_in_view(signal: [Reading], span: Span, columns: Size) -> Text {
  visible = span.overlap(desk.span) else return ""
  traces.line(signal, visible, traces.stride_for(desk.span, columns))
}

pub fn scale_in_view(signal: [Reading]) -> Scale {
  traces.fitting(signal[desk.span.from..desk.span.to])
}

// How far across the view a minute is, in percent.
pub fn across(minute: Int) -> F64 { (desk.window.position_of(minute) * 100.0).round_to(3) }

// Hatches the times when a loop was in manual.
pub view ManualTimes(trend: Trend) {
  for i, manual in trend.manual key i {
    visible = manual.overlap(desk.span) else continue
    <div
      class="manual-time"
      style.left="{across(visible.from)}%"
      style.right="{100.0 - across(visible.to)}%"
    >
      <span>"manual"</span>
    </div>
  }
}

pub view Axis() {
  <div class="axis" aria-hidden="true">
    for minute in desk.window.ticks(8, study.calendar.past_midnight()) {
      <span class.midnight={study.calendar.is_midnight(minute)} style.left="{across(minute)}%">
        {study.calendar.tick(minute)}
      </span>
    }
    if desk.cursor is some(minute) {
      <b style.left="clamp(34px, {across(minute)}%, 100% - 34px)">
        {study.calendar.moment(minute)}
      </b>
    }
  </div>
}

pub view CursorLine() {
  if desk.cursor is some(minute) {
    <div class="cursor-line" style.left="{across(minute)}%"></div>
  }
}

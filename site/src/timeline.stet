// The controls that move through the trends.
import extra/zoomable/buttons
import widgets/range_slider { Range }
import ./desk
import ./tints
import ./trend { Span }
import ./viewport { Viewport }
import ./study

pub view Toolbar() {
  <header class="toolbar">
    <h2 class="in-view">{study.calendar.describe(desk.span)}</h2>
    <div class="zoom">
      <buttons.Buttons
        can_zoom_in={desk.window.can_zoom_in()}
        can_zoom_out={desk.window.can_zoom_out()}
        on.zoom={desk.zoom(value)}
      />
    </div>
  </header>
}

// The whole time in miniature, with a thumb at each end of the part that's in view. It doesn't
// share the charts' axis, so it names its own days.
pub view Overview() {
  var ends = in_hours(desk.span)

  task follow_window {
    restart on desk.span, study.minutes
    @ends = in_hours(desk.span)
  }

  <div class="lane whole-week">
    <p class="caption">"Whole {study.whole}"</p>
    <div class="days" aria-hidden="true">
      for day in study.calendar.days(study.minutes) key day.from {
        <div style.width="{percent_of_all(day.minutes())}%">
          <span>{study.calendar.day(day.from)}</span>
        </div>
      }
    </div>
    <div class="overview">
      <div class="miniature" aria-hidden="true">
        <Bar class="window" span={desk.span}/>
        for i, wobble in study.found key i {
          <Bar class="wobble {tints.of(i)}" class.lower={i % 2 == 1} span={wobble.span}/>
        }
      </div>
      <range_slider.Slider
        class="ends"
        aria-label="Hours in view"
        low_label="First hour in view"
        high_label="Last hour in view"
        max={hours()}
        value={edit @ends}
        on.keydown={if event.key.starts_with("Arrow") { event.stop_propagation() }}
        on.input={
          desk.show(window_of(@ends))
          @ends = in_hours(desk.span)
        }
      />
    </div>
  </div>
}

view Bar(span: Span, ...div) {
  <div
    style.left="{percent_of_all(span.from)}%"
    style.width="{percent_of_all(span.minutes())}%"
    ...
  ></div>
}

fn percent_of_all(minutes: Int) -> F64 { (F64(minutes) * 100.0 / F64(study.minutes)).round_to(2) }

// The slider divides the trends evenly, so its hours are a little short if they aren't whole.
fn hours() -> Int { study.minutes.ceil_div(60) }

fn in_hours(span: Span) -> Range {
  Range {
    low: span.from * hours() / study.minutes,
    high: (span.to * hours()).ceil_div(study.minutes),
  }
}

fn window_of(ends: Range) -> Viewport {
  desk.window.showing(
    (ends.low * study.minutes).ceil_div(hours()),
    ends.high * study.minutes / hours(),
  )
}

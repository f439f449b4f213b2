// The controls that move through the week.
import extra/zoomable/buttons
import widgets/range_slider { Range }
import ./desk
import ./story { week_minutes }
import ./trend { Span }
import ./viewport
import ./study
import ./words

pub view Toolbar() {
  <header class="toolbar">
    <h2 class="in-view">{words.stretch(desk.span)}</h2>
    <div class="zoom">
      <buttons.Buttons
        can_zoom_in={desk.window.can_zoom_in()}
        can_zoom_out={desk.window.can_zoom_out()}
        on.zoom={desk.zoom(value)}
      />
    </div>
  </header>
}

// The whole week in miniature, with a thumb at each end of the part that's in view. It doesn't
// share the charts' axis, so it names its own days.
pub view Overview() {
  var ends = in_hours(desk.span)

  task follow_window {
    restart on desk.span
    @ends = in_hours(desk.span)
  }

  <div class="lane whole-week">
    <p class="caption">"Whole week"</p>
    <div class="days" aria-hidden="true">
      for name in words.days { <span>{name}</span> }
    </div>
    <div class="overview">
      <div class="miniature" aria-hidden="true">
        <Bar class="window" span={desk.span}/>
        for i, wobble in study.found key i {
          <Bar class="wobble tint-{i % 6}" class.lower={i % 2 == 1} span={wobble.span}/>
        }
      </div>
      <range_slider.Slider
        class="ends"
        aria-label="Hours in view"
        low_label="First hour in view"
        high_label="Last hour in view"
        max={week_minutes / 60}
        value={edit @ends}
        on.keydown={if event.key.starts_with("Arrow") { event.stop_propagation() }}
        on.input={
          desk.show(viewport.showing(@ends.low * 60, @ends.high * 60))
          @ends = in_hours(desk.span)
        }
      />
    </div>
  </div>
}

view Bar(span: Span, ...div) {
  <div
    style.left="{percent_of_week(span.from)}%"
    style.width="{percent_of_week(span.minutes())}%"
    ...
  ></div>
}

fn percent_of_week(minutes: Int) -> F64 { (F64(minutes) * 100.0 / F64(week_minutes)).round_to(2) }

fn in_hours(span: Span) -> Range { Range { low: span.from / 60, high: span.to.ceil_div(60) } }

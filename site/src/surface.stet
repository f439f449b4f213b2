// The part of a lane that a chart is drawn on. Any of them can be dragged, pinched or pointed at.
import extra/gestures { Motion }
import ./desk

// They share one set of pointers, since the two fingers of a pinch may land on different lanes.
var pointers = gestures.Pointers.new()
var taps = gestures.Taps.new()

// How far across the charts the last tap was, while it may be the first of two.
var first_tap: F64? = none

const double_tap_zoom = 4.0

// These changes can remove the lane that's being dragged, which then never hears it let go.
task drop_pointers {
  restart on desk.opened, desk.selected
  @pointers = gestures.Pointers.new()
}

// The cursor follows a mouse until that leaves. A finger can't hover, so a tap's cursor stays put.
pub view Surface(children: view(), on.tap) {
  <div
    class="surface"
    on.pointerdown={if event.button == 0 { @pointers.press(leveled(event)) }}
    on.pointermove={
      if @pointers.move(leveled(event)) is some(motion) { follow(motion, event.width) }
      if not event.touch { desk.point_at(event.x / event.width) }
    }
    on.pointerup={
      event.stop_propagation()
      if not @pointers.lift(leveled(event)) or zoom_if_double(event) { return }
      @first_tap = event.x / event.width
      if event.touch { desk.stop_at(event.x / event.width) }
      on.tap()
    }
    // Or the browser would follow a tap with a click, on whatever the tap has moved under it.
    on.touchend={event.prevent_default()}
    on.pointercancel={@pointers.cancel(event)}
    on.pointerleave={if not event.touch { desk.point_at(none) }}
    on.wheel={turn_wheel(event)}
  >
    children()
  </div>
}

// A tap can open the close-up, which moves every lane. The second tap may then miss them all, so
// the page passes those here too.
pub fn zoom_if_double(event: PointerEvent) -> ignorable Bool {
  is_double = @taps.is_double(PointerEvent { ..event, x: event.client_x, y: event.client_y })
  position = @first_tap.take() else return false
  if is_double {
    desk.show(desk.window.moved(position, position, double_tap_zoom))
  }

  is_double
}

// Measures from the top of the window, so that heights in different lanes can be compared.
fn leveled(event: PointerEvent) -> PointerEvent { PointerEvent { ..event, y: event.client_y } }

// A wheel that's turned straight up or down is left to scroll the page.
fn turn_wheel(event: PointerEvent) {
  motion = gestures.wheel(event)
  if motion.scale == 1.0 and motion.dx.abs() <= motion.dy.abs() { return }
  event.prevent_default()
  follow(motion, event.width)
}

fn follow(motion: Motion, width: F64) {
  desk.show(desk.window.moved((motion.x - motion.dx) / width, motion.x / width, motion.scale))
}

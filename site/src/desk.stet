// What the engineer is looking at.
import ./focus
import ./viewport { Viewport }
import ./study { OwnFile }
import ./week

const play_ms = 15_000.0

pub var window = viewport.whole(study.minutes)

// A loop, by its position in the list of trends.
pub var selected: Size? = none

// The wobble whose loops the wall is narrowed to.
pub var opened: Size? = none

// Where the pointer, a tap or the keys have put the cursor across the charts, from 0 to 1.
var pointer: F64? = none

// How far across the charts the cursor has been played, while it's playing.
var played: F64? = none

pub live is_playing = @played is not none
pub live span = @window.span()

// The minute that the readouts show.
pub live cursor: Size? =
  (if @is_playing { @played } else { @pointer }).map(at => @window.minute_at(at))

// The wobble whose suspects are ranked. It follows the view, whether or not one was opened.
pub live focused = focus.wobble_in(@window, study.found, @selected, @opened)

// The loops on the wall, from top to bottom.
pub live listed: List<Size> = if study.wobble(@opened) is some(wobble) {
  wobble.in_order_of_start().map(suspect => suspect.loop_index)
} else {
  study.loops.map(subject => subject.index)
}

task start_each_week_afresh {
  restart on week.number

  // The browser's Back button can go to another week while a file is open.
  if study.is_made_up { close() } else { start_on(none) }
}

// Shows all of a file, or all of the week again.
pub fn start_on(take file: OwnFile?) {
  study.use(file)
  close()
  point_at(none)
}

task play {
  run while @is_playing

  var last_frame = await Window.next_frame()
  loop {
    now = await Window.next_frame()

    // A hidden tab gets no frames, so a long gap counts as a short one.
    position = (@played else return) + min(now - last_frame, 250.0) / play_ms
    @played = if position < 1.0 { position } else { none }
    last_frame = now
  }
}

pub fn play_or_stop() {
  @played = if @is_playing { none } else { 0.0 }
}

pub fn show(next: Viewport) { @window = next }

pub fn zoom(scale: F64) { show(@window.moved(0.5, 0.5, scale)) }

// Moves later by a fraction of the view, or earlier if that's negative.
pub fn pan(fraction: F64) { show(@window.moved(fraction, 0.0, 1.0)) }

pub fn point_at(position: F64?) { @pointer = position }

// Stops Play, and puts the cursor at a position across the charts.
pub fn stop_at(position: F64) {
  @played = none
  @pointer = position
}

// Moves the cursor by sixtieths of the view, which are single minutes at the closest zoom. If there
// isn't one, it appears in the middle.
pub fn step_cursor(steps: Int) {
  minute = @cursor.map(at => at + steps * (@window.seconds / 3600)) else @window.minute_at(0.5)
  stop_at(@window.position_of(minute).clamp(0.0, 1.0))
}

pub fn select(loop_index: Size?) { @selected = loop_index }

// Selects the loop that's `steps` further down the wall.
pub fn select_along(steps: Int) {
  place = if @selected is some(loop_index) { @listed.find(loop_index) } else { none }
  @selected = @listed[(place.map(at => at + steps) else 0).clamp(0, @listed.size - 1)]
}

// Zooms in on the start of a wobble, and selects its likely source.
pub fn open(index: Size) { visit(index, study.found[index].source().loop_index) }

// The same, for another of its loops.
pub fn visit(index: Size, loop_index: Size) {
  @opened = index
  @played = none
  @selected = loop_index
  show(focus.opening_of(study.found[index], loop_index, study.minutes))
}

pub fn list_every_loop() { @opened = none }

pub fn close() {
  @opened = none
  @selected = none
  @played = none
  show(viewport.whole(study.minutes))
}

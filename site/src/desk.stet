// What the engineer is looking at.
import ./viewport { Viewport }

pub var window = viewport.whole_week()

// Where the pointer is across the charts, from 0 to 1, if it's over them.
var pointer: F64? = none

pub live span = @window.span()

// The minute that the readouts show.
pub live cursor: Size? = @pointer.map(position => @window.minute_at(position))

pub fn show(next: Viewport) { @window = next }

pub fn zoom(scale: F64) { show(@window.moved(0.5, 0.5, scale)) }

// Moves later by a fraction of the view, or earlier if that's negative.
pub fn pan(fraction: F64) { show(@window.moved(fraction, 0.0, 1.0)) }

pub fn point_at(position: F64?) { @pointer = position }

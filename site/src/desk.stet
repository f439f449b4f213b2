// What the engineer is looking at.
import ./viewport { Viewport }

pub var window = viewport.whole_week()

pub live span = @window.span()

pub fn show(next: Viewport) { @window = next }

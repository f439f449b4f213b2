// Averages many cycles into one, and names its shape. A sticking valve gives a square response to a
// triangular command, while poor tuning gives smooth waves. Sharp corners wear off downstream.
import ./cycles { Cycle }
import ./trend { Reading }

pub const points = 48

pub type Shape = square | smooth | triangular

// One average cycle, as `points` evenly spaced distances from its own middle.
pub data Wave { heights: List<Int>, swing: Int, shape: Shape }

pub fn average(signal: [Reading], counted: [Cycle]) -> Wave {
  require not counted.is_empty()

  means = List.filled_by(points, point => {
    counted.sum(cycle => Int(signal[cycle.from + point * cycle.minutes() / points])) / counted.size
  })

  low = means.min() else panic("a wave has points")
  high = means.max() else panic("a wave has points")
  heights = means.map(mean => mean - (low + high) / 2)
  Wave { heights, swing: high - low, shape: shape_of(heights, high - low) }
}

// A square wave fills all of the box that's drawn round it, a sine 64%, and a triangle half.
fn shape_of(heights: [Int], swing: Int) -> Shape {
  if swing == 0 { return :smooth }
  percent_filled = 200 * heights.sum(height => height.abs()) / (swing * heights.size)
  if percent_filled >= 82 { :square } else if percent_filled <= 56 { :triangular } else { :smooth }
}

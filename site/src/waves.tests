// Signals for the tests to analyze. Each is centered on half of the range.
import math { tau }
import random { Rng }
import ./cycles { Cycle }
import ./mended { trusting }
import ./noise
import ./trend { Channel, Reading, Span, Trend }

pub fn flat(minutes: Size) -> List<Reading> { List.filled(minutes, 5000) }

// It starts low, and rises halfway through each period.
pub fn square(period: Size, swing: Int, minutes: Size) -> List<Reading> {
  List.filled_by(minutes, t => 5000 + (if t % period < period / 2 { -swing } else { swing }) / 2)
}

// It climbs while `square` is low, and falls while that's high.
pub fn triangle(period: Size, swing: Int, minutes: Size) -> List<Reading> {
  List.filled_by(
    minutes,
    t => 5000 + swing / 2 - (t % period - period / 2).abs() * swing * 2 / period,
  )
}

// It starts at a trough.
pub fn sine(period: Size, swing: Int, minutes: Size) -> List<Reading> {
  List.filled_by(minutes, t => {
    5000 - (F64(swing) / 2.0 * (tau * F64(t) / F64(period)).cos()).round().to_int_clamped()
  })
}

// A loop in automatic, with a steady target.
pub fn trend_of(take measured: List<Reading>, take command: List<Reading>) -> Trend {
  Trend {
    target: Channel { signal: flat(measured.size) },
    in_gap: List.filled(measured.size, false),
    measured: Channel { signal: measured },
    command: Channel { signal: command },
  }
}

// The same, with its valve at rest.
pub fn measuring(signal: [Reading]) -> Trend { trend_of(signal.list(), flat(signal.size)) }

pub fn cycles_of(signal: [Reading]) -> List<Cycle> {
  trend = trusting(measuring(signal))
  cycles.find_cycles(trend, trend.span(), noise.measure(trend))
}

// The same trend, with no reading from `from` up to `to`. What's stored there is left as it was, so
// a search that ignored the gap would find just what it did without it.
pub fn with_gap(take trend: Trend, from: Size, to: Size) -> Trend {
  trend.in_gap[from..to].fill(true)
  trend
}

pub fn with_target(trend: Trend, take signal: List<Reading>) -> Trend {
  Trend { ..trend, target: Channel { signal } }
}

// A valve that holds for ten minutes, while it's pushed by 4%, and then jumps by 3%.
pub fn sticky_loop(minutes: Size) -> Trend {
  ramps = triangle(20, 400, minutes + 1)
  trend_of(square(20, 300, minutes), ramps[1..].list())
}

// A smooth swing of 2%, which the controller answers with one of `command_swing`.
pub fn smooth_loop(period: Size, command_swing: Int, minutes: Size) -> Trend {
  trend_of(sine(period, 200, minutes), sine(period, -command_swing, minutes))
}

// The same signal, after some quiet minutes.
pub fn delayed(minutes: Size, signal: [Reading]) -> List<Reading> { flat(minutes) + signal.list() }

// The same loop, after resting at its first readings for long enough that it's seen to begin.
pub fn after_rest(trend: Trend) -> Trend {
  with_target(trend_of(rested(trend.measured), rested(trend.command)), rested(trend.target))
}

fn rested(channel: Channel) -> List<Reading> { List.filled(60, channel.signal[0]) + channel.signal }

// The same signal, with normal noise of this standard deviation.
pub fn noisy(signal: [Reading], deviation: Int, edit rng: Rng) -> List<Reading> {
  var readings = List<Reading>()
  for reading in signal {
    readings.push(reading + (F64(deviation) * rng.normal()).round().to_int_clamped())
  }

  readings
}

// The same signal, with `amount` added at even minutes and taken off at odd ones. That gives a
// level signal a noise of twice as much.
pub fn jittery(signal: [Reading], amount: Int) -> List<Reading> {
  List.filled_by(signal.size, t => signal[t] + if t % 2 == 0 { amount } else { -amount })
}

// An even noise, up to twice the cap of 0.5%.
pub type Roughness = Int where 0 <= it <= 100 and it % 2 == 0

// A clean signal, after enough jittery minutes to make that its whole trend's noise.
pub fn with_noise_of(roughness: Roughness, signal: [Reading]) -> List<Reading> {
  jittery(flat(2 * signal.size), roughness / 2) + signal.list()
}

// A swing of 2% every 40 minutes. The command swings by 6% in step with it, and so may the target.
pub fn led_loop(target_swing: Int) -> Trend {
  with_target(trend_of(sine(40, 200, 400), sine(40, 600, 400)), sine(40, target_swing, 400))
}

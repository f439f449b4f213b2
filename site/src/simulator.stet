// Runs the plant through a story, a minute at a time, and records its trends. Each loop is a PI
// controller on a process with a lag and a dead time. Values are in percent, from the usual level.
import math { pi, tau }
import random
import ./plant { Kind, Loop }
import ./stories { Fault, Story, week_minutes }
import ./trend { Channel, Reading, Span, Trend }

// `reset` is how far the command moves each minute, for each percent of error.
data Dynamics { lag: F64, dead_time: F64, gain: F64, reset: F64, drift: F64 }

table usual_dynamics(kind: Kind) -> Dynamics {
  :flow        => Dynamics { lag: 0.0, dead_time: 0.0, gain: 0.12, reset: 0.07, drift: 0.1 }
  :pressure    => Dynamics { lag: 4.0, dead_time: 1.0, gain: 0.3, reset: 0.04, drift: 0.4 }
  :temperature => Dynamics { lag: 18.0, dead_time: 7.0, gain: 0.5, reset: 0.02, drift: 0.5 }
  :level       => Dynamics { lag: 24.0, dead_time: 8.0, gain: 0.5, reset: 0.015, drift: 0.5 }
}

fn dynamics_of(plant_loop: Loop) -> Dynamics {
  usual = usual_dynamics(plant_loop.kind)
  Dynamics {
    ..usual,
    lag: usual.lag * plant_loop.pace,
    dead_time: usual.dead_time * plant_loop.pace,
    reset: usual.reset / plant_loop.pace,
  }
}

// One loop's record, and how far it truly was from its target, which is what upsets the next loop.
data Run { trend: Trend, upset: List<F64> }

// The trends are in the order of `Loop.all`.
pub fn run_week(story: Story) -> List<Trend> {
  // Drawing every loop's noise afresh would be most of the work, so they all read from one list.
  var rng = random.new(story.week)
  noise = List.filled_by(2 * week_minutes, _ => rng.normal())

  var runs = List<Run>()
  for plant_loop in Loop.all {
    (for_load, for_sensor) = (rng.below(week_minutes), rng.below(week_minutes))
    load = load_on(plant_loop, story, runs, noise[for_load..])
    runs.push(run_loop(plant_loop, story, load, noise[for_sensor..]))
  }

  runs.map(run => run.trend)
}

// All that pushes a loop off its target: the loops upstream, a slow drift, and any outside swing.
fn load_on(plant_loop: Loop, story: Story, upstream: [Run], noise: [F64]) -> List<F64> {
  var load = drift(noise, dynamics_of(plant_loop).drift)
  for pipe in plant.links {
    if pipe.to != plant_loop { continue }
    upset = upstream[pipe.from.index()].upset
    var mixed = 0.0
    for minute in pipe.delay..week_minutes {
      mixed += (upset[minute - pipe.delay] - mixed) * 0.25
      load[minute] += pipe.gain * mixed
    }
  }

  for fault in story.faults {
    if fault.source != plant_loop { continue }
    :outside_swing(period) = fault.cause else continue
    for minute in 0..fault.span.minutes() / period * period {
      load[fault.span.from + minute] += 2.2 * (tau * F64(minute) / F64(period)).sin()
    }
  }

  load
}

// Noise that's been smoothed twice, so that it wanders by about `size` over some hours.
fn drift(noise: [F64], size: F64) -> List<F64> {
  var rough = 0.0, smooth = 0.0, wander = List<F64>()
  for minute in 0..week_minutes {
    rough += (noise[minute] * size * 35.0 - rough) / 400.0
    smooth += (rough - smooth) / 200.0
    wander.push(smooth)
  }

  wander
}

fn run_loop(plant_loop: Loop, story: Story, load: [F64], noise: [F64]) -> Run {
  dynamics = dynamics_of(plant_loop)
  manual = story.manual.filter(((who, _)) => who == plant_loop).map(((_, span)) => span)
  fault = story.faults.first_where(each => each.source == plant_loop)
  targets = targets_of(plant_loop, story)
  (usual_level, usual_command) =
    (F64(46 + plant_loop.number * 7 % 19), F64(38 + plant_loop.number * 5 % 23))

  var controller = Controller {}, valve = Valve {}, process = process_for(dynamics)
  var measurements = List<Reading>(), commands = List<Reading>(), upset = List<F64>()
  for minute, target in targets {
    actual = process.output + load[minute]
    measured = actual + 0.04 * noise[minute]
    cause = if fault is some(active) and active.span.has(minute) {
      some(active.cause)
    } else {
      none
    }

    if manual.any(span => span.has(minute)) {
      controller.integral = controller.command
    } else {
      controller.react(target - measured, dynamics, is_too_keen: cause is some(:high_gain))
    }

    valve.follow(controller.command, if cause is some(:sticky_valve(band)) { band } else { 0.0 })
    process.advance(valve.position)
    measurements.push(reading(usual_level + measured))
    commands.push(reading(usual_command + controller.command))
    upset.push(actual - target)
  }

  recorded = Trend {
    target: Channel { signal: targets.map(each => reading(usual_level + each)) },
    measured: Channel { signal: measurements },
    command: Channel { signal: commands },
    in_gap: List.filled(week_minutes, false),
    manual,
  }

  Run { trend: recorded, upset }
}

// Each move of a target is ramped in over an hour.
fn targets_of(plant_loop: Loop, story: Story) -> List<F64> {
  var targets = List.filled(week_minutes, 0.0)
  for move in story.moves {
    if move.moved != plant_loop { continue }
    for minute in move.minute..week_minutes {
      targets[minute] += move.percent * min(F64(minute - move.minute) / 60.0, 1.0)
    }
  }

  targets
}

fn reading(percent: F64) -> Reading { (percent * 100.0 + 0.5).to_int_clamped(0, trend.full_scale) }

data Controller { integral: F64 = 0.0, command: F64 = 0.0 }

fn Controller.react(edit self, error: F64, dynamics: Dynamics, is_too_keen: Bool) {
  @integral += dynamics.reset * error
  @command = @integral
    + if is_too_keen { overreaction(error, dynamics) } else { dynamics.gain * error }
}

// A gain that's well past the one at which the loop turns unstable. The swing grows until the
// controller's soft limit holds it.
fn overreaction(error: F64, dynamics: Dynamics) -> F64 {
  unstable_gain = pi / 2.0 * dynamics.lag / (dynamics.dead_time + 0.5) + 0.7
  13.0 * (1.45 * unstable_gain * error / 13.0).tanh()
}

data Valve { position: F64 = 0.0, last_command: F64 = 0.0, is_sticky: Bool = false }

// A sticky valve holds until the command is `band` away, and then slips. The harder it was being
// pushed, the further it overshoots. It first catches a little way off its command.
fn Valve.follow(edit self, command: F64, band: F64) {
  if band == 0.0 {
    @position = command
  } else if not @is_sticky {
    @position = command + band / 2.0
  } else if (command - @position).abs() >= band {
    @position = command + (command - @last_command)
  }

  @last_command = command
  @is_sticky = band > 0.0
}

// `in_transit` holds the valve positions that haven't been felt yet.
data Process { in_transit: Deque<F64>, rate: F64, output: F64 = 0.0 }

fn process_for(dynamics: Dynamics) -> Process {
  var in_transit = Deque<F64>()
  for _ in 0..dynamics.dead_time.round().to_int_clamped() { in_transit.push_back(0.0) }
  Process { in_transit, rate: 1.0 / (1.0 + dynamics.lag) }
}

fn Process.advance(edit self, position: F64) {
  @in_transit.push_back(position)
  felt = @in_transit.pop_front() else panic("a position was just added")
  @output += (felt - @output) * @rate
}

import random
import ./mended { trusting }
import ./trend { Trend }
import ./waves

pub fn finding_for(recorded: Trend) -> Finding {
  trend = trusting(recorded)
  found = spells.find_spells(trend)
  examine(trend, found, found)
}

test "a square response to a ramping command is sticking" {
  finding = finding_for(waves.sticky_loop(200))
  expect finding.verdict == :sticking
  expect (finding.measured.shape, finding.command.shape) == (:square, :triangular)
  expect finding.span == Span { from: 10, to: 190 }
  expect (finding.cycles().size, finding.stalls.size, finding.period) == (9, 18, 20 * 60)
}

test "a valve that stalls only now and then isn't called sticky" {
  var trend = waves.sticky_loop(200)
  trend.command.signal[90..].fill(5000)
  expect finding_for(trend).verdict == :following and finding_for(trend).stalls.is_empty()
}

test "a smooth swing is put down to tuning only if the controller more than doubles it" {
  expect finding_for(waves.smooth_loop(40, 402, 400)).verdict == :tuning
  expect finding_for(waves.smooth_loop(40, 400, 400)).verdict == :following
}

test "a square wave isn't put down to tuning, however far the command swings" {
  trend = waves.trend_of(waves.square(40, 200, 400), waves.square(40, -900, 400))
  expect finding_for(trend).verdict == :following
}

test "a target has to swing half as far as the measurement, and in time with it, to excuse that" {
  expect finding_for(waves.led_loop(100)).verdict == :following
  expect finding_for(waves.led_loop(98)).verdict == :tuning

  // Over the nine counted cycles, a step or a swing with another period averages out.
  target = each(waves.square(400, 300, 400), waves.sine(30, 300, 400))
  expect finding_for(waves.with_target(waves.led_loop(0), target)).verdict == :tuning
}

test "sticking and manual come before a swinging target" {
  sticky = waves.sticky_loop(200)
  expect finding_for(Trend { ..sticky, target: sticky.measured }).verdict == :sticking
  by_hand = Trend { ..waves.led_loop(200), manual: [Span { from: 90, to: 91 }] }
  expect finding_for(by_hand).verdict == :manual
}

test "one minute in manual, anywhere in the spell, rules out bad tuning" {
  minute = each(9, 10, 200, 369, 370)
  trend = Trend {
    ..waves.smooth_loop(40, 900, 400),
    manual: [Span { from: minute, to: minute + 1 }],
  }

  finding = finding_for(trend)
  expect finding.span == Span { from: 10, to: 370 }
  expect finding.verdict == if 10 <= minute < 370 { :manual } else { :tuning }
}

test "so does a time in manual between two spells" {
  loop_part = waves.smooth_loop(40, 900, 280)
  var trend = waves.trend_of(
    loop_part.measured.signal + waves.flat(100) + loop_part.measured.signal,
    loop_part.command.signal + waves.flat(100) + loop_part.command.signal,
  )
  expect finding_for(trend).spells.size == 2 and finding_for(trend).verdict == :tuning
  trend.manual.push(Span { from: 320, to: 330 })
  expect finding_for(trend).verdict == :manual
}

test "every spell's cycles are counted, timed and averaged" {
  // Six cycles of 20 minutes swing by 2%, and then nine of 22 minutes swing by 7%.
  signal = waves.square(20, 200, 140) + List.filled(100, 4900) + waves.square(22, 700, 220)
  finding = finding_for(waves.trend_of(signal, signal.map(reading => 10_000 - reading)))
  expect finding.cycles().map(cycle => Int(cycle.minutes()))
    == List.filled(6, 20) + List.filled(9, 22)
  expect finding.span == Span { from: 10, to: 449 }
  expect finding.period == (6 * 20 + 9 * 22) * 60 / 15
  expect (finding.measured.swing, finding.command.swing) == (500, 500)
}

test "under normal noise, a valve is said to stick just if its command keeps moving" {
  var rng = random.new(each(1..=4))
  measured = waves.noisy(waves.square(20, 800, 400), each(5, 10, 20, 30, 40), edit rng)
  ramps = waves.sticky_loop(400).command.signal
  expect finding_for(waves.trend_of(measured, ramps)).verdict == :sticking
  for command in [waves.flat(400), waves.square(20, 400, 400), waves.noisy(ramps, 90, edit rng)] {
    expect finding_for(waves.trend_of(measured, command)).verdict == :following
  }
}

test "stalls have to fill half of a verdict's time, not counting its gaps" {
  // From minute 10 to 530, there are 209 minutes of stalls.
  sticky = waves.sticky_loop(120)
  trend = waves.trend_of(
    sticky.measured.signal + waves.flat(300) + sticky.measured.signal,
    sticky.command.signal + waves.flat(300) + sticky.command.signal,
  )

  (missing, expected) = each((102, Verdict.sticking), (101, Verdict.following))
  finding = finding_for(waves.with_gap(waves.with_gap(trend, 120, 119 + missing), 419, 420))
  expect (finding.span, finding.verdict) == (Span { from: 10, to: 530 }, expected)
}

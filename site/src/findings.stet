// Weighs the evidence about one loop while it oscillates, and comes to a verdict.
import ./cycles { Cycle }
import ./mended { MendedTrend }
import ./noise
import ./shapes { Wave }
import ./spells { Spell }
import ./stalls { Stall }
import ./starts { Start }
import ./trend { Span }

pub type Verdict = sticking | tuning | manual | following

// A controller that swings its valve over twice as far as its measurement is making things worse.
pub const most_amplification = 2

// Only `examine` can make a Finding, so its claims cover every verdict on the page.
pub type Finding {
  pub readonly spells: List<Spell>,
  pub readonly span: Span,  // From the start of the first spell to the end of the last.
  pub readonly start: Start,
  pub readonly period: Int,  // The mean length of a counted cycle, in seconds.
  pub readonly target: Wave,
  pub readonly measured: Wave,
  pub readonly command: Wave,
  pub readonly stalls: List<Stall>,  // Empty unless the verdict is sticking.
  pub readonly verdict: Verdict,
}
  // No cycle is counted twice.
  claim not @spells.is_empty() and spells.are_in_order(@spells)
  // The verdict covers the time from the first counted cycle to the last, and no more.
  claim @span.from == spells.start(@spells[0]) and @span.to == spells.end(@spells[@spells.size - 1])
  // It had begun by the end of its second counted cycle.
  claim @start.minute <= @spells[0].cycles[1].to
  // Its start is in doubt just if it's too soon after a gap or an earlier wave.
  claim (@start.doubt is not none) == starts.is_too_soon(@start, @period)
  // Its period is the mean of all its counted cycles, in whole seconds.
  claim @period
    == 60 * @spells.sum(spell => spells.end(spell) - spells.start(spell))
      / @spells.sum(spell => spell.cycles.size)
  // A loop whose target swings at least half as far as its measurement isn't accused of bad tuning.
  claim if 2 * @target.swing >= @measured.swing { @verdict != :tuning }

// The cycles that the page numbers: those of every spell, each once, in order of time.
pub fn Finding.cycles(self) -> List<Cycle> {
  claim result.size == @spells.sum(spell => spell.cycles.size)
  claim every spell in @spells {
    every cycle in spell.cycles { result.has(cycle) }
  }

  claim every i in 1..result.size { result[i - 1].to <= result[i].from }

  proof spells.cycles_are_in_order(@spells)
  @spells.flat_map(spell => spell.cycles)
}

// Bad tuning is only ever the verdict on a loop that was in automatic the whole time.
pub spec fn spares_manual(finding: Finding, trend: MendedTrend) -> Bool {
  finding.verdict != :tuning or every minute in finding.span.from..finding.span.to {
    every manual in trend.manual { not (manual.from <= minute < manual.to) }
  }
}

// Nor is a loop let off as manual unless it really was, for a minute at least.
pub spec fn shows_manual(finding: Finding, trend: MendedTrend) -> Bool {
  finding.verdict != :manual or any manual in trend.manual {
    max(manual.from, finding.span.from) < min(manual.to, finding.span.to)
  }
}

// Sticking is only ever the verdict on a valve that was seen stuck for half of the time or more,
// not counting gaps.
pub spec fn shows_sticking(finding: Finding, trend: MendedTrend) -> Bool {
  finding.verdict != :sticking
    or (not finding.stalls.is_empty()
      and finding.span.to <= trend.minutes()
      and 2 * finding.stalls.sum(stall => stall.last + 1 - stall.first)
        >= trend.in_gap[finding.span.from..finding.span.to].count(is_missing => not is_missing)
      and every i in 1..finding.stalls.size { finding.stalls[i - 1].last < finding.stalls[i].first }
      and every stall in finding.stalls {
        stalls.is_stuck(trend, stall)
          and finding.span.from <= stall.first
          and stall.last < finding.span.to
      })
}

// The waves that a verdict compares are this loop's own, averaged over the cycles that it counts.
pub spec fn has_waves_of(finding: Finding, trend: MendedTrend) -> Bool {
  opaque
  counted = finding.spells.flat_map(spell => spell.cycles)
  0 < counted.size <= Size.max_items()
    and finding.target == shapes.average(trend.target.signal, counted)
    and finding.measured == shapes.average(trend.measured.signal, counted)
    and finding.command == shapes.average(trend.command.signal, counted)
}

// `history` has all of this loop's spells, and `found` has those that are in one wobble.
pub fn examine(trend: MendedTrend, take found: List<Spell>, history: [Spell]) -> Finding {
  require not found.is_empty()
  proved require spells.are_in_order(found) and spells.are_in_order(history)
  proved require spells.is_real(found[0], trend)
  claim result.spells == found and starts.knows_its_past(result.start, result.span.from, history)
  claim every spell in found {
    result.span.from <= spell.span().from and spell.span().to <= result.span.to
  }

  claim spares_manual(result, trend)
    and shows_manual(result, trend)
    and shows_sticking(result, trend)
  claim has_waves_of(result, trend) and starts.is_in_stretch(result.start, result.span.from, trend)
  claim result.stalls.is_empty() == (result.verdict != :sticking)

  // Nobody is sent to retune a loop that's exactly on target, whatever its command does.
  claim if trend.measured.signal == trend.target.signal { result.verdict != :tuning }

  span = found[0].span().joined(found[found.size - 1].span())
  counted = found.flat_map(spell => spell.cycles)
  target = shapes.average(trend.target.signal, counted)
  measured = shapes.average(trend.measured.signal, counted)
  command = shapes.average(trend.command.signal, counted)
  (level, period) = (noise.measure(trend), mean_period(found))
  seen = stalls.find_stalls(trend, span, level)
  is_sticking = not seen.is_empty() and 2 * stalled_minutes(seen) >= trend.minutes_read(span)
  is_amplifying = measured.shape != :square and command.swing > most_amplification * measured.swing
  is_led = leads(target, measured)
  Finding {
    spells: found,
    span,
    start: starts.find_start(trend, found[0], history, measured.swing, period, level),
    period,
    target,
    measured,
    command,
    stalls: if is_sticking { seen } else { [] },
    verdict: decide(is_sticking, trend.is_ever_manual(span), is_led, is_amplifying),
  }
}

fn mean_period(found: [Spell]) -> Int {
  claim result
    == 60 * found.sum(spell => spells.end(spell) - spells.start(spell))
      / found.sum(spell => spell.cycles.size)

  minutes = found.sum(spell => Int(spell.span().minutes()))
  minutes * 60 / found.sum(spell => spell.cycles.size)
}

// Whether the target swings at least half as far as the measurement. The loop is then doing as it's
// told, however far its valve has to move.
pub fn leads(target: Wave, measured: Wave) -> Bool { 2 * target.swing >= measured.swing }

table decide(is_sticking: Bool, was_manual: Bool, is_led: Bool, is_amplifying: Bool) -> Verdict {
  true  | _     | _     | _     => :sticking
  false | true  | _     | _     => :manual
  false | false | true  | _     => :following
  false | false | false | true  => :tuning
  false | false | false | false => :following
}

fn stalled_minutes(seen: [Stall]) -> Int { seen.sum(stall => stall.last + 1 - stall.first) }

// The harm that the rules are there to prevent: sending someone to retune a controller that was
// switched off, or to strip down a valve that nobody pushed, that never held still, or whose
// controller was only keeping it steady. A change across a gap is neither a push nor a jump.
pub proof fn nobody_is_framed(trend: MendedTrend, finding: Finding) {
  require spares_manual(finding, trend) and shows_sticking(finding, trend)

  spec (from, to) = (finding.span.from, finding.span.to)
  claim if any minute in from..to { trend.is_manual_at(minute) } { finding.verdict != :tuning }

  claim if every t in 1..trend.minutes() {
    trend.in_gap[t - 1] or trend.in_gap[t] or trend.command.signal[t] == trend.command.signal[t - 1]
  } {
    finding.verdict != :sticking
  }

  claim if every t in 1..trend.minutes() {
    (trend.measured.signal[t] - trend.measured.signal[t - 1]).abs() > stalls.still_limit(trend)
  } {
    finding.verdict != :sticking
  }

  // Nor does a dropout or a stray, if the response had moved each time that it was really read.
  claim if every t in 1..trend.minutes() {
    trend.measured.unread.has(t)
      or (trend.measured.signal[t] - trend.measured.signal[t - 1]).abs()
        > 2 * stalls.still_limit(trend)
  } {
    finding.verdict != :sticking
  }

  // No amount of noise lets a response that moves by over 3% a minute pass for still.
  claim if every t in 1..trend.minutes() {
    (trend.measured.signal[t] - trend.measured.signal[t - 1]).abs() > 300
  } {
    finding.verdict != :sticking
  }

  // A response that was never seen to jump doesn't stick, whatever it did while it wasn't read.
  claim if every t in 1..trend.minutes() {
    trend.in_gap[t - 1]
      or trend.in_gap[t]
      or trend.measured.unread.has(t - 1)
      or trend.measured.unread.has(t)
      or (trend.measured.signal[t] - trend.measured.signal[t - 1]).abs() < stalls.jump_limit(trend)
  } {
    finding.verdict != :sticking
  }

  // Any stall has a minute at which the response was really read.
  if finding.verdict == :sticking {
    spec stall = finding.stalls[0]
    count_range(range_list(stall.first + 1, stall.last + 1), t => not trend.measured.unread.has(t))
  }
}

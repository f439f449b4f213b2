// Decides when a loop's wave began, and whether that can be believed.
import ./cycles
import ./mended { MendedTrend, is_stretch }
import ./noise { Noise }
import ./spells { Spell }
import ./trend { Reading, Span }

// Why a loop may have been swinging before its start. Where both hold, the first is the reason.
pub type Doubt =
  | ran_on     // Its earlier wave had hardly stopped, so this may be just the tail of that.
  | unwatched  // Its readings had only just begun, so there's no calm cycle to look back on.

pub type Start {
  pub readonly minute: Size,
  pub readonly stretch: Span,    // The time between gaps in which it began.
  pub readonly earlier: Spell?,  // The loop's last spell before this wave, in another wobble.
  pub readonly doubt: Doubt?,
}
  // It didn't begin until its earlier wave was over.
  claim if @earlier is some(spell) { spells.end(spell) <= @minute }

// The start of the wave whose first spell is `first`, and whose means are `swing` and `period`.
// `history` has all of the loop's spells, in any wobble.
pub fn find_start(
  trend: MendedTrend,
  first: Spell,
  history: [Spell],
  swing: Int,
  period: Int,
  level: Noise,
) -> Start {
  proved require spells.is_real(first, trend) and spells.are_in_order(history)
  claim result.minute <= first.cycles[1].to
  claim is_in_stretch(result, spells.start(first), trend)
  claim knows_its_past(result, spells.start(first), history)
  claim (result.doubt is not none) == is_too_soon(result, period)

  from = first.span().from
  stretch = trend.stretch_at(from)
  earlier = history.find_last_where(spell => spell.span().to <= from).map(at => history[at])
  movement = Movement {
    signal: trend.measured.signal,
    least: least_movement(min(swing, settled_swing(trend, first)), level),
    cycle_minutes: first.period() / 60,
    since: max(stretch.from, earlier?.span().to else 0),
  }

  minute = when_it_began(first, movement)
  Start { minute, stretch, earlier, doubt: doubt_of(minute, stretch, earlier, period) }
}

// Why nobody can tell which of several loops began first, from the doubt about each one's start.
pub fn main_doubt(doubts: [Doubt?]) -> Doubt? {
  claim (result is none) == every doubt in doubts { doubt is none }

  Doubt.all.first_where(doubt => doubts.has(doubt))
}

// What counts as a movement of the wave. It never looks back before `since`, where there's a gap or
// an earlier wave.
data Movement { signal: [Reading], least: Int, cycle_minutes: Int, since: Size }

// Whether the signal has moved by `least` in the last third of a cycle. Any wave moves that fast
// twice a cycle, while a drift or a ramp to a new target is too slow.
fn Movement.is_at(self, minute: Size) -> Bool {
  before = max(minute - @cycle_minutes.ceil_div(3), @since)
  (@signal[minute] - @signal[before]).abs() >= @least
}

// A movement has to be two fifths of the swing, and stand clear of the noise.
fn least_movement(swing: Int, level: Noise) -> Int {
  max((2 * max(swing, cycles.least_swing)).ceil_div(5), level.times(6))
}

// How far the wave swung when it first grew by under a quarter from one cycle to the next. Its very
// first cycle won't do, since a wave that builds up is first counted at any size, by chance.
fn settled_swing(trend: MendedTrend, spell: Spell) -> Int {
  var before = 0
  for cycle in spell.cycles {
    swing = trend.measured.signal[cycle.peak] - trend.measured.signal[cycle.trough]
    if 4 * swing < 5 * before { return max(before, swing) }
    before = swing
  }

  before
}

// A wave that's still growing fast may not move far enough until late in its spell. It has begun
// all the same once two of its cycles are counted. One that never does began with its spell.
fn when_it_began(spell: Spell, movement: Movement) -> Size {
  proved require movement.since <= spells.start(spell)
  claim movement.since <= result <= spell.cycles[1].to

  (span, second_cycle) = (spell.span(), spell.cycles[1])
  for minute in span.from..span.to {
    if not movement.is_at(minute) { continue }
    return if minute < second_cycle.to { trace_back(minute, movement) } else { second_cycle.to }
  }

  span.from
}

// The cycles before the first counted one may be lopsided or faint, so the wave is traced back from
// one of its movements until it's calm for half a cycle.
fn trace_back(from: Size, movement: Movement) -> Size {
  claim result == from or movement.since <= result < from

  var began = from
  for minute in reverse movement.since..from {
    if 2 * (began - minute) > movement.cycle_minutes { break }
    if movement.is_at(minute) { began = minute }
  }

  began
}

fn doubt_of(minute: Size, stretch: Span, earlier: Spell?, period: Int) -> Doubt? {
  if earlier is some(spell) and (minute - spell.span().to) * 60 < spell.period() { return :ran_on }
  if (minute - stretch.from) * 60 < period { :unwatched } else { none }
}

// It's less than one `period` after the first minute of its stretch, or less than one of its
// earlier spell's periods after the end of that.
pub spec fn is_too_soon(start: Start, period: Int) -> Bool {
  60 * start.minute < 60 * start.stretch.from + period
    or (start.earlier is some(spell)
      and 60 * start.minute < 60 * spells.end(spell) + spells.mean_seconds(spell))
}

// It's in the same stretch as the first counted cycle, so no gap comes between the two.
pub spec fn is_in_stretch(start: Start, counted_from: Int, trend: MendedTrend) -> Bool {
  is_stretch(trend, start.stretch)
    and start.stretch.from <= start.minute < start.stretch.to
    and start.stretch.from <= counted_from < start.stretch.to
}

// None of the loop's spells comes between its earlier one and the first counted cycle.
pub spec fn knows_its_past(start: Start, counted_from: Int, history: [Spell]) -> Bool {
  every spell in history {
    if spells.end(spell) <= counted_from {
      start.earlier is some(last) and spells.end(spell) <= spells.end(last)
    }
  }
}

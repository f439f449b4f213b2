// Tests an accusation as an engineer would: changes one loop, and sees whether the wobble stops.
import ./groups
import ./mended
import ./plant { Loop }
import ./simulator
import ./spells
import ./story { Cause, Story, week_minutes }
import ./trend { Span, Trend }
import ./wobbles { Wobble }

pub table Remedy | label: Str {
  service        | "Service its valve"
  retune         | "Retune it"
  manual         | "Put it in manual"
}

table cures(remedy: Remedy, cause: Cause) -> Bool {
  :service | :sticky_valve(_) => true
  :retune  | :high_gain       => true
  _        | _                => false
}

// The same week, with the remedy in place from the start. Manual cures nothing, but a controller
// that's off can't hunt.
fn with_remedy(plot: Story, subject: Loop, remedy: Remedy) -> Story {
  var changed = plot
  changed.faults.retain(fault => fault.source != subject or not cures(remedy, fault.cause))
  if remedy == :manual {
    changed.manual.push((subject, Span { from: 0, to: week_minutes }))
  }

  changed
}

// How one of the wobble's loops fares in the replay.
pub data Outcome { key subject: Loop, trend: Trend, still_swings: Bool }

// The outcomes are in the order in which the loops first began.
pub fn replay(plot: Story, wobble: Wobble, subject: Loop, remedy: Remedy) -> List<Outcome> {
  trends = simulator.run_week(with_remedy(plot, subject, remedy))
  wobble.in_order_of_start().map(suspect => {
    trend = trends[suspect.loop_index]

    // A swing with another period isn't this wobble. A loop in manual may just be drifting.
    still_swings = spells.find_spells(mended.trusting(trend)).any(spell => {
      spell.span().overlaps(wobble.span)
        and suspect.finding.spells.any(original => groups.keep_time(original, spell))
    })

    Outcome { subject: Loop.all[suspect.loop_index], trend, still_swings }
  })
}

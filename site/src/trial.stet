// Tests an accusation as an engineer would: changes one loop, and sees whether the wobble stops.
import ./groups
import ./mended
import ./plant { Loop }
import ./simulator
import ./spells
import ./stories { Cause, Story, week_minutes }
import ./trend { Span, Trend }
import ./wobbles { Wobble }

pub table Remedy | label: Str {
  service        | "Service its valve"
  retune         | "Retune it"
  manual         | "Put it in manual"
}

table cures(remedy: Remedy, cause: Cause) -> Bool {
  :service | :sticky_valve(_) => true
  :retune  | :high_gain       => true
  _        | _                => false
}

// The same week, with the remedy in place from the start. Manual cures nothing, but a controller
// that's off can't hunt.
fn with_remedy(story: Story, plant_loop: Loop, remedy: Remedy) -> Story {
  var changed = story
  changed.faults.retain(fault => fault.source != plant_loop or not cures(remedy, fault.cause))
  if remedy == :manual {
    changed.manual.push((plant_loop, Span { from: 0, to: week_minutes }))
  }

  changed
}

// How one of the wobble's loops fares in the replay.
pub data Outcome { key plant_loop: Loop, trend: Trend, still_swings: Bool }

// The outcomes are in the order in which the loops first began.
pub fn replay(story: Story, wobble: Wobble, plant_loop: Loop, remedy: Remedy) -> List<Outcome> {
  trends = simulator.run_week(with_remedy(story, plant_loop, remedy))
  wobble.in_order_of_start().map(suspect => {
    trend = trends[suspect.loop_index]

    // A swing with another period isn't this wobble. A loop in manual may just be drifting.
    still_swings = spells.find_spells(mended.trusting(trend)).any(spell => {
      spell.span().overlaps(wobble.span)
        and suspect.finding.spells.any(original => groups.keep_time(original, spell))
    })

    Outcome { plant_loop: plant.loop_at(suspect.loop_index), trend, still_swings }
  })
}

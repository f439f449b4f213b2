// Sorts the spells of many loops into groups that swing at the same time, with the same period.
import ./spells { Spell }

// A spell, and the position of its loop in the list of trends.
pub data Sighting { loop_index: Size, spell: Spell }

// A group survives a pause of this many cycles, as when one odd cycle breaks every loop's spell.
const longest_pause = 3

// Neither period is over 15% longer than the other.
fn keep_time(a: Spell, b: Spell) -> Bool {
  100 * a.period() <= 115 * b.period() and 100 * b.period() <= 115 * a.period()
}

// What `keep_time` is meant to test. The claims use this, so that a slip there breaks a proof.
pub spec fn is_near(a: Spell, b: Spell) -> Bool {
  100 * (spells.mean_seconds(a) - spells.mean_seconds(b)) <= 15 * spells.mean_seconds(b)
}

pub spec fn share_period(members: [Sighting]) -> Bool {
  every a in members {
    every b in members { is_near(a.spell, b.spell) }
  }
}

// The groups, and the sightings in each, are in the order in which they began.
pub fn group(sightings: [Sighting]) -> List<List<Sighting>> {
  claim every members in result { not members.is_empty() and share_period(members) }
  claim every members in result {
    every member in members {
      any given in sightings { identical(member, given) }
    }
  }

  claim result.sum(members => members.size) == sightings.size

  var groups = List<List<Sighting>>()
  for sighting in sightings.sorted_by(each => each.spell.span().from) {
    match groups.find_where(members => belongs(sighting.spell, members)) {
      some(i) => groups[i].push(sighting)
      none => groups.push([sighting])
    }
  }

  groups
}

// A spell has to match every member, or a chain of near misses could link quite different periods.
fn belongs(spell: Spell, members: [Sighting]) -> Bool {
  pause = longest_pause * spell.period() / 60
  members.all(member => keep_time(member.spell, spell))
    and members.any(member => spell.span().from <= member.spell.span().to + pause)
}

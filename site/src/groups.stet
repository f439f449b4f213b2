// Sorts the spells of many loops into groups that swing at the same time, with the same period.
import ./spells { Spell }

// A spell, and the position of its loop in the list of trends.
pub data Sighting { loop_index: Size, spell: Spell }

// A group survives a pause of this many cycles, as when one odd cycle breaks every loop's spell.
const longest_pause = 3

// Neither period is over 15% longer than the other.
pub fn keep_time(a: Spell, b: Spell) -> Bool { are_close(a.period(), b.period()) }

fn are_close(a: Int, b: Int) -> Bool { 100 * a <= 115 * b and 100 * b <= 115 * a }

// What `are_close` is meant to test. The claims use this, so that a slip there breaks a proof.
pub spec fn is_near(a: Spell, b: Spell) -> Bool {
  100 * (spells.mean_seconds(a) - spells.mean_seconds(b)) <= 15 * spells.mean_seconds(b)
}

pub spec fn share_period(members: [Sighting]) -> Bool {
  every a in members {
    every b in members { is_near(a.spell, b.spell) }
  }
}

// If the two are of one loop, then `a` ends before `b` begins.
pub spec fn precedes(a: Sighting, b: Sighting) -> Bool {
  a.loop_index != b.loop_index or spells.end(a.spell) <= spells.start(b.spell)
}

pub spec fn are_in_order(sightings: [Sighting]) -> Bool {
  every j in 0..sightings.size {
    every i in 0..j { precedes(sightings[i], sightings[j]) }
  }
}

// No minute of a loop is in both groups.
pub spec fn are_apart(ours: [Sighting], theirs: [Sighting]) -> Bool {
  every a in ours {
    every b in theirs { precedes(a, b) or precedes(b, a) }
  }
}

// The groups, and the sightings in each, are in the order in which they began.
pub fn group(sightings: [Sighting]) -> List<List<Sighting>> {
  proved require are_in_order(sightings)
  claim every members in result { not members.is_empty() and share_period(members) }
  claim every members in result { are_in_order(members) }
  claim every j in 0..result.size {
    every i in 0..j { are_apart(result[i], result[j]) }
  }

  claim every members in result {
    every member in members {
      any given in sightings { identical(member, given) }
    }
  }

  claim every given in sightings {
    any members in result { members.has(given) }
  }

  claim result.sum(members => members.size) == sightings.size

  var groups = List<List<Sighting>>(), extents = List<Extent>()
  by_start = sightings.sorted_by(each => each.spell.span().from)
  prove are_in_order(by_start)
  for at, sighting in by_start {
    invariant every members in groups {
      every member in members {
        every later in at..by_start.size { precedes(member, by_start[later]) }
      }
    }

    invariant extents.size == groups.size and every i, members in groups {
      every member in members {
        extents[i].shortest <= spells.mean_seconds(member.spell) <= extents[i].longest
      }
    }

    (span, period) = (sighting.spell.span(), sighting.spell.period())
    own = Extent { shortest: period, longest: period, end: span.to }
    match extents.find_where(extent => extent.admits(span.from, period)) {
      some(i) => {
        groups[i].push(sighting)
        extents[i] = extents[i].joined(own)
      }
      none => {
        groups.push([sighting])
        extents.push(own)
      }
    }
  }

  groups
}

// The periods of a group's spells, and when the last of them ends. With many gaps, a group can have
// thousands, which is too many to compare each new one with.
data Extent { shortest: Int, longest: Int, end: Size }

// A spell has to match every member, or a chain of near misses could link quite different periods.
fn Extent.admits(self, from: Size, period: Int) -> Bool {
  from <= @end + longest_pause * period / 60
    and are_close(period, @shortest)
    and are_close(period, @longest)
}

fn Extent.joined(self, other: Extent) -> Extent {
  Extent {
    shortest: min(@shortest, other.shortest),
    longest: max(@longest, other.longest),
    end: max(@end, other.end),
  }
}

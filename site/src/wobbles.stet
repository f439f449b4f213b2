// The whole search, from a plant's trends to its wobbles and their suspects.
import ./cycles { Cycle }
import ./findings { Finding }
import ./groups { Sighting }
import ./mended { MendedTrend }
import ./promises
import ./ranking { Member, Suspect }
import ./spells { Spell }
import ./starts { Doubt }
import ./strays
import ./trend { Span, Trend }

// One oscillation, and all the loops that share it.
pub data Wobble {
  suspects: List<Suspect>,  // The likeliest source is first.
  span: Span,
  period: Int,  // The mean length of all the counted cycles, in seconds.
}

// The loop that most likely drives the rest.
pub fn Wobble.source(self) -> read Suspect { @suspects[0] }

pub fn Wobble.suspect(self, loop_index: Size) -> read Suspect? {
  @suspects.first_where(suspect => suspect.loop_index == loop_index)
}

// When the first of its loops began, which may be before any cycle that was counted.
pub fn Wobble.began(self) -> Size {
  @suspects.map(suspect => suspect.finding.start.minute).min() else panic("a wobble has a loop")
}

// Whether anyone can tell who began first.
pub fn Wobble.is_timed(self) -> Bool { @suspects.all(suspect => suspect.delay is not none) }

// Why nobody can, if that's so.
pub fn Wobble.doubt(self) -> Doubt? {
  starts.main_doubt(@suspects.map(suspect => suspect.finding.start.doubt))
}

// If that order isn't known, they're in the order of the trends.
pub fn Wobble.in_order_of_start(self) -> List<Suspect> {
  @suspects.sorted_by(suspect => suspect.delay else suspect.loop_index)
}

// A loop's part in one of the wobbles.
pub data Part { key wobble_index: Size, suspect: Suspect, is_source: Bool }

// The page marks a loop's cycles from these, so none may be left out or belong to another loop.
pub fn parts_of(loop_index: Size, found: [Wobble]) -> List<Part> {
  claim every index, wobble in found {
    wobble.suspects.any(suspect => suspect.loop_index == loop_index)
      == result.any(part => part.wobble_index == index)
  }

  claim every part in result {
    part.suspect.loop_index == loop_index and found[part.wobble_index].suspects.has(part.suspect)
  }

  claim every i in 1..result.size { result[i - 1].wobble_index < result[i].wobble_index }

  var parts = List<Part>()
  for wobble_index, each in found {
    suspect = each.suspect(loop_index) else continue
    parts.push(Part { wobble_index, suspect, is_source: each.source().loop_index == loop_index })
  }

  parts
}

// The wobbles are in the order in which they began.
pub fn find_wobbles(recorded: [Trend]) -> List<Wobble> {
  spec searched = strays.mend_all(recorded)
  claim every wobble in result {
    every suspect in wobble.suspects {
      promises.is_fair(suspect.finding, suspect.loop_index, searched)
        and promises.is_spared(suspect, searched[suspect.loop_index])
    }
  }

  claim promises.misses_nothing(result, searched)
  claim every wobble in result { promises.is_ranked(wobble.suspects) }
  claim every wobble in result { promises.is_honest_about_starts(wobble.suspects) }
  claim every wobble in result { promises.has_one_period(wobble) }
  claim every wobble in result { promises.lists_loops_once(wobble) }
  claim every one in result {
    every other in result { promises.begins_afresh(one, other) }
  }

  claim every j in 0..result.size {
    every i in 0..j { promises.share_no_cycle(result[i], result[j]) }
  }

  trends = strays.mend_all(recorded)
  histories = trends.map(spells.find_spells)
  sightings = list_sightings(histories)
  grouped = groups.group(sightings)
  found = grouped.map(group => investigate(group, histories, trends))
  prove every j in 0..found.size {
    every i in 0..j { promises.share_no_cycle(found[i], found[j]) }
  } by {
    stay_apart(found[i], grouped[i], found[j], grouped[j])
  }

  prove every i in 0..found.size {
    every j in 0..found.size { promises.begins_afresh(found[i], found[j]) }
  } by {
    stay_afresh(found[i], found[j], grouped[j], histories)
  }

  prove every each in sightings {
    any wobble in found { has_sighting(wobble, each) }
  }

  prove every wobble in found {
    every suspect in wobble.suspects { promises.is_spared(suspect, trends[suspect.loop_index]) }
  } by {
    stay_spared(wobble, trends)
  }

  proof stay_found(trends, histories, sightings, found)
  found
}

// A loop's history is all of its spells, whichever wobbles they're in.
fn list_sightings(histories: [List<Spell>]) -> List<Sighting> {
  proved require every history in histories { spells.are_in_order(history) }
  claim groups.are_in_order(result) and are_from(result, histories)
  claim sights_everything(result, histories)

  var sightings = List<Sighting>()
  for loop_index, history in histories {
    invariant groups.are_in_order(sightings)
      and every each in sightings { each.loop_index < loop_index }

    for spell in history { sightings.push(Sighting { loop_index, spell }) }
  }

  sightings
}

fn investigate(group: [Sighting], histories: [List<Spell>], trends: [MendedTrend]) -> Wobble {
  proved require are_real(group, trends) and not group.is_empty()
  proved require histories.size == trends.size
  proved require every history in histories { spells.are_in_order(history) }
  proved require groups.share_period(group) and groups.are_in_order(group)
  claim promises.is_ranked(result.suspects) and promises.is_honest_about_starts(result.suspects)
  claim promises.has_one_period(result) and promises.lists_loops_once(result)
  claim every each in group { has_sighting(result, each) }
  claim every each in result.suspects { comes_from(each.finding, each.loop_index, group) }
  claim every each in result.suspects { knows_its_past(each.finding, each.loop_index, histories) }
  claim every suspect in result.suspects {
    promises.is_fair(suspect.finding, suspect.loop_index, trends)
  }

  var span = group[0].spell.span(), minutes = 0, count = 0
  for each in group {
    span = span.joined(each.spell.span())
    minutes += each.spell.span().minutes()
    count += each.spell.cycles.size
  }

  wobble = Wobble {
    suspects: ranking.rank(examine_each(group, histories, trends)),
    span,
    period: minutes * 60 / count,
  }

  proof stay_in_time(wobble, group)
  wobble
}

// A loop may have several spells in one wobble, and gets one finding for them all.
fn examine_each(
  group: [Sighting],
  histories: [List<Spell>],
  trends: [MendedTrend],
) -> List<Member> {
  proved require are_real(group, trends) and groups.are_in_order(group)
  proved require histories.size == trends.size
  proved require every history in histories { spells.are_in_order(history) }
  claim every member in result { promises.is_fair(member.finding, member.loop_index, trends) }
  claim every each in group {
    any member in result {
      member.loop_index == each.loop_index and member.finding.spells.has(each.spell)
    }
  }

  claim every member in result { comes_from(member.finding, member.loop_index, group) }
  claim every member in result { knows_its_past(member.finding, member.loop_index, histories) }
  claim result.all_distinct(member => member.loop_index)

  var members = List<Member>()
  for loop_index, trend in trends {
    invariant members.all_distinct(member => member.loop_index)
    invariant every member in members { member.loop_index < loop_index }
    invariant every each in group {
      each.loop_index >= loop_index or any member in members {
        member.loop_index == each.loop_index and member.finding.spells.has(each.spell)
      }
    }

    own = group.filter(each => each.loop_index == loop_index).map(each => each.spell)
    prove every each in group { each.loop_index != loop_index or own.has(each.spell) }
    if own.is_empty() { continue }
    finding = findings.examine(trend, own, histories[loop_index])
    members.push(Member { loop_index, finding })
  }

  members
}

// The rest is proof. It carries what's known of the sightings over to the wobbles made from them.

spec fn are_real(sightings: [Sighting], trends: [MendedTrend]) -> Bool {
  every each in sightings {
    each.loop_index < trends.size and spells.is_real(each.spell, trends[each.loop_index])
  }
}

spec fn are_from(sightings: [Sighting], histories: [List<Spell>]) -> Bool {
  every each in sightings {
    each.loop_index < histories.size
      and any spell in histories[each.loop_index] { identical(spell, each.spell) }
  }
}

spec fn sights_everything(sightings: [Sighting], histories: [List<Spell>]) -> Bool {
  opaque
  every loop_index, history in histories {
    every spell in history { sightings.has(Sighting { loop_index, spell }) }
  }
}

// Each of the finding's spells is one of the group's sightings of that loop.
spec fn comes_from(finding: Finding, loop_index: Size, group: [Sighting]) -> Bool {
  every spell in finding.spells { group.has(Sighting { loop_index, spell }) }
}

spec fn knows_its_past(finding: Finding, loop_index: Size, histories: [List<Spell>]) -> Bool {
  loop_index < histories.size
    and starts.knows_its_past(finding.start, finding.span.from, histories[loop_index])
}

spec fn has_sighting(wobble: Wobble, sighting: Sighting) -> Bool {
  opaque
  any suspect in wobble.suspects {
    suspect.loop_index == sighting.loop_index and suspect.finding.spells.has(sighting.spell)
  }
}

proof fn stay_in_time(wobble: Wobble, group: [Sighting]) {
  require groups.share_period(group)
  require every each in wobble.suspects { comes_from(each.finding, each.loop_index, group) }
  claim promises.has_one_period(wobble)
}

proof fn stay_apart(one: Wobble, ours: [Sighting], other: Wobble, theirs: [Sighting]) {
  require groups.are_apart(ours, theirs)
  require every each in one.suspects { comes_from(each.finding, each.loop_index, ours) }
  require every each in other.suspects { comes_from(each.finding, each.loop_index, theirs) }
  claim promises.share_no_cycle(one, other)
}

proof fn stay_afresh(one: Wobble, other: Wobble, theirs: [Sighting], histories: [List<Spell>]) {
  require every each in one.suspects { knows_its_past(each.finding, each.loop_index, histories) }
  require every each in other.suspects { comes_from(each.finding, each.loop_index, theirs) }
  require are_from(theirs, histories)
  claim promises.begins_afresh(one, other)
}

proof fn stay_spared(wobble: Wobble, trends: [MendedTrend]) {
  require every suspect in wobble.suspects {
    ranking.is_scored(suspect) and promises.is_fair(suspect.finding, suspect.loop_index, trends)
  }

  claim every suspect in wobble.suspects { promises.is_spared(suspect, trends[suspect.loop_index]) }
}

proof fn stay_found(
  trends: [MendedTrend],
  histories: [List<Spell>],
  sightings: [Sighting],
  found: [Wobble],
) {
  require histories.size == trends.size and every loop_index, trend in trends {
    every run: List<Cycle> {
      if spells.is_oscillation(trend, run) { spells.counts_any(histories[loop_index], run) }
    }
  }

  require sights_everything(sightings, histories)
  require every each in sightings {
    any wobble in found { has_sighting(wobble, each) }
  }

  claim promises.misses_nothing(found, trends)

  prove every loop_index, history in histories {
    every spell in history {
      any wobble in found { has_sighting(wobble, Sighting { loop_index, spell }) }
    }
  }
}

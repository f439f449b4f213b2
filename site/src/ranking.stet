// Ranks the loops of one wobble by how likely each is to be driving the rest.
import ./findings { Finding }
import ./starts

// What's wrong inside a loop counts for most. Being first is weaker evidence than it seems, since
// some other upset may have moved a loop just before the wobble reached it.
pub table Clue | points: Int | label: Str {
  sticks       | 60          | "Its valve sticks"
  amplifies    | 45          | "Its controller amplifies the swing"
  first        | 25          | "It began first"
  early        | 10          | "It began within a cycle of the first"
  largest      | 20          | "It has the largest swing"
  square       | 10          | "Its wave is still square"
}

pub const most_points =
  [Clue.sticks, Clue.first, Clue.largest, Clue.square].sum(clue => clue.points)

// A finding, and the position of its loop in the list of trends.
pub data Member { loop_index: Size, finding: Finding }

pub data Suspect {
  key loop_index: Size,
  finding: Finding,
  delay: Int?,  // How many minutes after the first loop it began, if anyone can tell who was first.
  clues: List<Clue>,
}

pub fn Suspect.points(self) -> Int { @clues.sum(clue => clue.points) }

// The points for a fault go with the verdict that names it, and no clue counts twice.
pub spec fn is_scored(suspect: Suspect) -> Bool {
  (clues, verdict) = (suspect.clues, suspect.finding.verdict)
  clues.has(:sticks) == (verdict == :sticking)
    and clues.has(:amplifies) == (verdict == :tuning)
    and suspect.points() == Clue.all.sum(clue => if clues.has(clue) { clue.points } else { 0 })
}

// It has no delay, and no points for when it began.
pub spec fn is_untimed(suspect: Suspect) -> Bool {
  suspect.delay is none and not suspect.clues.has(:first) and not suspect.clues.has(:early)
}

// The likeliest source comes first. A tie goes to the loop that began sooner, if that's known, and
// otherwise they stay in the order that they were given.
pub fn rank(members: [Member]) -> List<Suspect> {
  claim result.size == members.size
  claim result.all_distinct(each => each.loop_index)
    == members.all_distinct(each => each.loop_index)
  claim every suspect in result { is_scored(suspect) }
  claim if any each in members { starts.is_too_soon(each.finding.start, each.finding.period) } {
    every suspect in result { is_untimed(suspect) }
  } else {
    every suspect in result { suspect.delay is not none }
  }

  claim every i in 1..result.size { result[i - 1].points() >= result[i].points() }
  claim every suspect in result {
    any member in members {
      member.loop_index == suspect.loop_index and identical(member.finding, suspect.finding)
    }
  }

  claim every member in members {
    any suspect in result {
      member.loop_index == suspect.loop_index and identical(member.finding, suspect.finding)
    }
  }

  is_timed = members.all(member => member.finding.start.doubt is none)
  members
    .map(member => weigh(member, members, is_timed))
    .sorted_by(each => (-each.points(), each.delay else 0))
}

fn weigh(member: Member, members: [Member], is_timed: Bool) -> Suspect {
  claim result.loop_index == member.loop_index and identical(result.finding, member.finding)
  claim is_scored(result)
  claim if is_timed { result.delay is not none } else { is_untimed(result) }
  claim result.clues.has(:first)
    == (is_timed
      and every other in members { member.finding.start.minute <= other.finding.start.minute })

  finding = member.finding
  var earliest = finding.start.minute
  for other in members { earliest = min(earliest, other.finding.start.minute) }
  delay = finding.start.minute - earliest

  // Saying this before the clues are gathered makes the proof much quicker.
  prove (delay == 0)
    == every other in members { finding.start.minute <= other.finding.start.minute }

  var clues = List<Clue>()
  if finding.verdict == :sticking { clues.push(:sticks) }
  if finding.verdict == :tuning { clues.push(:amplifies) }
  if is_timed and delay == 0 { clues.push(:first) }
  if is_timed and 0 < delay * 60 <= finding.period { clues.push(:early) }
  if members.all(other => other.finding.measured.swing <= finding.measured.swing) {
    clues.push(:largest)
  }

  if finding.measured.shape == :square { clues.push(:square) }

  Suspect {
    loop_index: member.loop_index,
    finding,
    delay: if is_timed { delay } else { none },
    clues,
  }
}

// Ranks the loops of one wobble by how likely each is to be driving the rest.
import ./findings { Finding }

// What's wrong inside a loop counts for most. Being first is weaker evidence than it seems, since
// some other upset may have moved a loop just before the wobble reached it.
pub table Clue | points: Int | label: Str {
  sticks       | 60          | "Its valve sticks"
  amplifies    | 45          | "Its controller amplifies the swing"
  first        | 25          | "It began first"
  early        | 10          | "It began within a cycle of the first"
  largest      | 20          | "It has the largest swing"
  square       | 10          | "Its wave is still square"
}

pub const most_points =
  [Clue.sticks, Clue.first, Clue.largest, Clue.square].sum(clue => clue.points)

// A finding, and the position of its loop in the list of trends.
pub data Member { loop_index: Size, finding: Finding }

pub data Suspect {
  key loop_index: Size,
  finding: Finding,
  delay: Int,  // How many minutes after the first loop it began.
  clues: List<Clue>,
}

pub fn Suspect.points(self) -> Int { @clues.sum(clue => clue.points) }

// The points for a fault go with the verdict that names it, and no clue counts twice.
pub spec fn is_scored(suspect: Suspect) -> Bool {
  (clues, verdict) = (suspect.clues, suspect.finding.verdict)
  clues.has(:sticks) == (verdict == :sticking)
    and clues.has(:amplifies) == (verdict == :tuning)
    and suspect.points() == Clue.all.sum(clue => if clues.has(clue) { clue.points } else { 0 })
}

// The likeliest source comes first, and a tie goes to the loop that began sooner.
pub fn rank(members: [Member]) -> List<Suspect> {
  claim result.size == members.size
  claim result.all_distinct(each => each.loop_index)
    == members.all_distinct(each => each.loop_index)
  claim every suspect in result { is_scored(suspect) }
  claim every i in 1..result.size { result[i - 1].points() >= result[i].points() }
  claim every suspect in result {
    any member in members {
      member.loop_index == suspect.loop_index and identical(member.finding, suspect.finding)
    }
  }

  claim every member in members {
    any suspect in result {
      member.loop_index == suspect.loop_index and identical(member.finding, suspect.finding)
    }
  }

  members.map(member => weigh(member, members)).sorted_by(each => (-each.points(), each.delay))
}

fn weigh(member: Member, members: [Member]) -> Suspect {
  claim result.loop_index == member.loop_index and identical(result.finding, member.finding)
  claim is_scored(result)
  claim result.clues.has(:first)
    == every other in members { member.finding.began <= other.finding.began }

  finding = member.finding
  var earliest = finding.began
  for other in members { earliest = min(earliest, other.finding.began) }
  delay = finding.began - earliest

  var clues = List<Clue>()
  if finding.verdict == :sticking { clues.push(:sticks) }
  if finding.verdict == :tuning { clues.push(:amplifies) }
  if delay == 0 { clues.push(:first) } else if delay * 60 <= finding.period() { clues.push(:early) }
  if members.all(other => other.finding.measured.swing <= finding.measured.swing) {
    clues.push(:largest)
  }

  if finding.measured.shape == :square { clues.push(:square) }

  Suspect { loop_index: member.loop_index, finding, delay, clues }
}

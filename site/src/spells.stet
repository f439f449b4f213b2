// Finds spells of oscillation: runs of several complete cycles that keep time.
import ./cycles { Cycle }
import ./mended { MendedTrend, is_stretch, is_unbroken }
import ./noise { Noise }
import ./swings
import ./trend { Span }

pub const least_cycles = 5

// Other files can't build or change a Spell, so whatever the page calls an oscillation keeps these.
pub type Spell { pub readonly cycles: List<Cycle> }
  // There are several cycles.
  claim @cycles.size >= 5
  // Each begins where the one before it ended, so none is skipped or counted twice.
  claim every i in 1..@cycles.size { @cycles[i - 1].to == @cycles[i].from }
  // None lasts over a third longer than any other.
  claim every a in @cycles {
    every b in @cycles { 3 * (a.to - a.from) <= 4 * (b.to - b.from) }
  }

pub fn Spell.span(self) -> Span {
  claim every cycle in @cycles { result.from <= cycle.from and cycle.to <= result.to }

  Span { from: @cycles[0].from, to: @cycles[@cycles.size - 1].to }
}

// The mean length of a cycle, in seconds.
pub fn Spell.period(self) -> Int { @span().minutes() * 60 / @cycles.size }

// Where a spell begins and ends, and its period, for claims that mustn't lean on the code above.
pub spec fn start(spell: Spell) -> Int { spell.cycles[0].from }

pub spec fn end(spell: Spell) -> Int { spell.cycles[spell.cycles.size - 1].to }

pub spec fn mean_seconds(spell: Spell) -> Int {
  60 * (end(spell) - start(spell)) / spell.cycles.size
}

// Each spell ends before any later one begins.
pub spec fn are_in_order(spells: [Spell]) -> Bool {
  every j in 0..spells.size {
    every i in 0..j { end(spells[i]) <= start(spells[j]) }
  }
}

pub proof fn cycles_are_in_order(spells: [Spell]) {
  require not spells.is_empty() and are_in_order(spells)

  spec (counted, last) = (spells.flat_map(spell => spell.cycles), spells.size - 1)
  claim every i in 1..counted.size { counted[i - 1].to <= counted[i].from }
  claim counted.size > 0 and counted[counted.size - 1].to == end(spells[last])

  if last > 0 { cycles_are_in_order(spells[..last]) }
}

// Five cycles of one stretch, end to end, that keep time.
pub spec fn is_oscillation(trend: MendedTrend, run: [Cycle]) -> Bool {
  any stretch: Span {
    is_stretch(trend, stretch) and oscillates(trend, stretch, run)
  }
}

spec fn oscillates(trend: MendedTrend, stretch: Span, run: [Cycle]) -> Bool {
  run.size == 5
    and every cycle in run { swings.is_cycle(trend, stretch, cycle) }
    and every i in 1..5 { run[i - 1].to == run[i].from }
    and are_regular(run)
}

// Each of its cycles is complete, and has no gap from the minute before it to the minute after.
pub spec fn is_real(spell: Spell, trend: MendedTrend) -> Bool {
  every cycle in spell.cycles {
    cycles.is_complete(cycle, trend)
      and is_unbroken(trend, cycle.from - 1, cycle.to)
      and is_of_a_stretch(cycle, trend)
  }
}

// It's a cycle by the readings of one stretch alone.
spec fn is_of_a_stretch(cycle: Cycle, trend: MendedTrend) -> Bool {
  opaque
  any stretch: Span {
    is_stretch(trend, stretch) and swings.is_cycle(trend, stretch, cycle)
  }
}

pub fn find_spells(trend: MendedTrend) -> List<Spell> {
  claim every spell in result { is_real(spell, trend) }

  // No stretch of time is in two spells.
  claim are_in_order(result)

  // No oscillation is missed, though a spell may leave out some of its cycles.
  claim every run: List<Cycle> {
    if is_oscillation(trend, run) { counts_any(result, run) }
  }

  level = noise.measure(trend)
  var spells = List<Spell>()
  stretches = trend.stretches()
  for at, stretch in stretches {
    invariant every spell in spells { at > 0 and end(spell) < stretches[at - 1].to }
    invariant every i in 0..at {
      every run: List<Cycle> {
        if oscillates(trend, stretches[i], run) { counts_any(spells, run) }
      }
    }

    spells.append(find_in(trend, stretch, level))
  }

  spells
}

fn find_in(trend: MendedTrend, stretch: Span, level: Noise) -> List<Spell> {
  proved require is_stretch(trend, stretch) and level == noise.measure(trend)
  claim every spell in result { is_real(spell, trend) }
  claim every spell in result { stretch.from < start(spell) and end(spell) < stretch.to }
  claim are_in_order(result)
  claim every run: List<Cycle> {
    if oscillates(trend, stretch, run) { counts_any(result, run) }
  }

  found = cycles.find_cycles(trend, stretch, level)
  prove every run: List<Cycle> {
    if oscillates(trend, stretch, run) {
      any i in 0..found.size - 4 { run == found[i..i + 5] }
    }
  } by {
    is_slice(run, found)
  }

  gather(found)
}

// Only one cycle begins where another ends, so a run of them is side by side in the list.
proof fn is_slice(run: [Cycle], found: [Cycle]) {
  require run.size == 5 and every cycle in run { found.has(cycle) }
  require every i in 1..5 { run[i - 1].to == run[i].from }
  require every i in 1..found.size { found[i - 1].to == found[i].from }
  claim any i in 0..found.size - 4 { run == found[i..i + 5] }

  prove every j in 0..found.size {
    every i in 0..j { found[i].to <= found[j].from }
  }

  if found.find(run[0]) is some(at) {
    prove every k in 0..5 { at + k < found.size and found[at + k] == run[k] }
    prove run == found[at..at + 5]
  }
}

spec fn are_regular(run: [Cycle]) -> Bool {
  every a in run {
    every b in run { 3 * (a.to - a.from) <= 4 * (b.to - b.from) }
  }
}

pub spec fn counts_any(spells: [Spell], run: [Cycle]) -> Bool {
  any spell in spells {
    any cycle in run { spell.cycles.has(cycle) }
  }
}

fn gather(found: [Cycle]) -> List<Spell> {
  proved require every i in 1..found.size { found[i - 1].to == found[i].from }
  claim every spell in result {
    every cycle in spell.cycles { found.has(cycle) }
  }

  claim are_in_order(result)

  // Five regular cycles in a row are never all left out.
  claim every i in 0..found.size - 4 {
    if are_regular(found[i..i + 5]) { counts_any(result, found[i..i + 5]) }
  }

  prove every j in 0..found.size {
    every i in 0..j { found[i].to <= found[j].from }
  }

  var spells = List<Spell>(), first: Size = 0
  while first < found.size {
    invariant first <= found.size and are_in_order(spells)
    invariant every spell in spells { first > 0 and end(spell) <= found[first - 1].to }
    invariant every i in 0..min(first, found.size - 4) {
      if are_regular(found[i..i + 5]) { counts_any(spells, found[i..i + 5]) }
    }

    var count = count_regular(found[first..])
    if count < least_cycles {
      first += 1
      continue
    }

    // A lopsided first cycle is passed over if it would cut the spell short. Only one is, or a
    // period that kept growing could lose any number of regular cycles.
    without_first = count_regular(found[first + 1..])
    if without_first > count { (first, count) = (first + 1, without_first) }
    spells.push(Spell { cycles: found[first..first + count].list() })
    first += count
  }

  spells
}

// How many cycles at the start of the list keep time with each other.
fn count_regular(run: [Cycle]) -> Size {
  claim result <= run.size
  claim are_regular(run[..result])
  claim result == run.size or not are_regular(run[..result + 1])

  first = run.first() else return 0
  var shortest = first.minutes(), longest = first.minutes()
  for i, cycle in run {
    invariant any seen in run[..max(i, 1)] { seen.minutes() == shortest }
    invariant any seen in run[..max(i, 1)] { seen.minutes() == longest }
    invariant every earlier in run[..i] { shortest <= earlier.minutes() <= longest }

    shortest = min(shortest, cycle.minutes())
    longest = max(longest, cycle.minutes())
    if 3 * longest > 4 * shortest { return i }
  }

  run.size
}

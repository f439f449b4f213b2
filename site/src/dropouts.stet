// Holds the last good value through a brief dropout, as a control system does.

const most_held_minutes = 10

// `cells` is one column of a file, with none at each minute that's lost. In the result, none is a
// minute that's lost and isn't held.
pub fn hold<T: Copy + Equal + Owned>(cells: [T?]) -> List<T?> {
  claim result.size == cells.size
  claim fills_dropouts(cells, result, cells.size) and changes_only_dropouts(cells, result)
  claim every t, value in result { (value is none) == stays_lost(cells, t) }

  // A good cell is never replaced, and no value is held for more than ten minutes.
  claim every t, cell in cells { cell is none or result[t] == cell }
  claim every t, value in result {
    value is none or any read in max(t - 10, 0)..=t { cells[read] == value }
  }

  var filled = cells.list(), last_good: Size? = none
  for minute, cell in cells {
    invariant if last_good is some(before) { before < minute and cells[before] is not none }
    invariant every t in (last_good else -1) + 1..minute { cells[t] is none }

    // A dropout is filled at the good cell that ends it, so one at the end of the file never is.
    invariant fills_dropouts(cells, filled, minute) and changes_only_dropouts(cells, filled)

    if cell is none { continue }
    if last_good is some(before) and minute - before - 1 <= most_held_minutes {
      filled[before + 1..minute].fill(cells[before])
    }

    last_good = minute
  }

  filled
}

// The minutes that were lost in `cells`, and have a value in `filled`.
pub fn held_minutes<T>(cells: [T?], filled: [T?]) -> Set<Size> {
  require filled.size == cells.size
  claim every t, cell in cells { result.has(t) == (cell is none and filled[t] is not none) }

  var held = Set<Size>()
  for minute, cell in cells {
    if cell is none and filled[minute] is not none { held.add(minute) }
  }

  held
}

// It's lost, and isn't held.
pub spec fn stays_lost<T>(cells: [T?], minute: Int) -> Bool {
  cells[minute] is none and not is_in_dropout(cells, minute)
}

// Each brief dropout that's over by `end` has the value before it.
spec fn fills_dropouts<T: Equal>(cells: [T?], filled: [T?], end: Int) -> Bool {
  every after in 0..end {
    every before in 0..after {
      if is_brief(cells, before, after) {
        every t in before + 1..after { filled[t] == cells[before] }
      }
    }
  }
}

spec fn changes_only_dropouts<T: Equal>(cells: [T?], filled: [T?]) -> Bool {
  every t, cell in cells { filled[t] == cell or is_in_dropout(cells, t) }
}

spec fn is_in_dropout<T>(cells: [T?], minute: Int) -> Bool {
  any before in 0..minute {
    any after in minute + 1..cells.size { is_brief(cells, before, after) }
  }
}

// Two good cells have only lost minutes between them, and ten at most. That's README.md's limit,
// written out so that changing it in the code breaks a proof.
spec fn is_brief<T>(cells: [T?], before: Int, after: Int) -> Bool {
  cells[before] is not none
    and cells[after] is not none
    and after - before - 1 <= 10
    and every t in before + 1..after { cells[t] is none }
}

// Works out which wobble the engineer is looking at.
import ./trend { Length }
import ./viewport { Viewport }
import ./wobbles { Wobble }

// In a view that's wider than this, single cycles are too small to study.
const widest_seconds = 3 * 24 * 3600

pub fn is_close(window: Viewport) -> Bool { window.seconds <= widest_seconds }

// Of the wobbles in view, it prefers one that has the selected loop swinging in view, then the one
// that was opened, and then the one that fills most of the screen.
pub fn wobble_in(window: Viewport, found: [Wobble], selected: Size?, opened: Size?) -> Size? {
  if not is_close(window) { return none }
  view = window.span()
  visible = List.filled_by(found.size, i => i).filter(i => found[i].span.overlaps(view))
  best = try visible.max_by(i => {
    has_selected = selected is some(index)
      and found[i].suspect(index) is some(suspect)
      and suspect.finding.span.overlaps(view)
    minutes = found[i].span.overlap(view)?.minutes() else 0
    (has_selected, opened == i, minutes * found[i].suspects.size)
  })

  best
}

// A view from a little before the wobble, until the last loop to join it has swung a few times. If
// that's too wide to be ranked, it's as much as can be, with this loop's first cycle in it.
pub fn opening_of(wobble: Wobble, loop_index: Size, all_minutes: Length) -> Viewport {
  first = wobble.began()
  last = wobble.suspects.map(suspect => suspect.finding.start.minute).max()
    else panic("a wobble has a loop")
  cycle = wobble.period / 60
  var end = min(last + 6 * cycle, first + 20 * cycle)

  // A faint wave may only be counted long after it began.
  for suspect in wobble.suspects { end = max(end, suspect.finding.span.from + cycle) }

  own = wobble.suspect(loop_index) else panic("the loop is in this wobble")
  widest = widest_seconds / 60
  least_end = min(end, own.finding.span.from + min(6 * cycle, widest))
  from = max(first - 2 * cycle, least_end - widest)
  viewport.whole(all_minutes).showing(from, min(end, from + widest))
}

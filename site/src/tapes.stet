// Collects one loop's cells as a file is read, and turns them into its trend.
import ./dropouts { held_minutes, hold, stays_lost }
import ./trend { Channel, Reading, Trend }

// One loop's four columns so far, with none at each minute that's lost.
pub type Tape {
  target: List<Reading?> = [],
  measured: List<Reading?> = [],
  command: List<Reading?> = [],
  is_manual: List<Bool?> = [],
}

pub fn Tape.new() -> Tape { Tape {} }

pub fn Tape.minutes(self) -> Size { @measured.size }

// The minutes that have no row are lost in every column.
pub fn Tape.skip_to(edit self, minute: Int) {
  claim @measured.size == max(old @measured.size, minute)

  while @measured.size < minute {
    @target.push(none)
    @measured.push(none)
    @command.push(none)
    @is_manual.push(none)
  }
}

pub fn Tape.record(
  edit self,
  target: Reading?,
  measured: Reading?,
  command: Reading?,
  is_manual: Bool?,
) {
  @target.push(target)
  @measured.push(measured)
  @command.push(command)
  @is_manual.push(is_manual)
}

pub fn Tape.finish(self) -> Trend {
  claim result.minutes() == @measured.size
  claim every t, is_gap in result.in_gap {
    is_gap
      == (stays_lost(@target, t)
        or stays_lost(@measured, t)
        or stays_lost(@command, t)
        or stays_lost(@is_manual, t))
  }

  claim is_true_to(@target, result.target)
  claim is_true_to(@measured, result.measured)
  claim is_true_to(@command, result.command)

  (target, measured, command) = (hold(@target), hold(@measured), hold(@command))
  is_manual = hold(@is_manual)
  whole = trend.Span { from: 0, to: measured.size }
  Trend {
    target: channel_of(@target, target),
    measured: channel_of(@measured, measured),
    command: channel_of(@command, command),
    in_gap: List.filled_by(measured.size, t => {
      target[t] is none or measured[t] is none or command[t] is none or is_manual[t] is none
    }),
    manual: trend.runs(is_manual.map(mode => mode == true), true, whole),
  }
}

// `filled` is `cells` with its dropouts held. What's still lost is in a gap, so any value will do.
fn channel_of(cells: [Reading?], filled: [Reading?]) -> Channel {
  Channel { signal: filled.map(reading => reading else 0), held: held_minutes(cells, filled) }
}

// A good cell is never replaced or called held. A lost one that has a value is called held, and
// that value was read in the ten minutes before.
spec fn is_true_to(cells: [Reading?], channel: Channel) -> Bool {
  Channel { signal, held } = channel
  every t, cell in cells {
    if cell is some(reading) {
      signal[t] == reading and not held.has(t)
    } else {
      stays_lost(cells, t)
        or (held.has(t) and any read in max(t - 10, 0)..t { cells[read] == signal[t] })
    }
  }
}

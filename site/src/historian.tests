import ./plant { Loop }
import ./stories { week_minutes }
import ./trend { Channel }
import ./waves

// A quiet plant, in which FC-101's week begins with this trend.
pub data OneLoop { opening: Trend }

pub OneLoop is Historian {
  fn trends(self, _story: Story) -> List<Trend> {
    first = Trend {
      target: prolonged(@opening.target),
      measured: prolonged(@opening.measured),
      command: prolonged(@opening.command),
      in_gap: List.filled(week_minutes, false),
      manual: @opening.manual,
    }

    quiet = waves.measuring(waves.flat(week_minutes))
    [first] + List.filled(Loop.all.size - 1, quiet)
  }
}

// Stays at its last reading for the rest of the week.
fn prolonged(channel: Channel) -> Channel {
  signal = channel.signal
  Channel { signal: List.filled_by(week_minutes, t => signal[min(t, signal.size - 1)]) }
}

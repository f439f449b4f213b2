// The search's own copy of a trend, in which strays have been replaced.
import ./trend { Channel, Reading, Span, Trend, is_run, runs }

// At the `unread` minutes, the value stands in for a reading that was lost or was a stray.
pub data MendedChannel { signal: List<Reading>, unread: Set<Size> }

// Its gaps and its times in manual are those of the recorded trend.
pub data MendedTrend {
  target: MendedChannel,
  measured: MendedChannel,
  command: MendedChannel,
  in_gap: List<Bool>,
  manual: List<Span>,
}
  where target.signal.size == in_gap.size
    and measured.signal.size == in_gap.size
    and command.signal.size == in_gap.size

// Takes every reading at its word, for a trend that can't have had a glitch. Any other goes through
// strays.stet.
pub fn trusting(recorded: Trend) -> MendedTrend {
  MendedTrend {
    target: unchanged(recorded.target),
    measured: unchanged(recorded.measured),
    command: unchanged(recorded.command),
    in_gap: recorded.in_gap,
    manual: recorded.manual,
  }
}

pub fn unchanged(channel: Channel) -> MendedChannel {
  MendedChannel { signal: channel.signal, unread: channel.held }
}

pub fn MendedTrend.minutes(self) -> Size { @in_gap.size }

pub fn MendedTrend.span(self) -> Span { Span { from: 0, to: @minutes() } }

// The stretches between gaps.
pub fn MendedTrend.stretches(self) -> List<Span> { runs(@in_gap, false, @span()) }

// How many minutes of `during` aren't in a gap.
pub fn MendedTrend.minutes_read(self, during: Span) -> Size {
  @in_gap[during.from..during.to].count(is_missing => not is_missing)
}

// The stretch that has this minute.
pub fn MendedTrend.stretch_at(self, minute: Size) -> Span {
  require minute < @minutes() and not @in_gap[minute]
  claim is_stretch(self, result) and result.has(minute)

  var from = minute, to = minute + 1
  while from > 0 and not @in_gap[from - 1] { from -= 1 }
  while to < @minutes() and not @in_gap[to] { to += 1 }
  Span { from, to }
}

pub fn MendedTrend.is_manual_at(self, minute: Int) -> Bool { @manual.any(span => span.has(minute)) }

pub fn MendedTrend.is_ever_manual(self, during: Span) -> Bool {
  @manual.any(span => span.overlaps(during))
}

// Every minute from `first` to `last` has a reading.
pub spec fn is_unbroken(trend: MendedTrend, first: Int, last: Int) -> Bool {
  0 <= first and last < trend.minutes() and every t in first..=last { not trend.in_gap[t] }
}

// It runs from one gap, or the trend's start, to the next gap or the trend's end.
pub spec fn is_stretch(trend: MendedTrend, span: Span) -> Bool {
  is_run(trend.in_gap, false, Span { from: 0, to: trend.minutes() }, span)
}

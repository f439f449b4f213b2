// What a plant's historian records about one control loop, once a minute.

// Signals are whole hundredths of a percent of the instrument's range, so that rules are exact.
pub const full_scale = 10_000
pub type Reading = Int where 0 <= it <= full_scale

// The minutes from `from` up to, but not including, `to`.
pub data Span { from: Size, to: Size } where from <= to

pub fn Span.minutes(self) -> Size { @to - @from }

pub fn Span.has(self, minute: Int) -> Bool { @from <= minute < @to }

// The minutes that are in both spans, or none if there aren't any.
pub fn Span.overlap(self, other: Span) -> Span? {
  claim every minute: Int {
    (@has(minute) and other.has(minute)) == (result is some(both) and both.has(minute))
  }

  claim if result is some(both) { both.from < both.to }

  (from, to) = (max(@from, other.from), min(@to, other.to))
  if from < to { Span { from, to } } else { none }
}

pub fn Span.overlaps(self, other: Span) -> Bool { @overlap(other) is not none }

// The shortest span that covers both.
pub fn Span.joined(self, other: Span) -> Span {
  Span { from: min(@from, other.from), to: max(@to, other.to) }
}

pub data Trend {
  target: List<Reading>,
  measured: List<Reading>,
  command: List<Reading>,
  manual: List<Span> = [],  // When an operator set the command, and the controller was off.
} where target.size == measured.size and command.size == measured.size

pub fn Trend.is_manual_at(self, minute: Int) -> Bool { @manual.any(span => span.has(minute)) }

pub fn Trend.is_ever_manual(self, during: Span) -> Bool {
  @manual.any(span => span.overlaps(during))
}

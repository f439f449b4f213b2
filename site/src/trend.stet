// What a plant's historian records about one control loop, once a minute.

// Signals are whole hundredths of a percent of the instrument's range, so that rules are exact.
pub const full_scale = 10_000
pub type Reading = Int where 0 <= it <= full_scale

// The page shows from an hour to a week of trends.
pub const most_minutes = 7 * 24 * 60
pub type Length = Int where 60 <= it <= most_minutes

// The minutes from `from` up to, but not including, `to`.
pub data Span { from: Size, to: Size } where from <= to

pub fn Span.minutes(self) -> Size { @to - @from }

pub fn Span.has(self, minute: Int) -> Bool { @from <= minute < @to }

// The minutes that are in both spans, or none if there aren't any.
pub fn Span.overlap(self, other: Span) -> Span? {
  claim every minute: Int {
    (@has(minute) and other.has(minute)) == (result is some(both) and both.has(minute))
  }

  claim if result is some(both) { both.from < both.to }

  (from, to) = (max(@from, other.from), min(@to, other.to))
  if from < to { Span { from, to } } else { none }
}

pub fn Span.overlaps(self, other: Span) -> Bool { @overlap(other) is not none }

// The shortest span that covers both.
pub fn Span.joined(self, other: Span) -> Span {
  Span { from: min(@from, other.from), to: max(@to, other.to) }
}

// One of a loop's three signals. At the `held` minutes it was lost in a brief dropout, and has its
// last good value.
pub data Channel { signal: List<Reading>, held: Set<Size> = Set() }

// A trend as it was recorded, strays and all, which is what the charts draw. The search reads the
// MendedTrend that's made from it.
pub data Trend {
  target: Channel,
  measured: Channel,
  command: Channel,
  in_gap: List<Bool>,       // At these minutes there's no reading, and those three mean nothing.
  manual: List<Span> = [],  // When an operator set the command, and the controller was off.
}
  where target.signal.size == in_gap.size
    and measured.signal.size == in_gap.size
    and command.signal.size == in_gap.size

pub fn Trend.minutes(self) -> Size { @in_gap.size }

// The stretches between gaps, or as much of each as is in `during`.
pub fn Trend.stretches(self, during: Span) -> List<Span> { runs(@in_gap, false, during) }

pub fn Trend.gaps(self, during: Span) -> List<Span> { runs(@in_gap, true, during) }

// The longest runs of minutes in `during` whose flag is `wanted`, in order of time.
pub fn runs(flags: [Bool], wanted: Bool, during: Span) -> List<Span> {
  require during.to <= flags.size
  claim every span in result { is_run(flags, wanted, during, span) }
  claim every span: Span {
    if is_run(flags, wanted, during, span) { result.has(span) }
  }

  claim every j in 0..result.size {
    every i in 0..j { result[i].to < result[j].from }
  }

  // Every chart asks for these as it's dragged, and `find` is much quicker than a loop.
  var found = List<Span>(), at = during.from
  while flags[at..during.to].find(wanted) is some(skipped) {
    invariant during.from <= at <= during.to
    invariant at == during.from or at == during.to or flags[at] != wanted
    invariant every span in found { is_run(flags, wanted, during, span) and span.to <= at }
    invariant every span: Span {
      if is_run(flags, wanted, during, span) and span.from < at { found.has(span) }
    }

    from = at + skipped
    at = from + (flags[from..during.to].find(not wanted) else (during.to - from))
    found.push(Span { from, to: at })
  }

  found
}

pub spec fn is_run(flags: [Bool], wanted: Bool, during: Span, span: Span) -> Bool {
  during.from <= span.from < span.to <= during.to <= flags.size
    and every t in span.from..span.to { flags[t] == wanted }
    and (span.from == during.from or flags[span.from - 1] != wanted)
    and (span.to == during.to or flags[span.to] != wanted)
}

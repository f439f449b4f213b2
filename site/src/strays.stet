// Takes stray readings out of what's searched. The page still draws them, and reads them out.
import ./mended { MendedChannel, MendedTrend, unchanged }
import ./trend { Channel, Span, Trend }

// A reading that leaps by less than 0.6% is too small to make a rise or a fall.
const least_leap = 60

// Five cycles have six peaks, so a leap that's seen six times may be a wave.
const least_peaks = 6

// How far to look for the others, on each side.
const reach_minutes = 12 * 60

// Claims call this, and not `map`, since a proof won't suppose that a call inside a `map` returns.
pub fn mend_all(recorded: [Trend]) -> List<MendedTrend> {
  claim result.size == recorded.size
  claim every i, each in recorded { is_mended_from(each, result[i]) }

  recorded.map(without_strays)
}

// The same trend, with the mean of its neighbors in place of each stray. That mean is marked as
// unread.
fn without_strays(recorded: Trend) -> MendedTrend {
  claim is_mended_from(recorded, result)

  MendedTrend {
    target: mend(recorded.target, recorded.in_gap),
    measured: mend(recorded.measured, recorded.in_gap),
    command: mend(recorded.command, recorded.in_gap),
    in_gap: recorded.in_gap,
    manual: recorded.manual,
  }
}

// A reading that's `height` above both of its neighbors, or below both. Its span includes any
// minutes for which it was held.
data Spike { span: Span, height: Int }

fn mend(channel: Channel, in_gap: [Bool]) -> MendedChannel {
  proved require in_gap.size == channel.signal.size
  claim keeps_the_rest(channel, result)

  var mended = unchanged(channel)
  signal = channel.signal
  spikes = find_spikes(channel, in_gap)
  for at, spike in spikes {
    // The reading before may have been mended, so a good one between two strays isn't a third.
    (from, to) = (spike.span.from, spike.span.to)
    (before, reading, after) = (mended.signal[from - 1], signal[from], signal[to])
    comes_back = (after - before).abs() < min((reading - before).abs(), (reading - after).abs())
    if spike.height >= least_leap and comes_back and not recurs(spikes, at) {
      for minute in from..to {
        mended.signal[minute] = (before + after) / 2
        mended.unread.add(minute)
      }
    }
  }

  mended
}

// In order of time. It leaves out those that are too small to be like any stray.
fn find_spikes(channel: Channel, in_gap: [Bool]) -> List<Spike> {
  proved require in_gap.size == channel.signal.size
  claim every spike in result { stands_out(channel, spike.span, spike.height) }

  Channel { signal, held } = channel
  var spikes = List<Spike>()
  for from in 1..max(signal.size, 1) {
    leap = signal[from] - signal[from - 1]
    if 2 * leap.abs() < least_leap or in_gap[from - 1] or in_gap[from] { continue }

    var to = from + 1
    while to < signal.size and not in_gap[to] and held.has(to) { to += 1 }
    if to == signal.size or in_gap[to] { continue }

    back = signal[from] - signal[to]
    height = if leap > 0 { min(leap, back) } else { min(-leap, -back) }
    if 2 * height >= least_leap { spikes.push(Spike { span: Span { from, to }, height }) }
  }

  spikes
}

// Whether enough spikes near the one at `at`, counting itself, are at least half as tall. Looking
// outward from it finds a wave's other peaks at once.
fn recurs(spikes: [Spike], at: Size) -> Bool {
  spike = spikes[at]
  var alike = 1
  for step in [1, -1] {
    var next = at + step
    while spikes.get(next) is some(other) {
      if (other.span.from - spike.span.from).abs() > reach_minutes { break }
      if 2 * other.height >= spike.height { alike += 1 }
      if alike == least_peaks { return true }
      next += step
    }
  }

  false
}

spec fn is_mended_from(recorded: Trend, mended: MendedTrend) -> Bool {
  mended.in_gap == recorded.in_gap
    and mended.manual == recorded.manual
    and keeps_the_rest(recorded.target, mended.target)
    and keeps_the_rest(recorded.measured, mended.measured)
    and keeps_the_rest(recorded.command, mended.command)
}

// Every minute is just as it was, unless it's marked as unread and shows a single reading that
// stands out by 0.6%. That's README.md's limit, written out so that changing it in the code breaks
// a proof.
spec fn keeps_the_rest(channel: Channel, mended: MendedChannel) -> Bool {
  mended.signal.size == channel.signal.size and every t in 0..channel.signal.size {
    (mended.signal[t] == channel.signal[t] and mended.unread.has(t) == channel.held.has(t))
      or (mended.unread.has(t) and any span: Span { span.has(t) and stands_out(channel, span, 60) })
  }
}

// The span has one reading, which is at least `height` above both of its neighbors, or below both.
spec fn stands_out(channel: Channel, span: Span, height: Int) -> Bool {
  Channel { signal, held } = channel
  0 < span.from < span.to < signal.size
    and every t in span.from + 1..span.to { held.has(t) }
    and (signal[span.from] - height >= max(signal[span.from - 1], signal[span.to])
      or signal[span.from] + height <= min(signal[span.from - 1], signal[span.to]))
}

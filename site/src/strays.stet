// Takes stray readings out of what's searched. The page still draws them, and reads them out.
import ./trend { Held, Reading, Span, Trend }

// A reading that leaps by less than 0.6% is too small to make a rise or a fall.
const least_leap = 60

// Five cycles have six peaks, so a leap that's seen six times may be a wave.
const least_peaks = 6

// How far to look for the others, on each side.
const reach_minutes = 12 * 60

// The same trend, with the mean of its neighbors in place of each stray. That mean is marked as
// held, since it wasn't really read.
pub fn without_strays(trend: Trend) -> Trend {
  claim result.in_gap == trend.in_gap and result.manual == trend.manual
  claim keeps_the_rest(trend.target, trend.held.target, result.target, result.held.target)
  claim keeps_the_rest(trend.measured, trend.held.measured, result.measured, result.held.measured)
  claim keeps_the_rest(trend.command, trend.held.command, result.command, result.held.command)

  target = mend(trend.target, trend.held.target, trend.in_gap)
  measured = mend(trend.measured, trend.held.measured, trend.in_gap)
  command = mend(trend.command, trend.held.command, trend.in_gap)
  Trend {
    ..trend,
    target: target.signal,
    measured: measured.signal,
    command: command.signal,
    held: Held { target: target.held, measured: measured.held, command: command.held },
  }
}

data Column { signal: List<Reading>, held: Set<Size> }

// A reading that's `height` above both of its neighbors, or below both. Its span includes any
// minutes for which it was held.
data Spike { span: Span, height: Int }

fn mend(signal: [Reading], held: Set<Size>, in_gap: [Bool]) -> Column {
  proved require in_gap.size == signal.size
  claim keeps_the_rest(signal, held, result.signal, result.held)

  var mended = Column { signal: signal.list(), held }
  spikes = find_spikes(signal, held, in_gap)
  for at, spike in spikes {
    // The reading before may have been mended, so a good one between two strays isn't a third.
    (from, to) = (spike.span.from, spike.span.to)
    (before, reading, after) = (mended.signal[from - 1], signal[from], signal[to])
    comes_back = (after - before).abs() < min((reading - before).abs(), (reading - after).abs())
    if spike.height >= least_leap and comes_back and not recurs(spikes, at) {
      for minute in from..to {
        mended.signal[minute] = (before + after) / 2
        mended.held.add(minute)
      }
    }
  }

  mended
}

// In order of time. It leaves out those that are too small to be like any stray.
fn find_spikes(signal: [Reading], held: Set<Size>, in_gap: [Bool]) -> List<Spike> {
  proved require in_gap.size == signal.size
  claim every spike in result { stands_out(signal, held, spike.span, spike.height) }

  var spikes = List<Spike>()
  for from in 1..max(signal.size, 1) {
    leap = signal[from] - signal[from - 1]
    if 2 * leap.abs() < least_leap or in_gap[from - 1] or in_gap[from] { continue }

    var to = from + 1
    while to < signal.size and not in_gap[to] and held.has(to) { to += 1 }
    if to == signal.size or in_gap[to] { continue }

    back = signal[from] - signal[to]
    height = if leap > 0 { min(leap, back) } else { min(-leap, -back) }
    if 2 * height >= least_leap { spikes.push(Spike { span: Span { from, to }, height }) }
  }

  spikes
}

// Whether enough spikes near the one at `at`, counting itself, are at least half as tall. Looking
// outward from it finds a wave's other peaks at once.
fn recurs(spikes: [Spike], at: Size) -> Bool {
  spike = spikes[at]
  var alike = 1
  for step in [1, -1] {
    var next = at + step
    while spikes.get(next) is some(other) {
      if (other.span.from - spike.span.from).abs() > reach_minutes { break }
      if 2 * other.height >= spike.height { alike += 1 }
      if alike == least_peaks { return true }
      next += step
    }
  }

  false
}

// Every minute is just as it was, unless it's marked as held and shows a single reading that stands
// out by 0.6%. That's README.md's limit, written out so that changing it in the code breaks a
// proof.
spec fn keeps_the_rest(
  signal: [Reading],
  held: Set<Size>,
  mended: [Reading],
  now_held: Set<Size>,
) -> Bool {
  mended.size == signal.size and every t in 0..signal.size {
    (mended[t] == signal[t] and now_held.has(t) == held.has(t))
      or (now_held.has(t) and any span: Span { span.has(t) and stands_out(signal, held, span, 60) })
  }
}

// The span has one reading, which is at least `height` above both of its neighbors, or below both.
spec fn stands_out(signal: [Reading], held: Set<Size>, span: Span, height: Int) -> Bool {
  0 < span.from < span.to < signal.size
    and every t in span.from + 1..span.to { held.has(t) }
    and (signal[span.from] - height >= max(signal[span.from - 1], signal[span.to])
      or signal[span.from] + height <= min(signal[span.from - 1], signal[span.to]))
}

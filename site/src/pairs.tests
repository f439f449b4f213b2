// Spans as pairs of minutes, so that a test can write `[(10, 30), (30, 50)]`.
import ./cycles { Cycle }
import ./spells { Spell }
import ./trend { Span, Trend }

pub type Pairs = List<(Int, Int)>

pub fn of_spans(spans: [Span]) -> Pairs { spans.map(span => (Int(span.from), Int(span.to))) }

pub fn of_cycles(found: [Cycle]) -> Pairs { of_spans(found.map(cycle => cycle.span())) }

pub fn of_spells(found: [Spell]) -> Pairs { of_spans(found.map(spell => spell.span())) }

pub fn of_gaps(trend: Trend) -> Pairs {
  of_spans(trend.gaps(Span { from: 0, to: trend.minutes() }))
}

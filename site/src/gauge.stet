// An instrument's range, such as "-20 to 60 °C", and the readings that a file's numbers stand for.
import big { Integer }
import ./trend { Reading, full_scale }

// A number just as it's written, which is `digits` times ten to the power of `exponent`.
data Exact { digits: Integer, exponent: Int }

pub type Gauge {
  pub readonly low: F64,
  pub readonly width: F64,
  pub readonly unit: Text,
  ends: (Exact, Exact),
}

pub fn from_zero_to(high: F64, unit: Str) -> Gauge {
  parse("0 to {high} {unit}") else panic("{high} can't be the top of a range")
}

// What might be meant as part of the high end, so that "1,000" isn't read as 1 with a unit.
const numeric = ascii_set("0123456789+-.,eE")

// It's none unless the low end is below the high end. The unit may touch that, as in "100%".
pub fn parse(text: Str) -> Gauge? {
  (before, after) = text.cut_text(" to ")
  (first, rest) = (before.trim(), (try after).trim())
  unit_at = rest.bytes.skip(0, numeric)
  last = try rest.slice(0, unit_at)
  low = try first.to_float()
  width = (try last.to_float()) - low

  // Beyond these, a value couldn't be worked out or printed.
  if not (1e-90 <= width <= 1e300) { return none }
  unit = (try rest.slice(unit_at, rest.size)).trim()
  Gauge { low, width, unit, ends: (try exact(first), try exact(last)) }
}

// The nearest 0.01% of the range, halves up. It's none if that's out of range, or isn't a number.
pub fn Gauge.read(self, text: Str) -> Reading? {
  position = ((try text.to_float()) - @low) / @width * F64(full_scale)

  // Floats are much quicker, but may be on the wrong side of a half or of an end. This is hundreds
  // of times as far out as they can be.
  doubt = 1e-8 * (1.0 + @low.abs() / @width)
  if position < -doubt or position > F64(full_scale) + doubt { return none }
  if doubt < position < F64(full_scale) - doubt
      and (position - position.floor() - 0.5).abs() > doubt {
    return Reading.of(try position.round().to_int())
  }

  @read_exactly(try exact(text))
}

fn Gauge.read_exactly(self, number: Exact) -> Reading? {
  least = min(number.exponent, min(@ends.0.exponent, @ends.1.exponent))
  low = @ends.0.in_units(least)
  (height, width) = (number.in_units(least).sub(low), @ends.1.in_units(least).sub(low))
  if height.negative or height.compare(width) > 0 { return none }
  Reading.of(try (try height.mul_int(full_scale).div_rounded(width, :half_up)).to_int())
}

// `text` is one that reads as a float. As in a Decimal, its exponent may have three digits.
fn exact(text: Str) -> Exact? {
  lower = text.lower_ascii()
  (mantissa, power) = lower.cut('e')
  (whole, fraction) = mantissa.cut('.')
  (places, exponent) = (fraction else "", try (power else "0").to_int())
  if not (-999 <= exponent <= 999) { return none }
  Exact { digits: try Integer.parse_decimal(whole + places), exponent: exponent - places.size }
}

// As a whole number of times ten to the power of `exponent`, which is no greater than its own.
fn Exact.in_units(self, exponent: Int) -> Integer {
  @digits.mul(Integer.from_int(10).pow(@exponent - exponent))
}

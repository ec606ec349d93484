// Exact rescaling of a signal's value.

must not panic

import ./format { Value }

pub type Denominator = Int where it >= 1

// Stands for value * numerator / denominator + offset / offset_denominator.
pub data Scale {
  numerator: Int = 1,
  denominator: Denominator = 1,
  offset: Value = 0,
  offset_denominator: Denominator = 1,
}

// Returns the exact result, rounded half to even. An i128 has room for every result.
pub fn Scale.apply(self, value: Value) -> i128 {
  claim is_half_even(
    result,
    value * @numerator * @offset_denominator + @offset * @denominator,
    @denominator * @offset_denominator,
  )

  // The offset is added before rounding, since an odd one changes which neighbor is even. A whole
  // one is the usual kind, and is spared a second division.
  (scaled, scaled_rest) = divide(value * @numerator, @denominator)
  if @offset_denominator == 1 { return round(scaled + @offset, scaled_rest, @denominator) }

  // The whole sum would overflow over a common denominator, so only the remainders are put over it.
  (offset, offset_rest) = divide(@offset, @offset_denominator)
  common = i128(@denominator) * @offset_denominator
  rest = i128(scaled_rest) * @offset_denominator + i128(offset_rest) * @denominator
  if rest < common {
    round(scaled + offset, rest, common)
  } else {
    round(scaled + offset + 1, rest - common, common)
  }
}

// Any Value times any Int, which leaves just room to add another Value and round up.
type Product = i128
  where -0x7fff_ffff_ffff_ffff_8000_0000_0000_0000
    <= it
    <= 0x7fff_ffff_ffff_fffe_8000_0000_0000_0001

// Returns the quotient, rounded down, and the remainder.
fn divide(top: Product, bottom: Denominator) -> (Product, Int) {
  claim result.0 * bottom + result.1 == top and 0 <= result.1 < bottom

  quotient = top.floor_div(bottom)
  (quotient, Int(top - quotient * bottom))
}

// Rounds below + rest / bottom.
fn round(below: i128, rest: i128, bottom: i128) -> i128 {
  require 0 <= rest < bottom, below < i128.max_value()
  claim is_half_even(result, below * bottom + rest, bottom)

  to_above = bottom - rest
  if rest < to_above or (rest == to_above and below % 2 == 0) { below } else { below + 1 }
}

// Whether `rounded` is within a half of top / bottom, and is even if it's exactly a half away.
pub spec fn is_half_even(rounded: Int, top: Int, bottom: Int) -> Bool {
  twice_error = 2 * (rounded * bottom - top)
  -bottom <= twice_error <= bottom
    and (if twice_error == bottom or twice_error == -bottom { rounded % 2 == 0 })
}

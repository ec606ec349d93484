// Exact rescaling of a signal's value.

must not panic

import ./format { Value }

pub type Denominator = Int where it >= 1

// Stands for value * numerator / denominator + offset.
pub data Scale { numerator: Int = 1, denominator: Denominator = 1, offset: Value = 0 }

// Returns the exact result, rounded half to even. An i128 has room for every result.
pub fn Scale.apply(self, value: Value) -> i128 {
  claim is_half_even(result, value * @numerator + @offset * @denominator, @denominator)

  product = value * @numerator
  quotient = product.floor_div(@denominator)
  twice_remainder = 2 * (product - quotient * @denominator)

  // The offset is added before rounding, since an odd one changes which neighbor is even.
  below = quotient + @offset
  if twice_remainder < @denominator or (twice_remainder == @denominator and below % 2 == 0) {
    below
  } else {
    below + 1
  }
}

// Whether `rounded` is within a half of top / bottom, and is even if it's exactly a half away.
pub spec fn is_half_even(rounded: Int, top: Int, bottom: Int) -> Bool {
  twice_error = 2 * (rounded * bottom - top)
  -bottom <= twice_error <= bottom
    and (if twice_error == bottom or twice_error == -bottom { rounded % 2 == 0 })
}

import big { Integer }

test "a tie goes to the even neighbor, on both sides of zero" {
  half = Scale { denominator: 2 }
  expect [1, 3, 5, 7].map(n => half.apply(n)) == [0, 2, 2, 4]
  expect [-1, -3, -5, -7].map(n => half.apply(n)) == [0, -2, -2, -4]
}

test "anything else goes to the nearer neighbor" {
  hundredth = Scale { denominator: 100 }
  expect [49, 51, 149, -49, -51].map(n => hundredth.apply(n)) == [0, 1, 1, 0, -1]
}

test "the offset is added before rounding" {
  // This is 1.5. Rounding the 0.5 first would give 1.
  expect Scale { denominator: 2, offset: 1 }.apply(1) == 2
}

test "the largest numbers are still exact" {
  top = u64.max_value()
  expect Scale { numerator: Int.max_value(), denominator: Int.max_value() }.apply(top) == top
  expect Scale { numerator: Int.min_value(), offset: Int.min_value() }.apply(top)
    == i128.min_value()
  expect Scale { numerator: Int.max_value(), offset: top }.apply(top) == i128(top) * (u64(1) << 63)
}

test "it agrees with std's rounding" (
  value: i32,
  numerator: Int,
  denominator: Denominator,
  offset: i32,
) {
  exact = i128(value) * numerator + i128(offset) * denominator
  scale = Scale { numerator, denominator, offset }
  expect scale.apply(value) == exact.div_round(denominator, :half_even)
}

fn exactly(scale: Scale, value: Value) -> i128? {
  top = Integer.from_i128(value)
    .mul_int(scale.numerator)
    .mul_int(scale.offset_denominator)
    .add(Integer.from_i128(scale.offset).mul_int(scale.denominator))
  bottom = Integer.from_int(scale.denominator).mul_int(scale.offset_denominator)
  (try top.div_rounded(bottom, :half_even)).to_i128()
}

test "it agrees with big integers, whatever the offset" (scale: Scale, value: Value) {
  expect scale.apply(value) == exactly(scale, value)
}

test "it agrees with big integers at the ends of every range" {
  values: [Value; 4] = [Int.min_value(), -1, 1, u64.max_value()]
  denominators: [Denominator; 4] = [1, 2, Int.max_value() - 1, Int.max_value()]
  scale = Scale {
    numerator: each(Int.min_value(), -1, Int.max_value()),
    denominator: each(denominators),
    offset: each(values),
    offset_denominator: each(denominators),
  }

  for value in values { expect scale.apply(value) == exactly(scale, value) }
}

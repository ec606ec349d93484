// The kinds of number that a field can hold, such as u12 or i7.

must not panic

pub type Width = Int where 1 <= it <= 64

// Any number that some field can hold, from the lowest i64 to the highest u64.
pub type Value = i128 where -0x8000_0000_0000_0000 <= it <= 0xffff_ffff_ffff_ffff

// A signed format is in two's complement.
pub data Format { width: Width, is_signed: Bool }

Format is Shown {
  fn text(self) -> Text {
    if @is_signed { "i{@width}" } else { "u{@width}" }
  }
}

pub fn Format.unsigned(width: Width) -> Format {
  claim result.lowest() == 0 and result.highest() == (1 << width) - 1

  Format { width, is_signed: false }
}

pub fn Format.signed(width: Width) -> Format {
  claim result.lowest() == -(1 << (width - 1)) and result.highest() == (1 << (width - 1)) - 1

  Format { width, is_signed: true }
}

pub fn Format.lowest(self) -> Value {
  claim result == if @is_signed { -(1 << (@width - 1)) } else { 0 }

  if @is_signed { -i128(u64(1) << (@width - 1)) } else { 0 }
}

pub fn Format.highest(self) -> Value {
  claim result == if @is_signed { (1 << (@width - 1)) - 1 } else { (1 << @width) - 1 }

  if @is_signed { (u64(1) << (@width - 1)) - 1 } else { u64.max_value() >> (64 - @width) }
}

pub fn Format.holds(self, number: i128) -> Bool {
  claim result == (@saturate(number) == number)

  @lowest() <= number <= @highest()
}

// Returns the value of this format that's nearest to the number.
pub fn Format.saturate(self, number: i128) -> Value {
  claim if @lowest() <= number <= @highest() { result == number }
  claim if number < @lowest() { result == @lowest() }
  claim if number > @highest() { result == @highest() }

  // A value never jumps to the other side of zero, as one that wrapped would.
  claim if number >= 0 { 0 <= result <= number } else { number <= result <= 0 }

  number.clamp(@lowest(), @highest())
}

// Returns the value that the low `width` bits of a word stand for.
pub fn Format.from_bits(self, word: u64) -> Value {
  claim @holds(result)
  claim every k in 0..@width { has_bit(u64.wrap(result), k) == has_bit(word, k) }

  unused = 64 - @width
  if @is_signed { Int.wrap(word <<% unused) >> unused } else { (word <<% unused) >> unused }
}

// No two values of a format have the same bits.
pub proof fn bits_decide_value(format: Format, a: Value, b: Value) {
  require format.holds(a), format.holds(b)
  require every k in 0..format.width { has_bit(u64.wrap(a), k) == has_bit(u64.wrap(b), k) }
  claim a == b

  same_low_bits(u64.wrap(a), u64.wrap(b), format.width)
  prove format.from_bits(u64.wrap(a)) == a
  prove format.from_bits(u64.wrap(b)) == b
}

proof fn same_low_bits(a: u64, b: u64, width: Width) {
  require every k in 0..64 {
    if k < width { has_bit(a, k) == has_bit(b, k) }
  }

  claim a <<% (64 - width) == b <<% (64 - width) by bits
}

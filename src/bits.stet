// Reads and writes a run of up to 64 bits in a payload, by whole 64-bit words.
//
// Bit 0 is the lowest bit of the first byte, and bit 8 is the lowest of the second. A run starts
// with its lowest bit, and touches one word or two.

must not panic

import ./format { Width }

pub spec fn bit_at(bytes: [u8], position: Int) -> Bool {
  0 <= position < 8 * bytes.size and has_bit(bytes[position / 8], position % 8)
}

// Returns the run in the low bits of the result.
pub fn get(bytes: [u8], start: Size, width: Width) -> u64 {
  require bytes.size % 8 == 0, start + width <= 8 * bytes.size
  claim every k in 0..64 {
    has_bit(result, k) == (k < width and bit_at(bytes, start + k))
  }

  index = start / 64
  shift = start % 64
  var run = load_word(bytes, index) >> shift
  if shift + width > 64 { run |= load_word(bytes, index + 1) <<% (64 - shift) }
  run & low_mask(width)
}

// Replaces the run with the low bits of `run`.
pub fn put(edit bytes: [u8], start: Size, width: Width, run: u64) {
  require bytes.size % 8 == 0, start + width <= 8 * bytes.size
  claim every position in 0..8 * bytes.size {
    bit_at(bytes, position)
      == if start <= position < start + width {
        has_bit(run, position - start)
      } else {
        bit_at(old bytes, position)
      }
  }

  index = start / 64
  shift = start % 64
  mask = low_mask(width)
  merge_word(edit bytes, index, mask <<% shift, run <<% shift)
  if shift + width > 64 {
    merge_word(edit bytes, index + 1, mask >> (64 - shift), run >> (64 - shift))
  }
}

fn low_mask(width: Width) -> u64 {
  claim every k in 0..64 { has_bit(result, k) == (k < width) }

  u64.max_value() >> (64 - width)
}

fn load_word(bytes: [u8], index: Size) -> u64 {
  require 8 * index + 8 <= bytes.size
  claim every k in 0..64 { has_bit(result, k) == bit_at(bytes, 64 * index + k) }

  bytes.load_le64(8 * index)
}

// Replaces the bits of a word that are set in the mask.
fn merge_word(edit bytes: [u8], index: Size, mask: u64, new_bits: u64) {
  require 8 * index + 8 <= bytes.size
  claim every position in 0..8 * bytes.size {
    bit_at(bytes, position)
      == if has_bit(mask, position - 64 * index) {
        has_bit(new_bits, position - 64 * index)
      } else {
        bit_at(old bytes, position)
      }
  }

  bytes.store_le64(8 * index, (load_word(bytes, index) & ~mask) | (new_bits & mask))
}

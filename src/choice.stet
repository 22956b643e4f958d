// Chooses one of a number of alternatives, each exactly as likely as the others.
//
// This is Lemire's method. Some bits are read as a fraction and multiplied by the count, and the
// whole part of the product is the choice. Some choices are reached by one more fraction than the
// rest, and that extra fraction, which leaves the largest remainder, is rejected.

part proofs/choice

import ./words { Width, drop_top_bits, top_bits }

// With this many more bits than the count needs, under 1 attempt in 16 is rejected, and a weighted
// F64 usually still fits in one word. A count above 2^60 leaves room for fewer, and up to half of
// its attempts are rejected. A change to this changes what given bits draw.
const spare_bits = 4

pub type Choice { pub readonly count: u64, width: Width, largest_remainder: u64 } where count > 0
  claim @count <= 1 << @width and is_limit(@largest_remainder, @count, @width)

pub fn Choice.new(count: u64) -> Choice {
  require count > 0

  needed = (count - 1).bit_width()
  if count.is_power_of_two() {
    return Choice { count, width: needed, largest_remainder: u64.max_value() }
  }

  width = min(needed + spare_bits, 64)

  // This is 2^width % count, where 2^width may not fit in a word.
  extra_fractions = (top_bits(u64.max_value(), width) - (count - 1)) % count
  Choice { count, width, largest_remainder: ~drop_top_bits(extra_fractions, 64 - width) }
}

// Returns a number below the count, or none if the bits were rejected.
pub inline fn Choice.attempt<E>(self, read_bits: fn(Width) -> u64 fails E) -> u64? fails E {
  claim if succeeds and result is some(index) { index < @count }

  @pick(read_bits(@width))
}

// `choices_are_equally_likely` proves that this favors no choice.
inline fn Choice.pick(self, pattern: u64) -> u64? {
  claim if result is some(index) { index < @count }

  fraction = drop_top_bits(pattern, 64 - @width)
  if fraction *% @count > @largest_remainder { return none }
  fraction.mul_high(@count)
}

// Whether just the remainders of the 2^width % count extra fractions are above this one.
spec fn is_limit(largest_remainder: Int, count: Int, width: Width) -> Bool {
  opaque

  count > 0 and largest_remainder == (1 << 64) - 1 - ((1 << width) % count) * (1 << (64 - width))
}

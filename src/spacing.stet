// How far apart floats are. Lengths are in units of the smallest positive float, so every float is
// a whole number, and every gap between two neighbors is 2^scale for some scale.

part proofs/spacing

import big { Integer, exponents_add, power, power_of_two_is_monotonic, power_of_two_is_shift }
import ./ranks { Rank, Ranked }
import ./values { gap_after, gap_scale, gaps_double, magnitude_of, value_of, widest_gap_scale }

// The limit is the scale of the gaps between the largest F64s.
pub type Scale = Int where 0 <= it <= 2045

// The float 1 is 2^scale for this scale, since its exponent is the middle one.
pub fn scale_of_one<T: Ranked>() -> Scale {
  (T.infinite_rank >> (T.fraction_bits + 1)) - 1 + T.fraction_bits
}

// The scale of the gap above the float with this rank, which isn't negative.
fn scale_above<T: Ranked>(magnitude: Rank) -> Scale {
  require 0 <= magnitude < T.infinite_rank

  max((magnitude >> T.fraction_bits) - 1, 0)
}

// The scale of the widest gap between two floats, which is at the end that's further from zero.
pub fn widest_scale<T: Ranked>(low: Rank, high: Rank) -> Scale {
  require -T.infinite_rank < low < high < T.infinite_rank

  scale_above<T>(max(-low, high) - 1)
}

// The rank of the float that's `significand` times 2^scale. Unless the scale is 0, the significand
// has to have its leading 1 in place, which then carries into the exponent.
pub inline fn rank_of_significand<T: Ranked>(significand: Int, scale: Scale) -> Int {
  (scale << T.fraction_bits) + significand
}

// The opposite of `rank_of_significand`, with the float's sign.
fn significand_of<T: Ranked>(rank: Rank, scale: Scale) -> Int {
  rank.sign() * (rank.abs() - (scale << T.fraction_bits))
}

// Divides a float by 2^scale, and rounds down. No gap between it and zero may be wider than that.
pub fn floor_steps<T: Ranked>(rank: Rank, scale: Scale) -> Int {
  require -T.infinite_rank < rank < T.infinite_rank

  own_scale = min(scale_above<T>(rank.abs()), scale)

  // A shift of 63 already leaves nothing but the sign.
  significand_of<T>(rank, own_scale) >> min(scale - own_scale, 63)
}

// The same, but rounds up.
pub fn ceiling_steps<T: Ranked>(rank: Rank, scale: Scale) -> Int {
  require -T.infinite_rank < rank < T.infinite_rank

  -floor_steps<T>(-rank, scale)
}

// How many more binary digits a float has after those of `steps` times 2^scale.
pub inline fn missing_digits<T: Ranked>(steps: Int, scale: Scale) -> Int {
  require steps >= 0

  min(max(T.fraction_bits + 1 - u64(steps).bit_width(), 0), scale)
}

// For infinity, it's the power of two that would follow the greatest float.
pub fn exact_value<T: Ranked>(rank: Rank) -> Integer {
  require -T.infinite_rank <= rank <= T.infinite_rank

  claim result.value() == value_of<T>(rank)

  scale = scale_above<T>(min(rank.abs(), T.infinite_rank - 1))

  // The float is its significand times 2^scale. Saying so saves the prover a long search.
  proof significand_gives_value<T>(rank, scale)
  Integer.from_int(significand_of<T>(rank, scale)).shl(scale)
}

// Whether no gap between this float and zero is wider than 2^scale.
pub spec fn has_no_wider_gap<T: Ranked>(rank: Rank, scale: Scale) -> Bool {
  rank.abs() < T.infinite_rank and rank.abs() <= (scale + 2) << T.fraction_bits
}

// Lemmas that tie the scales and steps to the floats' values.

part of spacing

// A float is its significand times 2^scale, if the gap on either side of it has that scale.
pub proof fn significand_gives_value<T: Ranked>(rank: Rank, scale: Scale) {
  spec significand = rank.abs() - (scale << T.fraction_bits)

  require 0 <= significand <= 2 << T.fraction_bits,
    scale == 0 or significand >= 1 << T.fraction_bits

  claim value_of<T>(rank) == significand_of<T>(rank, scale) * power(2, scale)

  // The float is subnormal, or has the exponent of this scale, or is the first with the next one.
  if significand < 1 << T.fraction_bits {
    prove magnitude_of<T>(rank.abs()) == significand
  } else if significand < 2 << T.fraction_bits {
    prove rank.abs() / (1 << T.fraction_bits) == scale + 1
    prove rank.abs() % (1 << T.fraction_bits) == significand - (1 << T.fraction_bits)
  } else {
    prove rank.abs() / (1 << T.fraction_bits) == scale + 2
    prove rank.abs() % (1 << T.fraction_bits) == 0
    prove power(2, scale + 1) == 2 * power(2, scale)
  }
}

// `floor_steps` does divide the float's value, and round down.
pub proof fn floor_steps_divides<T: Ranked>(rank: Rank, scale: Scale) {
  require has_no_wider_gap<T>(rank, scale)

  spec steps = floor_steps<T>(rank, scale)
  claim steps * power(2, scale) <= value_of<T>(rank) < (steps + 1) * power(2, scale)

  own_scale = min(scale_above<T>(rank.abs()), scale)
  significand = significand_of<T>(rank, own_scale)
  significand_gives_value<T>(rank, own_scale)
  shift_divides(significand, scale - own_scale)
  exponents_add(2, own_scale, scale - own_scale)
}

proof fn shift_divides(n: Int, shift: Int) {
  require -(1 << 62) <= n <= 1 << 62, shift >= 0

  spec quotient = n >> min(shift, 63)
  claim quotient * power(2, shift) <= n < (quotient + 1) * power(2, shift)

  power_of_two_is_shift(min(shift, 63))
}

// No gap between `low` and `high` is wider than the one at the end that's further from zero.
pub proof fn widest_gap_is_at_an_end<T: Ranked>(low: Int, high: Int, rank: Int) {
  require low <= rank < high

  spec widest = power(2, widest_gap_scale<T>(low, high))
  claim gap_after<T>(rank) <= widest
  claim gap_after<T>(if -low > high { low } else { high - 1 }) == widest

  gaps_double<T>(low)

  // The end that's further from zero may be the high one, so the last gap's size is needed too.
  gaps_double<T>(high - 1)

  // And a gap that's nearer to zero has a scale that's no greater.
  power_of_two_is_monotonic(gap_scale<T>(rank), widest_gap_scale<T>(low, high))
}

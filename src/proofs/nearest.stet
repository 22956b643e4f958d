// Why a number's leading digits give the float that it rounds to.

part of nearest

// `half_gaps` is a float's significand and one more digit, if the scale leaves that many.
proof fn leading_digits<T: Ranked>(halves: Int, length: Int, scale: Int) {
  require 0 <= halves < power(2, length), length == 0 or power(2, length - 1) <= halves
  require length >= 0, scale == max(length - (T.fraction_bits + 2), 0)

  spec half_gaps = halves / power(2, scale)
  claim 0 <= half_gaps < 4 << T.fraction_bits
  claim scale == 0 or half_gaps >= 2 << T.fraction_bits

  power_of_two_is_shift(T.fraction_bits + 1)
  exponents_add(2, T.fraction_bits + 1, scale)
}

// Twice n / d is `half_gaps` times the gap, and a rest that's less than a gap.
proof fn two_divisions(n: Int, d: Int, gap: Int) {
  require n >= 0, d > 0, gap > 0

  spec half_gaps = 2 * n / d / gap
  claim half_gaps * gap * d <= 2 * n < (half_gaps + 1) * gap * d
  claim (2 * n == half_gaps * gap * d) == (2 * n % d == 0 and 2 * n / d % gap == 0)
}

// A number whose scale is too large for any float is at least the power of two that infinity stands
// for.
proof fn overflows<T: Ranked>(n: Int, d: Int, scale: Int) {
  require n >= 0, d > 0, scale + 2 > T.infinite_rank >> T.fraction_bits
  require 2 * n / d / power(2, scale) >= 2 << T.fraction_bits

  claim rounds_to<T>(n, d, T.infinite_rank)

  spec least_scale = (T.infinite_rank >> T.fraction_bits) - 1
  two_divisions(n, d, power(2, scale))
  power_of_two_is_monotonic(least_scale, scale)
  prove value_of<T>(T.infinite_rank) == (1 << T.fraction_bits) * power(2, least_scale)
}

// The last digit of `half_gaps` says which side of its gap a number rounds to, unless it's a tie.
proof fn rounds_to_a_side<T: Ranked>(n: Int, d: Int, scale: Scale, half_gaps: Int, below: Int) {
  require n >= 0, d > 0, scale + 2 <= T.infinite_rank >> T.fraction_bits
  require half_gaps == 2 * n / d / power(2, scale), 0 <= half_gaps < 4 << T.fraction_bits
  require scale == 0 or half_gaps >= 2 << T.fraction_bits
  require below == (scale << T.fraction_bits) + half_gaps / 2

  spec is_tie = 2 * n % d == 0 and 2 * n / d % power(2, scale) == 0
  spec goes_down = half_gaps % 2 == 0 or (is_tie and below % 2 == 0)
  claim if goes_down { rounds_to<T>(n, d, below) } else { rounds_to<T>(n, d, below + 1) }

  spec gap = power(2, scale)
  two_divisions(n, d, gap)

  // The next float has the same scale, even if it's the first with the next exponent.
  significand_gives_value<T>(below + 1, scale)

  // So the floats on each side of the number are whole numbers of this gap.
  prove value_of<T>(below) == half_gaps / 2 * gap
    and value_of<T>(below + 1) == (half_gaps / 2 + 1) * gap

  spec low = value_of<T>(below) * d
  spec high = value_of<T>(below + 1) * d

  // An even count of half gaps is in the low half of the gap, from `low` to the middle.
  prove if half_gaps % 2 == 0 {
    half_gaps * gap * d == 2 * low and (half_gaps + 1) * gap * d == low + high
  }

  // An odd count is in the high half, from the middle to `high`.
  prove if half_gaps % 2 == 1 {
    half_gaps * gap * d == low + high and (half_gaps + 1) * gap * d == 2 * high
  }

  // A number in this gap is past the middle of the gap below, and short of that of the gap above.
  // So it can't round to any float but this gap's two.
  threshold_is_in_its_gap<T>(below, d)
  threshold_is_in_its_gap<T>(below + 2, d)

  // The claim is about distances, and the steps above are about halves of the gap. This joins them:
  // the number rounds to `below` just if it's short of the middle, or on it and `below` is even.
  rounds_between_thresholds<T>(n, d, below)
}

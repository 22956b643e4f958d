// Rounds an exact fraction to the nearest float, with ties to even. As in spacing.stet, lengths are
// in units of the smallest positive float.

part proofs/nearest

import big { Integer, Nat, exponents_add, power, power_of_two_is_monotonic, power_of_two_is_shift }
import ./integers { times }
import ./ranks { Rank, Ranked }
import ./rounding {
  rounding_is_symmetric, rounds_between_thresholds, rounds_to, threshold_is_in_its_gap,
  threshold_of,
}
import ./spacing { Scale, exact_value, rank_of_significand, significand_gives_value }
import ./values { value_of }

// The rank of the float that's nearest to numerator / denominator, which may be infinite.
pub fn nearest_rank<T: Ranked>(numerator: Integer, denominator: Nat) -> Rank {
  require not denominator.is_zero()

  claim rounds_to<T>(numerator.value(), denominator.value(), result)
  claim result.abs() <= T.infinite_rank and (numerator.negative or result >= 0)

  magnitude = nearest_magnitude<T>(numerator.magnitude, denominator)
  proof rounding_is_symmetric<T>(numerator.magnitude.value(), denominator.value(), magnitude)
  if numerator.negative { -magnitude } else { magnitude }
}

fn nearest_magnitude<T: Ranked>(numerator: Nat, denominator: Nat) -> Rank {
  require not denominator.is_zero()

  claim rounds_to<T>(numerator.value(), denominator.value(), result)
  claim 0 <= result <= T.infinite_rank

  // The number is measured in half units, and then in half gaps, which is one digit more than a
  // float has.
  halves = numerator.shl(1).long_div_rem(denominator) else panic("the denominator isn't 0")
  scale = max(halves.quotient.bit_length() - (T.fraction_bits + 2), 0)
  proof leading_digits<T>(halves.quotient.value(), halves.quotient.bit_length(), scale)
  if scale + 2 > T.infinite_rank >> T.fraction_bits {
    proof overflows<T>(numerator.value(), denominator.value(), scale)
    return T.infinite_rank
  }

  half_gaps = halves.quotient.shr(scale).to_u64() else panic("it has at most 54 digits")
  below = rank_of_significand<T>(Int(half_gaps / 2), scale)
  proof rounds_to_a_side<T>(numerator.value(), denominator.value(), scale, half_gaps, below)
  if half_gaps % 2 == 0 { return below }
  is_tie = halves.remainder.is_zero() and halves.quotient.low_bits(scale).is_zero()
  if is_tie and below % 2 == 0 { below } else { below + 1 }
}

// The least whole number n such that n / (2 * denominator) rounds to this rank or a higher one.
pub fn threshold<T: Ranked>(rank: Rank, denominator: u64) -> Integer {
  require -T.infinite_rank < rank <= T.infinite_rank

  claim result.value() == threshold_of<T>(rank, denominator)

  twice_middle = exact_value<T>(rank - 1).add(exact_value<T>(rank))
  times(twice_middle, denominator).add_int(Int(rank % 2 != 0))
}

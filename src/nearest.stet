// Rounds an exact fraction to the nearest float, with ties to even. As in spacing.stet, lengths are
// in units of the smallest positive float.
import big { Integer, Nat }
import ./ranks { Rank, Ranked }
import ./spacing { exact_value, rank_of }

// The rank of the float that's nearest to numerator / denominator, which may be infinite.
pub fn nearest_rank<T: Ranked>(numerator: Integer, denominator: Nat) -> Rank {
  require not denominator.is_zero()

  magnitude = nearest_magnitude<T>(numerator.magnitude, denominator)
  if numerator.negative { -magnitude } else { magnitude }
}

fn nearest_magnitude<T: Ranked>(numerator: Nat, denominator: Nat) -> Rank {
  require not denominator.is_zero()

  // The number is measured in half units, and then in half gaps, which is one digit more than a
  // float has.
  halves = numerator.shl(1).long_div_rem(denominator) else panic("the denominator isn't 0")
  scale = max(halves.quotient.bit_length() - (T.fraction_bits + 2), 0)
  if scale + 2 > T.infinite_rank >> T.fraction_bits { return T.infinite_rank }
  half_gaps = halves.quotient.shr(scale).to_u64() else panic("it has at most 54 digits")

  below = rank_of<T>(Int(half_gaps / 2), scale)
  if half_gaps % 2 == 0 { return below }
  is_tie = halves.remainder.is_zero() and halves.quotient.low_bits(scale).is_zero()
  if is_tie and below % 2 == 0 { below } else { below + 1 }
}

// The least whole number n such that n / (2 * denominator) rounds to this rank or a higher one.
pub fn threshold<T: Ranked>(rank: Rank, denominator: Nat) -> Integer {
  require -T.infinite_rank < rank <= T.infinite_rank

  twice_middle = exact_value<T>(rank - 1).add(exact_value<T>(rank))
  twice_middle.mul(denominator.to_integer()).add_int(Int(rank % 2 != 0))
}

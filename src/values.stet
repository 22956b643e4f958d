// What each float is worth, as IEEE 754 defines it. This is only for claims. It shares just
// `fraction_bits` and `infinite_rank` with the code that they're about, and proved.stet checks
// those by what 1 is worth. Values are in units of the smallest positive float.
import big { power }
import ./ranks { Ranked }

// The value of the float with this rank. The rank of a positive float is its bits.
pub spec fn value_of<T: Ranked>(rank: Int) -> Int {
  if rank < 0 { -magnitude_of<T>(-rank) } else { magnitude_of<T>(rank) }
}

pub spec fn magnitude_of<T: Ranked>(bits: Int) -> Int {
  leading_one = 1 << T.fraction_bits
  (exponent, fraction) = (bits / leading_one, bits % leading_one)
  if exponent == 0 { fraction } else { (leading_one + fraction) * power(2, exponent - 1) }
}

// What the float 1 is worth.
pub spec fn one<T: Ranked>() -> Int {
  power(2, T.infinite_rank / (2 << T.fraction_bits) - 1 + T.fraction_bits)
}

// The distance from the float with this rank to the next one.
pub spec fn gap_after<T: Ranked>(rank: Int) -> Int { value_of<T>(rank + 1) - value_of<T>(rank) }

// `gap_after` is 2^scale for this scale. The gaps double with each exponent but the first, and
// they're the same on both sides of zero.
pub spec fn gap_scale<T: Ranked>(rank: Int) -> Int {
  max(max(rank, -rank - 1) / (1 << T.fraction_bits) - 1, 0)
}

// The scale of the widest gap from `low` to `high`, which is at the end that's further from zero.
pub spec fn widest_gap_scale<T: Ranked>(low: Int, high: Int) -> Int {
  gap_scale<T>(max(-low, high) - 1)
}

pub proof fn gaps_double<T: Ranked>(rank: Int) {
  claim gap_after<T>(rank) == power(2, gap_scale<T>(rank))

  // A gap below zero is the mirror image of one above it, so only magnitudes are left to compare.
  spec bits = max(rank, -rank - 1)
  prove gap_after<T>(rank) == magnitude_of<T>(bits + 1) - magnitude_of<T>(bits)
}

// A greater rank is a greater value.
pub proof fn values_increase<T: Ranked>(low: Int, high: Int) {
  require low <= high
  decreases high - low

  claim value_of<T>(high) - value_of<T>(low) >= high - low

  if low < high {
    values_increase<T>(low, high - 1)

    // One more rank has to add at least 1, and it does, since its gap is a power of two.
    gaps_double<T>(high - 1)
  }
}

// So ranks compare as values do.
pub proof fn same_order<T: Ranked>(a: Int, b: Int) {
  claim (a < b) == (value_of<T>(a) < value_of<T>(b))
  claim (a == b) == (value_of<T>(a) == value_of<T>(b))

  values_increase<T>(min(a, b), max(a, b))
}

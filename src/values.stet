// What each float is worth, as IEEE 754 defines it. This is only for claims, and it shares nothing
// with the code that they're about. Values are in units of the smallest positive float.
import big { power }
import ./ranks { Ranked }

// The value of the float with this rank. The rank of a positive float is its bits.
pub spec fn value_of<T: Ranked>(rank: Int) -> Int {
  if rank < 0 { -magnitude_of<T>(-rank) } else { magnitude_of<T>(rank) }
}

pub spec fn magnitude_of<T: Ranked>(bits: Int) -> Int {
  leading_one = 1 << T.fraction_bits
  (exponent, fraction) = (bits / leading_one, bits % leading_one)
  if exponent == 0 { fraction } else { (leading_one + fraction) * power(2, exponent - 1) }
}

pub proof fn gap_above<T: Ranked>(bits: Int) {
  require bits >= 0

  claim magnitude_of<T>(bits + 1) - magnitude_of<T>(bits)
    == power(2, bits / (1 << T.fraction_bits) - 1)
}

// A greater rank is a greater value.
pub proof fn values_increase<T: Ranked>(low: Int, high: Int) {
  require low <= high
  decreases high - low

  claim value_of<T>(high) - value_of<T>(low) >= high - low

  if low < high {
    values_increase<T>(low, high - 1)
    gap_above<T>(if high > 0 { high - 1 } else { -high })
  }
}

// What it means for a fraction to round to a float, as IEEE 754 defines it. This is only for
// claims, and it shares no code with nearest.stet.
import ./ranks { Ranked }
import ./values { value_of, values_increase }

// Whether n / d rounds to this rank. Infinity counts as the power of two after the greatest float.
pub spec fn rounds_to<T: Ranked>(n: Int, d: Int, rank: Int) -> Bool {
  opaque

  rank.abs() <= T.infinite_rank
    and (rank == -T.infinite_rank or beats<T>(n, d, rank, rank - 1))
    and (rank == T.infinite_rank or beats<T>(n, d, rank, rank + 1))
}

// Whether a float is nearer to n / d than its neighbor is, or is as near and even.
spec fn beats<T: Ranked>(n: Int, d: Int, rank: Int, neighbor: Int) -> Bool {
  (own, other) = ((value_of<T>(rank) * d - n).abs(), (value_of<T>(neighbor) * d - n).abs())
  own < other or (own == other and rank % 2 == 0)
}

// n / d rounds to this rank or a higher one just if 2 * n is at least this.
pub spec fn threshold_of<T: Ranked>(rank: Int, d: Int) -> Int {
  opaque

  (value_of<T>(rank - 1) + value_of<T>(rank)) * d + Int(rank % 2 != 0)
}

// This turns the distances in `rounds_to` into two plain comparisons, which other proofs work with.
pub proof fn rounds_between_thresholds<T: Ranked>(n: Int, d: Int, rank: Int) {
  require d > 0, rank.abs() <= T.infinite_rank

  claim rounds_to<T>(n, d, rank)
    == ((rank == -T.infinite_rank or threshold_of<T>(rank, d) <= 2 * n)
      and (rank == T.infinite_rank or 2 * n < threshold_of<T>(rank + 1, d)))

  // Each neighbor is beaten on one side of the middle of its gap.
  threshold_is_in_its_gap<T>(rank, d)
  threshold_is_in_its_gap<T>(rank + 1, d)
}

// A threshold is the middle of the gap below its float, plus 1 if that float would lose a tie.
pub proof fn threshold_is_in_its_gap<T: Ranked>(rank: Int, d: Int) {
  require d > 0

  spec below = value_of<T>(rank - 1) * d
  spec above = value_of<T>(rank) * d
  claim below < above and threshold_of<T>(rank, d) == below + above + Int(rank % 2 != 0)

  values_increase<T>(rank - 1, rank)
}

pub proof fn thresholds_increase<T: Ranked>(low: Int, high: Int, d: Int) {
  require low <= high, d > 0
  decreases high - low

  claim threshold_of<T>(low, d) <= threshold_of<T>(high, d)

  if low < high {
    thresholds_increase<T>(low, high - 1, d)
    threshold_is_in_its_gap<T>(high - 1, d)
  }
}

// Rounding is the same on both sides of zero.
pub proof fn rounding_is_symmetric<T: Ranked>(n: Int, d: Int, rank: Int) {
  claim rounds_to<T>(-n, d, -rank) == rounds_to<T>(n, d, rank)

  // `rounds_to` compares a float with both of its neighbors. Negating everything keeps each
  // distance and whether the rank is even, but it swaps the neighbor below with the one above.
  prove beats<T>(-n, d, -rank, -rank - 1) == beats<T>(n, d, rank, rank + 1)
    and beats<T>(-n, d, -rank, -rank + 1) == beats<T>(n, d, rank, rank - 1)
}

// Numbers the floats in order, so that the rest of the package can work in integers.
//
// Zero has rank 0 whatever its sign, the smallest positive float has rank 1, and a negative float
// has the negative of its magnitude's rank. Infinity comes straight after the largest finite float.

// The limits are the ranks of F64's infinities.
pub type Rank = Int where -0x7ff0_0000_0000_0000 <= it <= 0x7ff0_0000_0000_0000

type FractionBits = Int where 1 <= it <= 52

// A binary floating-point format that's laid out as IEEE 754's are.
pub trait Ranked: Plain {
  // How many digits are stored, which leaves out a normal float's leading 1.
  const fraction_bits: FractionBits
  const infinite_rank: Rank

  // Returns none for a NaN.
  rank(self) -> Rank? uses nothing
  from_rank(rank: Rank) -> Self uses nothing
    require distance_from_zero(rank) <= Self.infinite_rank
}

// Written in a `require`, `abs` would count as a possible panic. And two comparisons in its place
// would slow each draw of an F32.
fn distance_from_zero(rank: Rank) -> Int { rank.abs() }

pub F64 is Ranked {
  fraction_bits = 52
  infinite_rank = 0x7ff0_0000_0000_0000

  fn rank(self) -> Rank? {
    magnitude = Int(@bits() & 0x7fff_ffff_ffff_ffff)
    if magnitude > F64.infinite_rank { return none }
    if @bits() >> 63 == 1 { -magnitude } else { magnitude }
  }

  fn from_rank(rank: Rank) -> F64 {
    claim result.rank() == rank

    F64.from_bits((u64(rank < 0) << 63) | u64(rank.abs()))
  }
}

pub F32 is Ranked {
  fraction_bits = 23
  infinite_rank = 0x7f80_0000

  fn rank(self) -> Rank? {
    magnitude = Int(@bits() & 0x7fff_ffff)
    if magnitude > F32.infinite_rank { return none }
    if @bits() >> 31 == 1 { -magnitude } else { magnitude }
  }

  fn from_rank(rank: Rank) -> F32 {
    claim result.rank() == rank

    F32.from_bits((u32(rank < 0) << 31) | u32(rank.abs()))
  }
}

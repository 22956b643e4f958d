// Exact chances.

part proofs/probability

import big { Nat }
import ./integers { Whole, common_factor, divided, gcd }
import ./nearest { nearest_rank }
import ./ranks { Ranked }
import ./rounding { rounds_to }
import ./spacing { scale_of_one }
import ./values { one }

// An exact chance, as a fraction in lowest terms. It prints as "3/8".
pub type Probability { pub readonly numerator: Nat, pub readonly denominator: Nat }
  where not denominator.is_zero()
  claim is_reduced(@numerator.value(), @denominator.value())

spec fn is_reduced(a: Int, b: Int) -> Bool {
  opaque

  every factor: Whole {
    factor.value <= 1 or a % factor.value != 0 or b % factor.value != 0
  }
}

pub Probability is Equal

Probability is Shown {
  fn text(self) -> Text { "{@numerator}/{@denominator}" }
}

// Whether this is the chance `part` in `whole`.
pub spec fn Probability.is_ratio(self, part: Int, whole: Int) -> Bool {
  whole > 0 and @numerator.value() * whole == part * @denominator.value()
}

// Returns the chance `part` in `whole`.
pub fn ratio(part: Nat, whole: Nat) -> Probability {
  require not whole.is_zero()

  claim result.is_ratio(part.value(), whole.value())
  claim result.is_zero() == part.is_zero()

  common = common_factor(whole, part)
  proof dividing_by_gcd_reduces(whole.value(), part.value())
  Probability { numerator: divided(part, common), denominator: divided(whole, common) }
}

// Returns the chance 1 in `count`.
pub fn one_in(count: u64) -> Probability {
  require count > 0

  claim result.is_ratio(1, count)

  Probability { numerator: Nat.from_u64(1), denominator: Nat.from_u64(count) }
}

pub fn impossible() -> Probability {
  Probability { numerator: Nat.zero(), denominator: Nat.from_u64(1) }
}

pub fn Probability.is_zero(self) -> Bool { @numerator.is_zero() }

// The F64 that's nearest to this chance. A chance can be as small as 2^-2099, and one of 2^-1075 or
// less is nearest to 0, so ask `is_zero` whether a result can be drawn.
pub fn Probability.nearest_float(self) -> F64 {
  claim result.rank() is some(rank)
    and rounds_to<F64>(@numerator.value() * one<F64>(), @denominator.value(), rank)

  units = @numerator.shl(scale_of_one<F64>()).to_integer()
  F64.from_rank(nearest_rank<F64>(units, @denominator))
}

import big { Nat }

// An exact chance, as a fraction in lowest terms. It prints as "3/8".
pub type Probability { pub readonly numerator: Nat, pub readonly denominator: Nat }
  where not denominator.is_zero()

pub Probability is Equal

Probability is Shown {
  fn text(self) -> Text { "{@numerator}/{@denominator}" }
}

// Returns the chance `part` in `whole`.
pub fn ratio(part: Nat, whole: Nat) -> Probability {
  require not whole.is_zero()

  common = part.gcd(whole)
  Probability { numerator: divided(part, common), denominator: divided(whole, common) }
}

fn divided(n: Nat, divisor: Nat) -> Nat {
  division = n.div_rem(divisor) else panic("a divisor of a positive number isn't 0")
  division.quotient
}

// Returns the chance 1 in `count`.
pub fn one_in(count: u64) -> Probability {
  require count > 0

  Probability { numerator: Nat.from_u64(1), denominator: Nat.from_u64(count) }
}

pub fn impossible() -> Probability {
  Probability { numerator: Nat.zero(), denominator: Nat.from_u64(1) }
}

pub fn Probability.is_zero(self) -> Bool { @numerator.is_zero() }

// The F64 that's nearest to this chance. A chance can be as small as 2^-2099, and one of 2^-1075 or
// less is nearest to 0, so ask `is_zero` whether a result can be drawn.
pub fn Probability.nearest_float(self) -> F64 {
  quotient = @numerator.to_integer().divide_to_float(@denominator.to_integer())
  quotient else panic("a chance is at most 1")
}

// The marks that a caller asks for, which are exact and evenly spaced. Mark k is
// (origin + k * stride) / denominator, in units of the smallest positive float. Those three numbers
// can have over 2,000 digits, so they're worked out when needed, and a sampler stays a plain value.
import big { Integer, Nat }
import ./nearest { nearest_rank, threshold }
import ./ranks { Rank, Ranked }
import ./spacing { Scale, scale_of_one }

pub data Marks<T: Ranked> { numerator: u64, divisor: u64 }

pub fn Marks.has_zero(self) -> Bool { @numerator == 0 or @divisor == 0 }

fn Marks.stride(self) -> Nat { Nat.from_u64(@numerator).shl(scale_of_one<T>()) }

fn Marks.denominator(self) -> Nat { Nat.from_u64(@divisor) }

// The rank of the float that mark k rounds to.
pub fn Marks.rounded(self, k: Int) -> Rank {
  nearest_rank<T>(@stride().to_integer().mul_int(k), @denominator())
}

// The rank of the float that's nearest to the spacing.
pub fn Marks.rounded_spacing(self) -> Rank {
  nearest_rank<T>(@stride().to_integer(), @denominator())
}

// Whether the spacing is less than 2^scale.
pub fn Marks.is_finer_than(self, scale: Scale) -> Bool {
  @stride().compare(@denominator().shl(scale)) < 0
}

// The least k whose mark rounds to this rank or a higher one.
pub fn Marks.first_reaching(self, rank: Rank) -> Integer {
  ceiling_div(threshold<T>(rank, @denominator()), @stride().shl(1))
}

// Whether any mark rounds to the finite float with this rank.
pub fn Marks.hit(self, rank: Rank) -> Bool {
  @first_reaching(rank).compare(@first_reaching(rank + 1)) < 0
}

// Integer's own divisions recurse, so they couldn't be shown not to cause a panic.
fn ceiling_div(n: Integer, divisor: Nat) -> Integer {
  division = n.magnitude.long_div_rem(divisor) else panic("the marks are apart")
  rounds_up = not n.negative and not division.remainder.is_zero()
  Integer.from_sign_and_magnitude(n.negative, division.quotient).add_int(Int(rounds_up))
}

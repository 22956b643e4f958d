// The marks that a caller asks for, which are exact and evenly spaced. Mark k is
// (origin + k * stride) / denominator, in units of the smallest positive float. Those three numbers
// can have over 2,000 digits, so they're worked out when needed, and a sampler stays a plain value.
import big { Integer, Nat }
import ./nearest { nearest_rank, threshold, times }
import ./ranks { Rank, Ranked }
import ./spacing { Scale, exact_value, scale_of_one }
import ./span { Span }

// A step is a numerator and a denominator.
pub type Layout = step(u64, u64) | parts(u64)

pub fn Layout.has_zero(self) -> Bool {
  match self {
    :step(numerator, denominator) => numerator == 0 or denominator == 0
    :parts(n) => n == 0
  }
}

// By parts, k isn't limited to 0..=n here. A mark beyond an end either rounds to that end, as the
// end's own mark does, or out of the interval. So it adds no point.
pub data Marks<T: Ranked> { span: Span<T>, layout: Layout }
  where span.is_bounded() and not layout.has_zero()

fn Marks.origin(self) -> Integer {
  match @layout {
    :step(_, _) => Integer.from_int(0)
    :parts(n) => times(exact_value<T>(@span.low), n)
  }
}

fn Marks.stride(self) -> Nat {
  match @layout {
    :step(numerator, _) => Nat.from_u64(numerator).shl(scale_of_one<T>())
    :parts(_) => exact_value<T>(@span.high).sub(exact_value<T>(@span.low)).magnitude
  }
}

fn Marks.denominator(self) -> u64 {
  match @layout {
    :step(_, n) | :parts(n) => n
  }
}

// The rank of the float that mark k rounds to.
pub fn Marks.rounded(self, k: Int) -> Rank {
  nearest_rank<T>(@origin().add(@stride().to_integer().mul_int(k)), Nat.from_u64(@denominator()))
}

// The rank of the float that's nearest to the spacing.
pub fn Marks.rounded_spacing(self) -> Rank {
  nearest_rank<T>(@stride().to_integer(), Nat.from_u64(@denominator()))
}

// Whether the spacing is less than 2^scale.
pub fn Marks.is_finer_than(self, scale: Scale) -> Bool {
  @stride().compare(Nat.from_u64(@denominator()).shl(scale)) < 0
}

// The least k whose mark rounds to this rank or a higher one.
pub fn Marks.first_reaching(self, rank: Rank) -> Integer {
  require @span.low < @span.high or @layout is :step(_, _)

  ceiling_div(threshold<T>(rank, @denominator()).sub(@origin().shl(1)), @stride().shl(1))
}

// Whether any mark rounds to the finite float with this rank.
pub fn Marks.hit(self, rank: Rank) -> Bool {
  // The parts of an interval with no length have all their marks in one place.
  if @span.low == @span.high and @layout is :parts(_) { return rank == @span.low }
  @first_reaching(rank).compare(@first_reaching(rank + 1)) < 0
}

// Integer's own divisions recurse, so they couldn't be shown not to cause a panic.
fn ceiling_div(n: Integer, divisor: Nat) -> Integer {
  division = n.magnitude.long_div_rem(divisor) else panic("the marks are apart")
  rounds_up = not n.negative and not division.remainder.is_zero()
  Integer.from_sign_and_magnitude(n.negative, division.quotient).add_int(Int(rounds_up))
}

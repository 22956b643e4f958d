// The marks that a caller asks for, which are exact and evenly spaced. Mark k is
// (origin + k * stride) / denominator, in units of the smallest positive float. Those three numbers
// can have over 2,000 digits, so they're worked out when needed, and a sampler stays a plain value.

part proofs/marks

import big { Integer, Nat, exponents_add, power }
import ./integers { Whole, ceiling, ceiling_div, times }
import ./lines { Line, is_hit, line_by_parts, line_by_step, mark_rounds_to }
import ./nearest { nearest_rank, threshold }
import ./ranks { Rank, Ranked }
import ./rounding {
  rounds_between_thresholds, rounds_to, threshold_is_in_its_gap, threshold_of, thresholds_increase,
}
import ./spacing { exact_value, scale_of_one, widest_gap_is_at_an_end, widest_scale }
import ./span { Span }
import ./values { gap_after, gap_scale, gaps_double, value_of, values_increase, widest_gap_scale }

// A step is a numerator and a denominator.
pub type Layout = step(u64, u64) | parts(u64)

pub fn Layout.has_zero(self) -> Bool {
  match self {
    :step(numerator, denominator) => numerator == 0 or denominator == 0
    :parts(n) => n == 0
  }
}

// By parts, k isn't limited to 0..=n here. A mark beyond an end either rounds to that end, as the
// end's own mark does, or out of the interval. So it adds no point.
pub data Marks<T: Ranked> { span: Span<T>, layout: Layout }
  where span.is_bounded() and not layout.has_zero()

pub spec fn Marks.line(self) -> Line { line_of(@span, @layout) }

pub spec fn line_of<T: Ranked>(span: Span<T>, layout: Layout) -> Line {
  opaque

  match layout {
    :step(numerator, denominator) => line_by_step<T>(numerator, denominator)
    :parts(n) => line_by_parts<T>(span.low, span.high, n)
  }
}

// The parts of an interval with no length have all their marks in one place.
pub fn Marks.are_apart(self) -> Bool { @span.low < @span.high or @layout is :step(_, _) }

fn Marks.origin(self) -> Integer {
  claim result.value() == @line().origin

  match @layout {
    :step(_, _) => Integer.from_int(0)
    :parts(n) => times(exact_value<T>(@span.low), n)
  }
}

fn Marks.stride(self) -> Nat {
  claim result.value() == @line().stride

  proof line_is_sound(self)
  match @layout {
    :step(numerator, _) => Nat.from_u64(numerator).shl(scale_of_one<T>())
    :parts(_) => exact_value<T>(@span.high).sub(exact_value<T>(@span.low)).magnitude
  }
}

fn Marks.denominator(self) -> u64 {
  match @layout {
    :step(_, n) | :parts(n) => n
  }
}

// The rank of the float that mark k rounds to.
pub fn Marks.rounded(self, k: Int) -> Rank {
  claim mark_rounds_to<T>(@line(), k, result) and result.abs() <= T.infinite_rank

  nearest_rank<T>(@origin().add(@stride().to_integer().mul_int(k)), Nat.from_u64(@denominator()))
}

// The rank of the float that's nearest to the spacing.
pub fn Marks.rounded_spacing(self) -> Rank {
  claim rounds_to<T>(@line().stride, @line().denominator, result)
  claim 0 <= result <= T.infinite_rank

  nearest_rank<T>(@stride().to_integer(), Nat.from_u64(@denominator()))
}

// Whether the spacing is less than the widest gap between two neighboring permitted floats.
pub fn Marks.are_too_fine(self) -> Bool {
  require @span.first < @span.last

  claim result != @are_coarse()
  claim result == any rank in @span.first..@span.last {
    @line().stride < gap_after<T>(rank) * @line().denominator
  } by {
    coarse_for_every_gap(self)
  }

  @stride().compare(Nat.from_u64(@denominator()).shl(widest_scale<T>(@span.first, @span.last))) < 0
}

pub spec fn Marks.are_coarse(self) -> Bool {
  @span.first < @span.last and @line().stride >= @widest_gap() * @line().denominator
}

pub spec fn Marks.widest_gap(self) -> Int { power(2, widest_gap_scale<T>(@span.first, @span.last)) }

// The least k whose mark rounds to this rank or a higher one.
pub fn Marks.first_reaching(self, rank: Rank) -> Integer {
  require @are_apart(), -T.infinite_rank < rank <= T.infinite_rank

  claim result.value() == first_k<T>(@line(), rank)

  ceiling_div(threshold<T>(rank, @denominator()).sub(@origin().shl(1)), @stride().shl(1))
}

pub spec fn first_k<T: Ranked>(line: Line, rank: Int) -> Int {
  opaque

  ceiling(threshold_of<T>(rank, line.denominator) - 2 * line.origin, 2 * line.stride)
}

// Whether any mark rounds to the permitted float with this rank.
pub fn Marks.hit(self, rank: Rank) -> Bool {
  require @span.has(rank)

  claim result == is_hit<T>(@line(), rank)

  if not @are_apart() {
    proof a_lone_end_is_hit<T>(rank, @denominator())
    return true
  }

  proof hit_by_its_run(self, rank)
  @first_reaching(rank).compare(@first_reaching(rank + 1)) < 0
}

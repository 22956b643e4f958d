// Draws the float that a uniform real number rounds to, with no arithmetic on floats.
//
// The interval is covered by cells as wide as its widest gap, and one of them is chosen. The next
// bits are further binary digits of the real number's magnitude, and they're read until they settle
// which gap it's in. Nearer to zero that takes more of them, and each leading zero lowers the
// exponent. Then the number is rounded to one side of its gap. A cell may stick out of the interval
// and an end may be excluded, so some attempts are rejected.
import big { Integer }
import ./choice { Choice }
import ./probability { Probability, ratio }
import ./ranks { Rank, Ranked }
import ./shares { Reals, share, whole }
import ./spacing {
  Scale, ceiling_steps, exact_value, floor_steps, missing_digits, rank_of_significand, widest_scale,
}
import ./span { Span }
import ./values { values_increase }
import ./words { Width }

// `down` is toward negative infinity, and `up` toward positive infinity.
pub type Rounding = nearest | down | up

// Cell n runs from n times 2^scale up to the next cell.
pub type Weighted<T: Ranked> {
  pub readonly span: Span<T>,
  rounding: Rounding,
  scale: Scale,
  first_cell: Int,
  cells: Choice,
}
  claim @span.is_bounded() and @span.first < @span.last
  claim -(2 << T.fraction_bits) <= @first_cell
    and @first_cell + @cells.count <= 2 << T.fraction_bits

// With two floats to choose from, something rounds to at least one of them.
pub fn Weighted.new(span: Span<T>, rounding: Rounding) -> Weighted<T> {
  require span.is_bounded(), span.first < span.last

  scale = widest_scale<T>(span.low, span.high)
  first_cell = floor_steps<T>(span.low, scale)
  cells = Choice.new(u64(ceiling_steps<T>(span.high, scale) - first_cell))
  Weighted { span, rounding, scale, first_cell, cells }
}

// Returns the rank of a permitted float, or none if the bits were rejected.
pub inline fn Weighted.attempt<T: Ranked, E>(self, read_bits: fn(Width) -> u64 fails E) -> Rank?
    fails E {
  claim if succeeds and result is some(rank) { @span.has(rank) and @is_reachable(rank) }

  cell = @first_cell + Int(try @cells.attempt(read_bits))
  below = choose_gap<T, E>(cell, @scale, read_bits)
  if below < @span.low or below >= @span.high { return none }

  // Half of a gap is nearer to each side. A tie has probability 0, so it needs no rule.
  rank = match @rounding {
    :nearest => below + Int(read_bits(1))
    :down => below
    :up => below + 1
  }

  if @span.has(rank) { rank } else { none }
}

// Narrows a cell down to one gap, and returns the rank of the float at the bottom of that gap.
inline fn choose_gap<T: Ranked, E>(
  whole_cell: Int,
  whole_scale: Scale,
  read_bits: fn(Width) -> u64 fails E,
) -> Int fails E {
  require -(2 << T.fraction_bits) <= whole_cell < 2 << T.fraction_bits

  // Cell ~n is the mirror image of cell n, and gaps are mirrored in the same way. So an exclusive
  // or with this flips the negative ones, without a branch that couldn't be predicted.
  mirror = whole_cell >> 63
  var cell = whole_cell ^ mirror, scale = whole_scale

  // Only the cell that touches zero can need a second pass.
  loop {
    invariant 0 <= cell < 2 << T.fraction_bits
    decreases scale

    width = missing_digits<T>(cell, scale)
    digits = read_bits(width)
    prove digits < 1 << width
    prove (cell << width) + digits < 2 << T.fraction_bits
    cell = (cell << width) + Int(digits)
    scale -= width
    if cell >= 1 << T.fraction_bits or scale == 0 {
      return rank_of_significand<T>(cell, scale) ^ mirror
    }
  }
}

// Whether any real number of the interval rounds to this permitted float.
pub spec fn Weighted.is_reachable(self, rank: Int) -> Bool {
  match @rounding {
    :nearest => true
    :down => rank < @span.high
    :up => rank > @span.low
  }
}

// How many permitted floats something rounds to.
pub fn Weighted.count(self) -> u64 {
  has_unreachable_end = match @rounding {
    :nearest => false
    :down => @span.has(@span.high)
    :up => @span.has(@span.low)
  }

  @span.count() - u64(has_unreachable_end)
}

// The rank of the float that has `index` others below it, among those that something rounds to.
pub fn Weighted.rank_at(self, index: u64) -> Rank {
  require index < @count()

  claim result == @lowest() + index and @span.has(result) and @is_reachable(result)

  skips_low_end = @rounding == :up and @span.has(@span.low)
  @span.rank_at(index + u64(skips_low_end))
}

pub spec fn Weighted.lowest(self) -> Int { @span.first + Int(not @is_reachable(@span.first)) }

// The length of the reals that round to this float, out of those that round to any permitted one.
pub fn Weighted.probability(self, rank: Rank) -> Probability {
  require @span.has(rank)

  claim result.is_ratio(share<T>(@reals(), rank), whole<T>(@reals()))
  claim result.is_zero() != @is_reachable(rank)

  proof values_increase<T>(rank - 1, rank)
  proof values_increase<T>(rank, rank + 1)
  proof values_increase<T>(@span.low, @span.first)
  proof values_increase<T>(@span.first, @span.last)
  proof values_increase<T>(@span.last, @span.high)
  (part, total) = (@twice_length(rank, rank), @twice_length(@span.first, @span.last))
  prove part.value() == share<T>(@reals(), rank)
  ratio(part.magnitude, total.magnitude)
}

spec fn Weighted.reals(self) -> Reals {
  Span { low, high, first, last } = @span
  Reals { low, high, has_low: first == low, has_high: last == high, rounding: @rounding }
}

// Twice the length of the part of the interval that rounds to the floats from `first` to `last`.
// Doubling keeps the middle of a gap a whole number.
fn Weighted.twice_length(self, first: Rank, last: Rank) -> Integer {
  require @span.has(first), @span.has(last)

  start = @twice_boundary(max(first - 1, @span.low), first)
  @twice_boundary(last, min(last + 1, @span.high)).sub(start)
}

// Twice the point between two neighbors at which rounding switches from one to the other. At an end
// of the interval, both are that end.
fn Weighted.twice_boundary(self, below: Rank, above: Rank) -> Integer {
  require @span.low <= below <= above <= @span.high

  match @rounding {
    :nearest => exact_value<T>(below).add(exact_value<T>(above))
    :down => exact_value<T>(above).shl(1)
    :up => exact_value<T>(below).shl(1)
  }
}

// The finest evenly spaced grid whose points are all permitted floats. Its step is the widest gap
// between two of those floats, and its points are the multiples of that step.

part proofs/finest_grid

import big { exponents_add, power, power_of_two_is_shift }
import ./choice { Choice }
import ./ranks { Rank, Ranked }
import ./spacing {
  Scale, ceiling_steps, floor_steps, floor_steps_divides, has_no_wider_gap, missing_digits,
  rank_of_significand, significand_gives_value, widest_gap_is_at_an_end, widest_scale,
}
import ./span { Span }
import ./values { gap_after, value_of, values_increase }
import ./words { Width }

// The step is 2^scale, and the lowest point is `first_point` steps from zero.
pub type FinestGrid<T: Ranked> {
  pub readonly span: Span<T>,
  scale: Scale,
  first_point: Int,
  points: Choice,
}
  claim @span.first < @span.last and @scale == widest_scale<T>(@span.first, @span.last)
  claim @first_point == ceiling_steps<T>(@span.first, @scale)
  claim @first_point + @points.count - 1 == floor_steps<T>(@span.last, @scale)
  claim (@first_point - 1) * power(2, @scale) < value_of<T>(@span.first)
  claim value_of<T>(@span.last) < (@first_point + @points.count) * power(2, @scale)
  claim -(2 << T.fraction_bits) <= @first_point
  claim @first_point + @points.count - 1 <= 2 << T.fraction_bits

pub fn FinestGrid.new(span: Span<T>) -> FinestGrid<T> {
  require span.first < span.last

  scale = widest_scale<T>(span.first, span.last)
  first_point = ceiling_steps<T>(span.first, scale)
  points = Choice.new(u64(floor_steps<T>(span.last, scale) - first_point + 1))

  // No multiple of the step is missed above the highest point, nor, by mirroring, below the lowest.
  proof floor_steps_divides<T>(span.last, scale)
  proof floor_steps_divides<T>(-span.first, scale)
  FinestGrid { span, scale, first_point, points }
}

// Returns the rank of a point, or none if the bits were rejected.
pub inline fn FinestGrid.attempt<T: Ranked, E>(self, read_bits: fn(Width) -> u64 fails E) -> Rank?
    fails E {
  claim if succeeds and result is some(rank) { @span.has(rank) }
  claim if succeeds and result is some(rank) { @is_point(rank) }

  @rank_at(try @points.attempt(read_bits))
}

// The rank of the point that has `index` others below it.
pub inline fn FinestGrid.rank_at(self, index: u64) -> Rank {
  require index < @points.count

  claim @span.has(result) and @is_point(result) and @is_point_at(index, result)

  steps = @first_point + Int(index)
  proof steps_stay_below<T>(steps, @span.last, @scale)
  proof steps_stay_below<T>(-steps, -@span.first, @scale)
  proof steps_give_value<T>(steps, @scale)
  rank_of_steps<T>(steps, @scale)
}

// The rank of the float that's `steps` times 2^scale.
inline fn rank_of_steps<T: Ranked>(steps: Int, scale: Scale) -> Rank {
  shift = missing_digits<T>(steps.abs(), scale)
  steps.sign() * rank_of_significand<T>(steps.abs() << shift, scale - shift)
}

pub spec fn FinestGrid.step_value(self) -> Int { power(2, @scale) }

// Whether this is the rank of the point that has `index` others below it.
pub spec fn FinestGrid.is_point_at(self, index: Int, rank: Int) -> Bool {
  opaque

  value_of<T>(rank) == (@first_point + index) * @step_value()
}

pub spec fn FinestGrid.is_point(self, rank: Int) -> Bool {
  opaque

  value_of<T>(rank) % @step_value() == 0
}

pub fn FinestGrid.count(self) -> u64 {
  claim result
    == multiples_between(value_of<T>(@span.first), value_of<T>(@span.last), @step_value())

  // The highest point is the last float rounded down, and the lowest is the mirror image of that.
  proof floor_steps_divides<T>(@span.last, @scale)
  proof floor_steps_divides<T>(-@span.first, @scale)
  proof is_floor(value_of<T>(@span.last), @step_value(), floor_steps<T>(@span.last, @scale))
  proof is_floor(-value_of<T>(@span.first), @step_value(), floor_steps<T>(-@span.first, @scale))
  @points.count
}

// How many multiples of `step` there are from `low` to `high`.
pub spec fn multiples_between(low: Int, high: Int, step: Int) -> Int {
  if step <= 0 { 0 } else { high.floor_div(step) + (-low).floor_div(step) + 1 }
}

pub fn FinestGrid.step(self) -> Rank {
  claim value_of<T>(result) == @step_value() and 0 < result < T.infinite_rank
  claim every rank in @span.first..@span.last { gap_after<T>(rank) <= value_of<T>(result) } by {
    widest_gap_is_at_an_end<T>(@span.first, @span.last, rank)
  }

  claim value_of<T>(result) == gap_after<T>(@span.first)
    or value_of<T>(result) == gap_after<T>(@span.last - 1)

  proof widest_gap_is_at_an_end<T>(@span.first, @span.last, @span.first)
  proof steps_give_value<T>(1, @scale)
  rank_of_steps<T>(1, @scale)
}

// Whether a permitted float is a point of the grid.
pub fn FinestGrid.has(self, rank: Rank) -> Bool {
  require -T.infinite_rank < rank < T.infinite_rank

  claim if @span.has(rank) { result == @is_point(rank) } by {
    // Both sides of the comparison are exact divisions.
    floor_steps_divides<T>(rank, @scale)
    floor_steps_divides<T>(-rank, @scale)
    floors_meet(
      value_of<T>(rank),
      @step_value(),
      floor_steps<T>(rank, @scale),
      floor_steps<T>(-rank, @scale),
    )
  }

  floor_steps<T>(rank, @scale) == ceiling_steps<T>(rank, @scale)
}

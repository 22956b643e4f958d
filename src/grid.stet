// The finest evenly spaced grid whose points are all permitted floats. Its step is the widest gap
// between two of those floats, and its points are the multiples of that step.
import ./choice { Choice }
import ./ranks { Rank, Ranked }
import ./spacing { Scale, ceiling_steps, floor_steps, missing_digits, rank_of, widest_scale }
import ./span { Span }
import ./words { Width }

// The step is 2^scale, and the lowest point is `first_point` steps from zero.
pub type Grid<T: Ranked> {
  pub readonly span: Span<T>,
  scale: Scale,
  first_point: Int,
  points: Choice,
}
  claim @span.first < @span.last and @scale == widest_scale<T>(@span.first, @span.last)
  claim @first_point == ceiling_steps<T>(@span.first, @scale)
  claim @first_point + @points.count - 1 == floor_steps<T>(@span.last, @scale)
  claim -(2 << T.fraction_bits) <= @first_point
  claim @first_point + @points.count - 1 <= 2 << T.fraction_bits

pub fn Grid.new(span: Span<T>) -> Grid<T> {
  require span.first < span.last

  scale = widest_scale<T>(span.first, span.last)
  first_point = ceiling_steps<T>(span.first, scale)
  points = Choice.new(u64(floor_steps<T>(span.last, scale) - first_point + 1))
  Grid { span, scale, first_point, points }
}

// Returns the rank of a point, or none if the bits were rejected.
pub inline fn Grid.attempt<T: Ranked, E>(self, read_bits: fn(Width) -> u64 fails E) -> Rank?
    fails E {
  claim if succeeds and result is some(rank) { @span.has(rank) }

  steps = @first_point + Int(try @points.attempt(read_bits))
  proof steps_stay_below<T>(steps, @span.last, @scale)
  proof steps_stay_below<T>(-steps, -@span.first, @scale)
  rank_of_steps<T>(steps, @scale)
}

// The rank of the float that's `steps` times 2^scale.
inline fn rank_of_steps<T: Ranked>(steps: Int, scale: Scale) -> Rank {
  shift = missing_digits<T>(steps.abs(), scale)
  steps.sign() * rank_of<T>(steps.abs() << shift, scale - shift)
}

pub fn Grid.count(self) -> u64 { @points.count }

pub fn Grid.step(self) -> Rank { rank_of_steps<T>(1, @scale) }

// Whether a permitted float is a point of the grid.
pub fn Grid.has(self, rank: Rank) -> Bool {
  require rank.abs() < T.infinite_rank

  floor_steps<T>(rank, @scale) == ceiling_steps<T>(rank, @scale)
}

// Whether no gap between this float and zero is wider than 2^scale.
spec fn is_within<T: Ranked>(rank: Rank, scale: Scale) -> Bool {
  rank.abs() < T.infinite_rank and rank.abs() <= (scale + 2) << T.fraction_bits
}

// A multiple of the step that's at most a float has at most that float's rank.
proof fn steps_stay_below<T: Ranked>(steps: Int, rank: Rank, scale: Scale) {
  require is_within<T>(rank, scale), steps.abs() <= 2 << T.fraction_bits
  require steps <= floor_steps<T>(rank, scale)

  claim rank_of_steps<T>(steps, scale) <= rank by bits
}

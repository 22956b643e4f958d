// The finest evenly spaced grid whose points are all permitted floats. Its step is the widest gap
// between two of those floats, and its points are the multiples of that step.
import ./choice { Choice }
import ./ranks { Rank, Ranked }
import ./spacing { Scale, ceiling_steps, floor_steps, missing_digits, rank_of, widest_scale }
import ./span { Span }
import ./words { Width }

// The step is 2^scale, and the lowest point is `first_point` steps from zero.
pub type Grid<T: Ranked> { scale: Scale, first_point: Int, points: Choice }

pub fn Grid.new(span: Span<T>) -> Grid<T> {
  require span.first < span.last

  scale = widest_scale<T>(span.first, span.last)
  first_point = ceiling_steps<T>(span.first, scale)
  points = Choice.new(u64(floor_steps<T>(span.last, scale) - first_point + 1))
  Grid { scale, first_point, points }
}

// Returns the rank of a point, or none if the bits were rejected.
pub inline fn Grid.attempt<T: Ranked, E>(self, read_bits: fn(Width) -> u64 fails E) -> Rank?
    fails E {
  rank_of_steps<T>(@first_point + Int(try @points.attempt(read_bits)), @scale)
}

// The rank of the float that's `steps` times 2^scale.
inline fn rank_of_steps<T: Ranked>(steps: Int, scale: Scale) -> Rank {
  shift = missing_digits<T>(steps.abs(), scale)
  steps.sign() * rank_of<T>(steps.abs() << shift, scale - shift)
}

pub fn Grid.count(self) -> u64 { @points.count }

pub fn Grid.step(self) -> Rank { rank_of_steps<T>(1, @scale) }

// Whether a permitted float is a point of the grid.
pub fn Grid.has(self, rank: Rank) -> Bool {
  require rank.abs() < T.infinite_rank

  floor_steps<T>(rank, @scale) == ceiling_steps<T>(rank, @scale)
}

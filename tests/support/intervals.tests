// Makes intervals for tests, and picks their ends at random.
import everyfloat { Format, Interval }
import random
import ./exact { rank_of }

// Whether the low end is included, and whether the high one is.
pub const kinds_of_ends = [(true, true), (true, false), (false, true), (false, false)]

// Two ordinary ranges, one that's too wide to subtract, and one that has subnormal floats.
pub const ranges = [(0.0, 1.0), (-3.0, 7.0), (F64.min_value(), F64.max_value()), (-1e-310, 1e-307)]

pub fn between<T: Format>(low: T, high: T, has_low: Bool, has_high: Bool) -> Interval<T> {
  Interval.new(
    if has_low { :included(low) } else { :excluded(low) },
    if has_high { :included(high) } else { :excluded(high) },
  )
}

// Two finite ends with `distance` gaps between them, anywhere among the floats.
pub fn ends_apart<T: Format>(distance: Int, edit rng: random.Rng) -> (T, T) {
  limit = T.infinite_rank - 1
  low = rng.below(limit - distance + 1) - rng.below(limit)
  (T.from_rank(low), T.from_rank(low + distance))
}

// A number below `limit` that's as likely to have few digits as many.
pub fn any_distance(limit: Int, edit rng: random.Rng) -> Int {
  rng.below(limit) >> rng.below(u64(limit).bit_width())
}

// Two ends with at least three gaps between them. One has a magnitude from `least` to `most`, and
// is often a power of two, where the gaps change, which `ends_apart` would hardly ever pick. The
// other is any number of floats away, on either side of zero.
pub fn ends_of_magnitude<T: Format>(least: T, most: T, edit rng: random.Rng) -> (T, T) {
  var high = rank_of(least) + rng.below(rank_of(most) - rank_of(least) + 1)
  if rng.below(2) == 0 { high = (high >> T.fraction_bits) << T.fraction_bits }
  distance = 3 + any_distance(rank_of(most) - 2, edit rng)
  low = if rng.below(3) == 0 { min(distance - high, high - 3) } else { high - distance }
  (a, b) = if rng.below(2) == 0 { (low, high) } else { (-high, -low) }
  (T.from_rank(a), T.from_rank(b))
}

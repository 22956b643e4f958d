// How far a radius reaches from a center. Their sum is taken exactly, since in floats it could be
// rounded to beyond the radius, or back to the center, or overflow.
import big { Nat }
import ./nearest { nearest_rank }
import ./ranks { Rank, Ranked }
import ./rounding { rounds_between_thresholds, threshold_is_in_its_gap }
import ./spacing { exact_value }
import ./values { same_order, value_of }

// The rank of the greatest finite float that's below center + radius, or equal to it if
// `is_closed`.
pub fn last_within<T: Ranked>(center: Rank, radius: Rank, is_closed: Bool) -> Int {
  require -T.infinite_rank < center < T.infinite_rank, 0 <= radius < T.infinite_rank

  spec limit = value_of<T>(center) + value_of<T>(radius) + Int(is_closed)
  claim if radius == 0 and not is_closed { result == center - 1 } else { result >= center }
  claim result < T.infinite_rank
  claim value_of<T>(result) < limit
  claim result == T.infinite_rank - 1 or limit <= value_of<T>(result + 1)

  end = exact_value<T>(center).add(exact_value<T>(radius))
  nearest = nearest_rank<T>(end, Nat.from_u64(1))
  order = exact_value<T>(nearest).compare(end)
  is_within = order < 0 or (order == 0 and is_closed)
  last = min(if is_within { nearest } else { nearest - 1 }, T.infinite_rank - 1)

  // The end is between the neighbors of the float that it rounds to.
  proof rounds_between_thresholds<T>(end.value(), 1, nearest)
  proof threshold_is_in_its_gap<T>(nearest, 1)
  proof threshold_is_in_its_gap<T>(nearest + 1, 1)

  // The center is no higher than the end, so it's within reach unless it's an excluded end.
  proof same_order<T>(0, radius)
  proof same_order<T>(last, center)
  proof same_order<T>(center, last + 1)
  last
}

// How far a radius reaches from a center. Their sum is taken exactly, since in floats it could be
// rounded to beyond the radius, or back to the center, or overflow.
import big { Nat }
import ./nearest { nearest_rank }
import ./ranks { Rank, Ranked }
import ./spacing { exact_value }

// The rank of the greatest finite float that's below center + radius, or equal to it if
// `is_closed`.
pub fn last_within<T: Ranked>(center: Rank, radius: Rank, is_closed: Bool) -> Int {
  require center.abs() < T.infinite_rank, 0 <= radius < T.infinite_rank

  end = exact_value<T>(center).add(exact_value<T>(radius))
  nearest = nearest_rank<T>(end, Nat.from_u64(1))
  order = exact_value<T>(nearest).compare(end)
  is_within = order < 0 or (order == 0 and is_closed)
  min(if is_within { nearest } else { nearest - 1 }, T.infinite_rank - 1)
}

// What a weighted draw's chances should be: how much of an interval rounds to each float. This is
// only for claims. Lengths are doubled, so that half of a gap is a whole number.
import ./ranks { Ranked }
import ./values { value_of }
import ./weighted { Rounding }

// The real numbers between two floats, which are given by rank, and how they're rounded.
pub spec data Reals { low: Int, high: Int, has_low: Bool, has_high: Bool, rounding: Rounding }

pub spec fn Reals.first(self) -> Int {
  if @has_low { @low } else { @low + 1 }
}

pub spec fn Reals.last(self) -> Int {
  if @has_high { @high } else { @high - 1 }
}

// The length of the reals that round to the float with this rank.
pub spec fn share<T: Ranked>(reals: Reals, rank: Int) -> Int {
  gap_below = if rank > reals.low { value_of<T>(rank) - value_of<T>(rank - 1) } else { 0 }
  gap_above = if rank < reals.high { value_of<T>(rank + 1) - value_of<T>(rank) } else { 0 }
  match reals.rounding {
    :nearest => gap_below + gap_above
    :down => 2 * gap_above
    :up => 2 * gap_below
  }
}

// The length of all the reals, less those that round to an excluded end.
pub spec fn whole<T: Ranked>(reals: Reals) -> Int {
  lost_low = if reals.has_low { 0 } else { share<T>(reals, reals.low) }
  lost_high = if reals.has_high { 0 } else { share<T>(reals, reals.high) }
  2 * (value_of<T>(reals.high) - value_of<T>(reals.low)) - lost_low - lost_high
}

// The total of the permitted floats' shares.
pub spec fn all_shares<T: Ranked>(reals: Reals) -> Int {
  range_list(reals.first(), reals.last() + 1).sum(rank => share<T>(reals, rank))
}

// No length is lost or counted twice.
pub proof fn shares_make_the_whole<T: Ranked>(reals: Reals) {
  require reals.first() < reals.last()

  claim all_shares<T>(reals) == whole<T>(reals)

  shares_up_to<T>(reals, reals.last())
}

// The shares up to `last` are the whole of an interval that excludes the next float.
proof fn shares_up_to<T: Ranked>(reals: Reals, last: Int) {
  require reals.first() <= last <= reals.high, reals.low < reals.high
  decreases last - reals.first()

  spec shorter = Reals { ..reals, high: min(last + 1, reals.high), has_high: last == reals.high }
  claim range_list(reals.first(), last + 1).sum(rank => share<T>(reals, rank)) == whole<T>(shorter)

  if reals.first() < last { shares_up_to<T>(reals, last - 1) }
}

// The terms that the claims on intervals and samplers use. These are only for claims.

part of everyfloat

// The marks that a layout puts on this interval.
internal spec fn Interval.line(self, layout: Layout) -> Line { line_of(@span, layout) }

// Whether a draw may be `x`.
spec fn Sampler.may_draw(self, x: T) -> Bool {
  x.rank() is some(rank) and @interval.span.has(rank) and @reaches(rank)
}

// Whether the mode gives a chance to the permitted float with this rank.
spec fn Sampler.reaches(self, rank: Int) -> Bool {
  opaque

  match @mode {
    :weighted(plan) => plan.is_reachable(rank)
    :equal(_) => true
    :finest_grid(plan) => plan.is_point(rank)
    :marked_grid(plan) => plan.is_point(rank)
  }
}

// Whether the last attempt was accepted, and chose `x`. So `x` isn't a fallback.
spec fn was_accepted<T: Ranked>(x: T) -> Bool {
  last Sampler.attempt returned some(rank) and x.rank() == rank
}

// Whether the float with this rank is at this position. src/proofs/positions.stet proves that each
// float that can be drawn has one position, and that they're in order.
spec fn Sampler.is_at(self, position: Int, rank: Int) -> Bool {
  0 <= position < @count() and @interval.span.has(rank) and match @mode {
    :weighted(plan) => rank == plan.lowest() + position
    :equal(_) => rank == @interval.span.first + position
    :finest_grid(plan) => plan.is_point_at(position, rank)
    :marked_grid(plan) => plan.is_point_at(position, rank)
  }
}

// A choice that's rejected draws nothing. With equal chances or on a grid, there's an alternative
// for each float that can be drawn, and each draws its own. So those floats are all equally likely.
spec fn Sampler.goes_by(self, choice: Choice, chosen: u64?, outcome: Rank?) -> Bool {
  index = chosen else return outcome is none
  @mode is :weighted(_)
    or (choice.count == @count() and outcome is some(rank) and @is_at(index, rank))
}

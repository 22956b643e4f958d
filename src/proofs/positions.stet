// Why positions list what a sampler can draw in increasing order, and leave nothing out.

part of everyfloat

internal proof fn positions_increase<T: Ranked>(
  sampler: Sampler<T>,
  i: Int,
  a: Int,
  j: Int,
  b: Int,
) {
  require sampler.is_at(i, a), sampler.is_at(j, b)

  claim (i < j) == (a < b)

  match sampler.mode {
    :weighted(_) | :equal(_) => {}
    :finest_grid(plan) => finest_grid.points_increase(plan, i, a, j, b)
    :marked_grid(plan) => marked_grid.points_increase(plan, i, a, j, b)
  }
}

// The position of a float that has a chance.
internal spec fn Sampler.position_of(self, x: T) -> Int {
  opaque

  claim if @may_draw(x) { x.rank() is some(rank) and @is_at(result, rank) }

  rank = x.rank() else return 0
  if not @may_draw(x) { return 0 }
  match @mode {
    :weighted(plan) => rank - plan.lowest()
    :equal(_) => rank - @interval.span.first
    :finest_grid(plan) => plan.index_of(rank)
    :marked_grid(plan) => plan.index_of(rank)
  }
}

// Lemmas for the finest grid's claims.

part of finest_grid

// A multiple of the step that's at most a float has at most that float's rank.
proof fn steps_stay_below<T: Ranked>(steps: Int, rank: Rank, scale: Scale) {
  require has_no_wider_gap<T>(rank, scale), steps.abs() <= 2 << T.fraction_bits
  require steps <= floor_steps<T>(rank, scale)

  claim rank_of_steps<T>(steps, scale) <= rank by bits
}

// Each multiple of the step that a grid can reach is a float, and `rank_of_steps` finds it.
proof fn steps_give_value<T: Ranked>(steps: Int, scale: Scale) {
  require steps.abs() <= 2 << T.fraction_bits, (scale + 2) << T.fraction_bits <= T.infinite_rank

  claim value_of<T>(rank_of_steps<T>(steps, scale)) == steps * power(2, scale)

  if steps != 0 {
    shift = missing_digits<T>(steps.abs(), scale)
    significand = steps.abs() << shift
    prove significand <= 2 << T.fraction_bits by bits
    prove shift == scale or significand >= 1 << T.fraction_bits by bits
    significand_gives_value<T>(rank_of_steps<T>(steps, scale), scale - shift)
    power_of_two_is_shift(shift)
    exponents_add(2, shift, scale - shift)
    prove significand == steps.abs() * power(2, shift)
    prove value_of<T>(rank_of_steps<T>(steps, scale))
      == steps.sign() * significand * power(2, scale - shift)
  }
}

pub proof fn points_increase<T: Ranked>(grid: FinestGrid<T>, i: Int, a: Int, j: Int, b: Int) {
  require grid.is_point_at(i, a), grid.is_point_at(j, b)

  claim (i < j) == (a < b)

  values_increase<T>(min(a, b), max(a, b))
}

// Every point is one of those that are counted.
pub spec fn FinestGrid.index_of(self, rank: Int) -> Int {
  opaque

  require @span.has(rank), @is_point(rank)

  claim 0 <= result < @points.count and @is_point_at(result, rank)

  steps = value_of<T>(rank) / @step_value()
  proof values_increase<T>(@span.first, rank)
  proof values_increase<T>(rank, @span.last)
  prove value_of<T>(rank) == steps * @step_value()
  steps - @first_point
}

proof fn is_floor(n: Int, divisor: Int, quotient: Int) {
  require divisor > 0, quotient * divisor <= n < (quotient + 1) * divisor

  claim n.floor_div(divisor) == quotient
}

// Rounding a quotient down and up give the same number just if it's whole.
proof fn floors_meet(n: Int, divisor: Int, floor: Int, opposite_floor: Int) {
  require divisor > 0, floor * divisor <= n < (floor + 1) * divisor
  require opposite_floor * divisor <= -n < (opposite_floor + 1) * divisor

  claim (floor == -opposite_floor) == (n % divisor == 0)
}

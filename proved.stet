// The package's promises, in terms of the floats' own comparisons and exact values. Each is a
// function that makes the calls that a user would. Nothing imports this file.
//
// The sections follow README.md's "What's proved". The promises that are about one function, such
// as how a draw reads its bits, are claims on that function, in everyfloat.stet or in src/.
import big { exponents_add, power, power_of_two_is_shift }
import ./everyfloat {
  Bits, End, GridRefusal, Interval, Probability, Refusal, Rounding, Sampler, positions_increase,
}
import ./src/finest_grid { multiples_between }
import ./src/lines { Line, is_hit, line_by_parts, line_by_step }
import ./src/marks { Layout }
import ./src/ranks { Ranked }
import ./src/rounding { rounds_to }
import ./src/shares { Reals, all_shares, share, shares_make_the_whole, whole }
import ./src/values { gap_after, one, same_order, value_of }

// ## Terms that several sections use

spec fn float_at<T: Ranked + Number>(end: End<T>) -> T {
  match end {
    :included(x) | :excluded(x) => x
  }
}

spec fn is_finite<T: Ranked + Number>(end: End<T>) -> Bool { F64(float_at(end)).is_finite() }

// What it means for an interval to permit a float.
spec fn permits<T: Ranked + Number>(low: End<T>, high: End<T>, x: T) -> Bool {
  is_above = match low {
    :included(end) => end <= x
    :excluded(end) => end < x
  }

  is_below = match high {
    :included(end) => x <= end
    :excluded(end) => x < end
  }

  F64(x).is_finite() and is_above and is_below
}

spec fn is_negative_zero<T: Ranked + Number>(x: T) -> Bool { F64(x).bits() == 1 << 63 }

// Lengths need the exact values of floats, which src/values.stet gives by rank.
spec fn rank_of<T: Ranked + Number>(x: T) -> Int { x.rank() else 0 }

spec fn worth<T: Ranked + Number>(x: T) -> Int { value_of<T>(rank_of(x)) }

// `value_of` takes the number of a format's digits from the code. With any other number, 1 would be
// worth something else, and so would every length in these claims.
pub proof fn one_is_worth_one() {
  claim worth(F64(1.0)) == power(2, 1074) and worth(F32(1.0)) == power(2, 149)
  claim one<F64>() == worth(F64(1.0)) and one<F32>() == worth(F32(1.0))
}

// ## Intervals

// An interval that's refused permits no float at all, since `x` may be any. One that's accepted has
// just the floats that its ends permit, of which there's at least one.
fn interval_is_right<T: Ranked + Number>(low: End<T>, high: End<T>, x: T) -> Interval<T>? {
  claim never panics
  claim if result is none { not permits(low, high, x) }
  claim if result is some(interval) { interval.has(x) == permits(low, high, x) }
  claim if result is some(interval) {
    permits(low, high, interval.first()) and permits(low, high, interval.last())
  }

  claim if result is some(interval) {
    interval.has(x) == (interval.first() <= x <= interval.last())
  }

  Interval.new(low, high) catch _ { return none }
}

// Each shorthand gives the same interval, or the same refusal, as `new` does for the ends that its
// name says. So all the other claims hold for the shorthands too.
fn by_shorthand<T: Ranked + Number>(low: End<T>, high: End<T>) -> Interval<T> fails Refusal {
  claim never panics
  claim if Interval.new(low, high) returns interval { succeeds and result == interval }
  claim if Interval.new(low, high) fails refusal { fails refusal }

  // A refusal gives the right reason.
  claim if F64(float_at(low)).is_nan() or F64(float_at(high)).is_nan() {
    fails :not_a_number
  } else {
    succeeds or fails :empty
  }

  match (low, high) {
    (:included(a), :included(b)) => Interval.closed(a, b)
    (:included(a), :excluded(b)) => Interval.closed_open(a, b)
    (:excluded(a), :included(b)) => Interval.open_closed(a, b)
    (:excluded(a), :excluded(b)) => Interval.open(a, b)
  }
}

// Leaving out an interval's least float lowers its count by exactly one. With the claims above,
// that fixes every count, by induction.
fn count_is_right<T: Ranked + Number>(low: End<T>, high: End<T>) -> Bool {
  claim never panics
  claim result

  interval = Interval.new(low, high) catch _ { return true }
  rest = Interval.new(:excluded(interval.first()), high) catch _ { return interval.count() == 1 }
  interval.count() == rest.count() + 1
}

pub type Mode = weighted(Rounding) | equally_likely | finest_grid | marked_grid(Layout)

fn sampler_for<T: Ranked + Number>(low: End<T>, high: End<T>, mode: Mode) -> Sampler<T> {
  claim if succeeds {
    Interval.new(low, high) returns interval and result.interval == interval
  }

  // An interval that's accepted is only refused a mode that needs two finite ends, unless it's a
  // marked grid, which has refusals of its own.
  claim if mode is not :marked_grid(_) and Interval.new(low, high) returns _ {
    fails == (mode != :equally_likely and not (is_finite(low) and is_finite(high)))
  }

  interval = Interval.new(low, high)
  match mode {
    :weighted(rounding) => interval.weighted(rounding)
    :equally_likely => interval.equally_likely()
    :finest_grid => interval.grid()
    :marked_grid(layout) => marked_grid(interval, layout)
  }
}

// ## Intervals from a center and a radius

fn around<T: Ranked + Number>(center: T, radius: T, is_closed: Bool) -> Interval<T> fails Refusal {
  claim never panics

  // It's refused for the first reason that applies, and for no other.
  claim if F64(center).is_nan() or F64(radius).is_nan() {
    fails :not_a_number
  } else if not F64(center).is_finite() or F64(radius) < 0.0 {
    fails :empty
  } else if F64(radius) == 0.0 and not is_closed {
    fails :empty
  } else {
    succeeds
  }

  if is_closed {
    Interval.closed_around(center, radius)
  } else {
    Interval.open_around(center, radius)
  }
}

// It has just the finite floats that are within the radius, by their exact values.
fn around_has<T: Ranked + Number>(center: T, radius: T, is_closed: Bool, x: T) -> Bool {
  spec distance = (worth(x) - worth(center)).abs()
  spec is_near = distance < worth(radius) or (is_closed and distance == worth(radius))
  claim if succeeds {
    result == (F64(x).is_finite() and (is_near or not F64(radius).is_finite()))
  }

  interval = around(center, radius, is_closed)

  // The floats on both sides of each end settle all the others.
  proof same_order<T>(rank_of(x), rank_of(interval.first()))
  proof same_order<T>(rank_of(x), rank_of(interval.first()) - 1)
  proof same_order<T>(rank_of(x), rank_of(interval.last()))
  proof same_order<T>(rank_of(x), rank_of(interval.last()) + 1)
  interval.has(x)
}

// It's the interval that `new` makes from these ends, so all the other claims hold for it too. They
// are infinite only if the radius is.
fn around_is_ordinary<T: Ranked + Number>(center: T, radius: T, is_closed: Bool) -> Bool {
  claim if succeeds { result }

  interval = around(center, radius, is_closed)
  (first, last) = (interval.first(), interval.last())
  below = T.from_rank((first.rank() else return false) - 1)
  above = T.from_rank((last.rank() else return false) + 1)
  (low, high): (End<T>, End<T>) = if not F64(radius).is_finite() {
    (:included(T.from_rank(-T.infinite_rank)), :included(T.from_rank(T.infinite_rank)))
  } else {
    (
      if is_closed or not F64(below).is_finite() { :included(first) } else { :excluded(below) },
      if is_closed or not F64(above).is_finite() { :included(last) } else { :excluded(above) },
    )
  }

  interval == (Interval.new(low, high) catch _ { return false })
}

// If center - radius and center + radius are floats, it's the interval with those two ends.
fn around_has_exact_ends<T: Ranked + Number>(
  center: T,
  radius: T,
  is_closed: Bool,
  low: T,
  high: T,
) -> Interval<T> {
  spec are_finite = F64(radius).is_finite() and F64(low).is_finite() and F64(high).is_finite()
  spec are_exact =
    worth(low) == worth(center) - worth(radius) and worth(high) == worth(center) + worth(radius)

  claim if succeeds and are_finite and are_exact {
    if is_closed {
      Interval.closed(low, high) returns interval and result == interval
    } else {
      Interval.open(low, high) returns interval and result == interval
    }
  }

  interval = around(center, radius, is_closed)

  // Each end is the outermost permitted float, or the next one.
  proof same_order<T>(rank_of(low), rank_of(interval.first()))
  proof same_order<T>(rank_of(low), rank_of(interval.first()) - 1)
  proof same_order<T>(rank_of(high), rank_of(interval.last()))
  proof same_order<T>(rank_of(high), rank_of(interval.last()) + 1)
  interval
}

// ## Draws

pub data Unplugged {}

// Stands for any generator, since a proof knows nothing of its answers.
pub port Generator {
  next() -> u64 fails Unplugged
}

fn draw_is_permitted<T: Ranked + Number>(low: End<T>, high: End<T>, mode: Mode) -> T {
  claim never panics
  claim if succeeds { permits(low, high, result) }
  claim if succeeds { not is_negative_zero(result) }

  // A generator that fails is never made up for.
  claim if succeeds { Generator.next never failed }

  sampler_for(low, high, mode).draw(() => Generator.next())
}

fn draw_from_is_permitted<T: Ranked + Number>(
  low: End<T>,
  high: End<T>,
  mode: Mode,
  edit bits: Bits,
) -> T {
  claim never panics
  claim if succeeds { permits(low, high, result) }
  claim if succeeds { not is_negative_zero(result) }

  sampler_for(low, high, mode).draw_from(edit bits)
}

// A float whose reported chance is 0 is never drawn. So a draw from a grid is always on the grid.
fn chances_of_draws<T: Ranked + Number>(
  sampler: Sampler<T>,
  edit bits: Bits,
) -> (Probability, Probability) {
  claim if succeeds { not result.0.is_zero() and not result.1.is_zero() }

  (
    sampler.probability(sampler.draw(() => Generator.next())),
    sampler.probability(sampler.draw_from(edit bits)),
  )
}

// ## What a sampler reports

spec fn reals_between<T: Ranked + Number>(low: End<T>, high: End<T>, rounding: Rounding) -> Reals {
  Reals {
    low: rank_of(float_at(low)),
    high: rank_of(float_at(high)),
    has_low: low is :included(_),
    has_high: high is :included(_),
    rounding,
  }
}

// A float's reported chance is its share of the real numbers that round to a permitted float.
fn weighted_chance<T: Ranked + Number>(
  low: End<T>,
  high: End<T>,
  rounding: Rounding,
  x: T,
) -> Probability {
  spec reals = reals_between(low, high, rounding)
  claim if succeeds and Interval.new(low, high) returns interval {
    if not interval.has(x) {
      result.is_zero()
    } else if interval.count() == 1 {
      result.is_ratio(1, 1)
    } else {
      result.is_ratio(share<T>(reals, rank_of(x)), whole<T>(reals))
    }
  }

  Interval.new(low, high).weighted(rounding).probability(x)
}

// So the reported chances add up to 1.
pub proof fn chances_add_up(reals: Reals) {
  require reals.first() < reals.last()

  claim all_shares<F64>(reals) == whole<F64>(reals) by { shares_make_the_whole<F64>(reals) }
  claim all_shares<F32>(reals) == whole<F32>(reals) by { shares_make_the_whole<F32>(reals) }
}

// With equal chances, every permitted float is counted, and is reported as likely as the others.
fn equal_chance<T: Ranked + Number>(interval: Interval<T>, x: T) -> Probability {
  claim result.is_ratio(Int(interval.has(x)), interval.count())
  claim interval.equally_likely().count() == interval.count()

  interval.equally_likely().probability(x)
}

// A weighted sampler's count is that of the floats that have a chance. Those are all the permitted
// ones, but for an end that nothing rounds to.
fn weighted_count_is_right<T: Ranked + Number>(
  low: End<T>,
  high: End<T>,
  rounding: Rounding,
  x: T,
) -> Bool {
  claim if succeeds { result }

  interval = Interval.new(low, high)
  sampler = interval.weighted(rounding)
  drawable = match (rounding, low, high) {
    (:down, _, :included(end)) if interval.count() > 1 => Interval.new(low, :excluded(end))
    (:up, :included(end), _) if interval.count() > 1 => Interval.new(:excluded(end), high)
    else => interval
  } catch _ {
    return false
  }

  sampler.count() == drawable.count() and sampler.probability(x).is_zero() != drawable.has(x)
}

// The finest grid's step is the widest gap between two neighboring permitted floats.
fn finest_grid_step<T: Ranked + Number>(interval: Interval<T>, x: T) -> T? {
  spec first = rank_of(interval.first())
  spec last = rank_of(interval.last())
  claim if succeeds { (result is none) == (first == last) }
  claim if succeeds and result is some(step) {
    worth(step) == gap_after<T>(first) or worth(step) == gap_after<T>(last - 1)
  }

  claim if succeeds and result is some(step) and first <= rank_of(x) < last {
    gap_after<T>(rank_of(x)) <= worth(step)
  }

  interval.grid().step()
}

// It counts the multiples of its step that lie in the interval. It reports the same chance for each
// of them, and none for any other float. If it has no step, it has the interval's one float.
fn finest_grid_chance<T: Ranked + Number>(interval: Interval<T>, x: T) -> Probability {
  claim if succeeds and interval.grid() returns grid {
    if grid.step() is some(step) {
      grid.count()
        == multiples_between(worth(interval.first()), worth(interval.last()), worth(step))
    } else {
      grid.count() == 1
    }
  }

  claim if succeeds and interval.grid() returns grid {
    if grid.step() is some(step) {
      worth(step) > 0
        and result.is_ratio(Int(interval.has(x) and worth(x) % worth(step) == 0), grid.count())
    } else {
      result.is_ratio(Int(interval.has(x)), 1)
    }
  }

  interval.grid().probability(x)
}

// In every mode, each position below the count holds a float that has a chance, and a later
// position holds a greater one. So there are at least `count()` such floats.
fn positions_are_in_order<T: Ranked + Number>(sampler: Sampler<T>, i: u64, j: u64) -> Bool {
  claim result

  a = sampler.at(i) else return i >= sampler.count()
  b = sampler.at(j) else return j >= sampler.count()
  proof positions_increase(sampler, i, rank_of(a), j, rank_of(b))
  has_chance = not sampler.probability(a).is_zero()
  i < sampler.count() and has_chance and (i < j) == (a < b)
}

// And there are no more, since each of them is at some position. A zero there is +0.
fn no_float_is_left_out<T: Ranked + Number>(sampler: Sampler<T>, x: T, position: u64) -> T? {
  spec has_chance = not sampler.probability(x).is_zero()
  claim if has_chance { 0 <= sampler.position_of(x) < sampler.count() }
  claim if has_chance and position == sampler.position_of(x) { result == x }
  claim if result is some(found) { not is_negative_zero(found) }

  found = try sampler.at(position)
  if not sampler.probability(x).is_zero() {
    proof positions_increase(sampler, position, rank_of(found), sampler.position_of(x), rank_of(x))
    proof positions_increase(sampler, sampler.position_of(x), rank_of(x), position, rank_of(found))
  }

  found
}

// ## Marked grids

// The claims below call a grid's marks `interval.line(layout)`. Those are the ones that were asked
// for, as src/lines.stet defines them.
fn marks_are_as_asked<T: Ranked + Number>(
  low: End<T>,
  high: End<T>,
  layout: Layout,
) -> Interval<T> {
  claim if succeeds {
    result.line(layout) == match layout {
      :step(numerator, denominator) => line_by_step<T>(numerator, denominator)
      :parts(n) => line_by_parts<T>(rank_of(float_at(low)), rank_of(float_at(high)), n)
    }
  }

  Interval.new(low, high)
}

fn marked_grid<T: Ranked + Number>(interval: Interval<T>, layout: Layout) -> Sampler<T>
    fails GridRefusal {
  claim if succeeds { result.interval == interval }

  match layout {
    :step(numerator, denominator) => interval.grid_by_step(numerator, denominator)
    :parts(n) => interval.grid_by_parts(n)
  }
}

spec fn is_point<T: Ranked + Number>(interval: Interval<T>, marks: Line, x: T) -> Bool {
  interval.has(x) and is_hit<T>(marks, rank_of(x))
}

// A marked grid's points are the permitted floats that a mark rounds to. It reports the same chance
// for each of them, and none for any other float.
fn marked_grid_chance<T: Ranked + Number>(
  interval: Interval<T>,
  layout: Layout,
  x: T,
) -> (Probability, u64) {
  claim if succeeds {
    result.0.is_ratio(Int(is_point(interval, interval.line(layout), x)), result.1)
  }

  grid = marked_grid(interval, layout)
  (grid.probability(x), grid.count())
}

// Whether the spacing is less than a gap between two neighboring permitted floats.
spec fn is_too_fine<T: Ranked + Number>(interval: Interval<T>, marks: Line) -> Bool {
  any rank in rank_of(interval.first())..rank_of(interval.last()) {
    marks.stride < gap_after<T>(rank) * marks.denominator
  }
}

// It's refused for the first reason that applies. If that's for having no point, then it has none,
// since `x` may be any float.
fn marked_grid_refusal<T: Ranked + Number>(
  low: End<T>,
  high: End<T>,
  layout: Layout,
  x: T,
) -> GridRefusal? {
  claim if succeeds and Interval.new(low, high) returns interval {
    if not (is_finite(low) and is_finite(high)) {
      result == :unbounded
    } else if layout is :step(0, _) | :step(_, 0) | :parts(0) {
      result == :zero
    } else if is_too_fine(interval, interval.line(layout)) {
      result == :too_fine
    } else {
      result is none or (result == :no_point and not is_point(interval, interval.line(layout), x))
    }
  }

  interval = Interval.new(low, high)
  _ = marked_grid(interval, layout) catch refusal { return refusal }
  none
}

// Its step is the float nearest to its spacing, unless that's infinite or there's only one point.
fn marked_grid_step<T: Ranked + Number>(interval: Interval<T>, layout: Layout) -> (T?, u64) {
  spec marks = interval.line(layout)
  claim if succeeds and result.0 is some(step) {
    result.1 > 1
      and F64(step).is_finite()
      and rounds_to<T>(marks.stride, marks.denominator, rank_of(step))
  }

  claim if succeeds and result.0 is none {
    result.1 == 1 or rounds_to<T>(marks.stride, marks.denominator, T.infinite_rank)
  }

  grid = marked_grid(interval, layout)
  (grid.step(), grid.count())
}

// ## Panics

// That a draw never panics is claimed under Draws. It may not end, since its bits could be rejected
// forever.

fn making_never_panics<T: Ranked + Number>(low: End<T>, high: End<T>, mode: Mode) -> Sampler<T> {
  claim never panics

  sampler_for(low, high, mode)
}

// The claims above only speak of calls that return, and these calls always do.
fn reports_return<T: Ranked + Number>(sampler: Sampler<T>, x: T, position: u64) {
  claim never panics
  claim terminates

  interval = sampler.interval
  _ = (interval.count(), interval.has(x), interval.first(), interval.last())
  _ = (sampler.count(), sampler.step(), sampler.probability(x), sampler.at(position))
  _ = sampler.probability(x).nearest_float()
}

// ## Entry points

// A generic function is only proved for the types that it's called with. So `for_format` has to
// call each promise above, and `for_f64` and `for_f32` call that with any inputs at all.
pub data Inputs<T: Ranked + Number> {
  low: End<T>,
  high: End<T>,
  center: T,
  radius: T,
  is_closed: Bool,
  mode: Mode,
  x: T,
  y: T,
  i: u64,
  j: u64,
}

pub fn for_f64(inputs: Inputs<F64>, edit bits: Bits) { for_format(inputs, edit bits) }
pub fn for_f32(inputs: Inputs<F32>, edit bits: Bits) { for_format(inputs, edit bits) }

// A refusal skips the calls after it, and this claim then says nothing of them. So the promises
// about an interval come before any call that could refuse it a mode.
fn for_format<T: Ranked + Number>(inputs: Inputs<T>, edit bits: Bits) {
  claim never panics

  Inputs { low, high, center, radius, is_closed, mode, x, y, i, j } = inputs
  _ = around_has(center, radius, is_closed, x)
  _ = around_is_ordinary(center, radius, is_closed)
  _ = around_has_exact_ends(center, radius, is_closed, x, y)

  _ = interval_is_right(low, high, x)
  _ = count_is_right(low, high)
  interval = by_shorthand(low, high)
  match mode {
    :weighted(rounding) => {
      _ = weighted_chance(low, high, rounding, x)
      _ = weighted_count_is_right(low, high, rounding, x)
    }
    :equally_likely => _ = equal_chance(interval, x)
    :finest_grid => {
      _ = finest_grid_step(interval, x)
      _ = finest_grid_chance(interval, x)
    }
    :marked_grid(layout) => {
      _ = marks_are_as_asked(low, high, layout)
      _ = marked_grid_refusal(low, high, layout, x)
      _ = marked_grid_chance(interval, layout, x)
      _ = marked_grid_step(interval, layout)
    }
  }

  sampler = making_never_panics(low, high, mode)
  reports_return(sampler, x, i)
  _ = positions_are_in_order(sampler, i, j)
  _ = no_float_is_left_out(sampler, x, i)
  _ = chances_of_draws(sampler, edit bits)
  _ = draw_is_permitted(low, high, mode)
  _ = draw_from_is_permitted(low, high, mode, edit bits)
}

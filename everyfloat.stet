// Draws floating-point numbers from any interval, with each representable value properly weighted.
//
// Make an `Interval`, ask it for a `Sampler` in the mode that you want, and draw from that. This
// file has those calls, and proved.stet says what's proved of them.

pub module

part src/attempts, src/generator, src/proofs/positions, src/terms

import ./src/choice { Choice }
import ./src/finest_grid { FinestGrid }
import ./src/lines { Line, is_hit }
import ./src/marked_grid { MarkedGrid }
import ./src/marks { Layout, Marks, line_of }
import ./src/probability { impossible, one_in }
import ./src/ranks { Rank, Ranked }
import ./src/reach { last_within }
import ./src/span { Span }
import ./src/supply
import ./src/weighted { Weighted }
import ./src/words { Width, WordReader }

// F64 or F32. Write `T: everyfloat.Format` in a function that works on both. Its members are for
// the package's own use.
pub trait Format = Ranked

pub type Bits = supply.Bits
pub type OutOfBits = supply.OutOfBits
pub type Probability = probability.Probability
pub type Rounding = weighted.Rounding

// ## Refusals

pub type Refusal = not_a_number | empty

Refusal is Shown {
  fn text(self) -> Text {
    match self {
      :not_a_number => "an end of the interval isn't a number"
      :empty => "the interval has no finite float in it"
    }
  }
}

// An interval with an infinite end has no uniform real number, and no grid that spans it.
pub data Unbounded {}

Unbounded is Shown {
  fn text(self) -> Text {
    "draws can't be spread evenly over an interval with an infinite end"
  }
}

// Why a marked grid is refused. It's the first of these that applies.
pub type GridRefusal = unbounded | zero | too_fine | no_point

GridRefusal is Shown {
  fn text(self) -> Text {
    match self {
      :unbounded => "no grid spans an interval with an infinite end"
      :zero => "a grid's step or number of parts can't be given with a 0"
      :too_fine => "the grid's spacing is less than the widest gap between the interval's floats"
      :no_point => "the grid has no point in the interval"
    }
  }
}

// ## Intervals

pub type End<T: Ranked> = included(T) | excluded(T)

// An interval of F64s or of F32s. It *permits* the finite floats between its ends, and each finite
// end that's included. It always permits at least one. 0 and -0 are the same float here, so to
// exclude either is to exclude both.
pub type Interval<T: Ranked> { span: Span<T> }

// An interval whose low end is above its high one is empty.
pub fn Interval.new(low: End<T>, high: End<T>) -> Interval<T> fails Refusal {
  low_rank = low.value().rank() else fail :not_a_number
  high_rank = high.value().rank() else fail :not_a_number
  first = max(low_rank + Int(low is :excluded(_)), 1 - T.infinite_rank)
  last = min(high_rank - Int(high is :excluded(_)), T.infinite_rank - 1)
  if first > last { fail :empty }
  Interval { span: Span { low: low_rank, high: high_rank, first, last } }
}

fn End.value(self) -> T {
  match self {
    :included(x) | :excluded(x) => x
  }
}

// [low, high]
pub fn Interval.closed(low: T, high: T) -> Interval<T> fails Refusal {
  Interval.new(:included(low), :included(high))
}

// [low, high)
pub fn Interval.closed_open(low: T, high: T) -> Interval<T> fails Refusal {
  Interval.new(:included(low), :excluded(high))
}

// (low, high]
pub fn Interval.open_closed(low: T, high: T) -> Interval<T> fails Refusal {
  Interval.new(:excluded(low), :included(high))
}

// (low, high)
pub fn Interval.open(low: T, high: T) -> Interval<T> fails Refusal {
  Interval.new(:excluded(low), :excluded(high))
}

// The floats that are at most `radius` from `center`. The distance is exact, so an end that isn't a
// float moves inward to the next one. Only an infinite radius gives infinite ends.
pub fn Interval.closed_around(center: T, radius: T) -> Interval<T> fails Refusal {
  claim if succeeds { result.has(center) }

  Interval<T>.around(center, radius, is_closed: true)
}

// The floats that are less than `radius` from `center`. An end that isn't a float moves outward to
// the next one, which is excluded. If that would be infinite, the last finite float is included.
pub fn Interval.open_around(center: T, radius: T) -> Interval<T> fails Refusal {
  claim if succeeds { result.has(center) }

  Interval<T>.around(center, radius, is_closed: false)
}

fn Interval.around(center: T, radius: T, is_closed: Bool) -> Interval<T> fails Refusal {
  claim if succeeds { result.has(center) }

  center_rank = center.rank() else fail :not_a_number
  radius_rank = radius.rank() else fail :not_a_number
  if center_rank.abs() == T.infinite_rank or radius_rank < 0 { fail :empty }
  if radius_rank == T.infinite_rank { return Interval.open(T.from_rank(-radius_rank), radius) }

  // The low side is the mirror image of the high one.
  first = -last_within<T>(-center_rank, radius_rank, is_closed)
  last = last_within<T>(center_rank, radius_rank, is_closed)
  if first > last { fail :empty }

  // An open end is the next float outward, if there's a finite one.
  low = if is_closed or first == 1 - T.infinite_rank { first } else { first - 1 }
  high = if is_closed or last == T.infinite_rank - 1 { last } else { last + 1 }
  Interval { span: Span { low, high, first, last } }
}

// Whether the interval permits `x`.
pub fn Interval.has(self, x: T) -> Bool { x.rank() is some(rank) and @span.has(rank) }

// How many floats the interval permits.
pub fn Interval.count(self) -> u64 { @span.count() }

// The least float that the interval permits.
pub fn Interval.first(self) -> T {
  claim result.rank() == @span.first

  T.from_rank(@span.first)
}

// The greatest float that the interval permits.
pub fn Interval.last(self) -> T {
  claim result.rank() == @span.last

  T.from_rank(@span.last)
}

// ## Modes

// Draws as if by rounding a real number that's uniform between the ends, and starting again if that
// gives an excluded end. With `:nearest`, every permitted float has a chance. Nothing rounds down
// to the high end or up to the low one, so that's only drawn if it's the interval's only float.
pub fn Interval.weighted(self, rounding: Rounding = :nearest) -> Sampler<T> fails Unbounded {
  claim if succeeds { result.interval == self }

  if not @span.is_bounded() { fail Unbounded {} }
  if @span.first == @span.last { return @equally_likely() }
  Sampler { interval: self, mode: :weighted(Weighted.new(@span, rounding)) }
}

// Makes every permitted float equally likely. Floats crowd together near zero, so most draws from a
// wide interval are far smaller than its ends.
pub fn Interval.equally_likely(self) -> Sampler<T> {
  claim result.interval == self

  Sampler { interval: self, mode: :equal(Choice.new(@count())) }
}

// Makes every point of the *finest grid* equally likely. Its step is the widest gap between two
// neighboring permitted floats, and its points are the permitted multiples of that. So [0, 1) has
// the usual 2^53 points, and an end that's not a multiple of the step is never drawn.
pub fn Interval.grid(self) -> Sampler<T> fails Unbounded {
  claim if succeeds { result.interval == self }

  if not @span.is_bounded() { fail Unbounded {} }
  if @span.first == @span.last { return @equally_likely() }
  Sampler { interval: self, mode: :finest_grid(FinestGrid.new(@span)) }
}

// Makes a *marked grid*, whose marks are the whole multiples of numerator / denominator. Each is
// rounded once to the nearest float, and the results that the interval permits are the points, all
// equally likely. So by step 1/10, [0.1, 0.3] has 0.1, 0.2 and 0.3.
pub fn Interval.grid_by_step(self, numerator: u64, denominator: u64) -> Sampler<T>
    fails GridRefusal {
  claim if succeeds { result.interval == self }

  @marked_grid(:step(numerator, denominator))
}

// Makes a marked grid from the n + 1 real numbers that cut the interval into n equal parts. They
// run from its low end to its high one, whether or not those are included.
pub fn Interval.grid_by_parts(self, n: u64) -> Sampler<T> fails GridRefusal {
  claim if succeeds { result.interval == self }

  @marked_grid(:parts(n))
}

fn Interval.marked_grid(self, layout: Layout) -> Sampler<T> fails GridRefusal {
  claim if succeeds { result.interval == self }
  claim if succeeds {
    every rank in @span.first..=@span.last {
      result.reaches(rank) == is_hit<T>(@line(layout), rank)
    }
  }

  if not @span.is_bounded() { fail :unbounded }
  if layout.has_zero() { fail :zero }
  marks = Marks { span: @span, layout }
  if @span.first == @span.last {
    if not marks.hit(@span.first) { fail :no_point }
    return @equally_likely()
  }

  if marks.are_too_fine() { fail :too_fine }
  plan = MarkedGrid.new(marks) else fail :no_point
  Sampler { interval: self, mode: :marked_grid(plan) }
}

// ## Draws

// A way to draw from an interval. It never changes, so make it once and draw from it many times.
pub type Sampler<T: Ranked> { pub readonly interval: Interval<T>, mode: Mode<T> }
  claim match @mode {
    :weighted(plan) => plan.span == @interval.span
    :equal(choice) => choice.count == @interval.span.count()
    :finest_grid(plan) => plan.span == @interval.span
    :marked_grid(plan) => plan.marks.span == @interval.span
  }

type Mode<T: Ranked> =
  | weighted(Weighted<T>)
  | equal(Choice)
  | finest_grid(FinestGrid<T>)
  | marked_grid(MarkedGrid<T>)

// Draws a float, with bits from a generator that returns a u64 of 64 random bits at each call. One
// that returns a narrower type doesn't compile. Most draws call it once, and the bits that are left
// over are dropped. If it fails, so does the draw, and drawing again favors the results that need
// fewer words. `draw_from` can carry on without that. Leave out `_default`.
pub fn Sampler.draw<T: Ranked, W: Word, E>(
  self,
  next_word: fn() -> W fails E,
  _default: DefaultWord<W>? = none,
) -> T fails E {
  claim if succeeds { @interval.has(result) and @may_draw(result) }
  claim if succeeds { was_accepted(result) }

  var reader = WordReader.new()
  @draw_bits(width => reader.read(width, () => next_word().whole()))
}

// Draws a float from a limited supply of bits, and uses up only those that it reads. If there are
// too few, it uses none. So after `bits.add(more)`, the next call finishes the same draw. Starting
// afresh would have favored the results that need fewer bits, and giving those bits to another
// sampler would skew its draw.
pub fn Sampler.draw_from(self, edit bits: Bits) -> T fails OutOfBits {
  claim if succeeds { @interval.has(result) and @may_draw(result) }
  claim if succeeds { was_accepted(result) }
  claim if fails { identical(bits, old bits) }

  // It fails just if it needed a bit that wasn't there, so it never makes do without one.
  claim fails == (supply.peek failed _)

  // It starts at the first unused bit, and uses up all that it has read.
  claim before supply.peek(_, start, _) { start == 0 or supply.peek returned _ }
  claim if succeeds {
    last supply.peek(_, start, size) returned _ and bits.is_rest_of(old bits, start + size)
  }

  var offset = 0
  x = @draw_bits(width => {
    // All that the draw learns of the supply is its next bits, each of them once.
    claim fails == (old offset + width > bits.remaining())
    claim if succeeds {
      result == bits.number(old offset, width) and offset == old offset + width
    }

    value = supply.peek(bits, offset, width)
    offset += width
    value
  })

  supply.skip(edit bits, offset)
  x
}

// ## What a sampler reports

// The exact chance that a draw from random bits is `x`. It's 0 for what the interval doesn't
// permit.
pub fn Sampler.probability(self, x: T) -> Probability {
  claim result.is_zero() != @may_draw(x)
  claim if @mode is not :weighted(_) { result.is_ratio(Int(@may_draw(x)), @count()) }

  rank = x.rank() else return impossible()
  if not @interval.span.has(rank) { return impossible() }
  match @mode {
    :weighted(plan) => plan.probability(rank)
    :equal(choice) => one_in(choice.count)
    :finest_grid(plan) => if plan.has(rank) { one_in(plan.count()) } else { impossible() }
    :marked_grid(plan) => if plan.has(rank) { one_in(plan.count()) } else { impossible() }
  }
}

// How many different floats can be drawn.
pub fn Sampler.count(self) -> u64 {
  claim result > 0

  match @mode {
    :weighted(plan) => plan.count()
    :equal(choice) => choice.count
    :finest_grid(plan) => plan.count()
    :marked_grid(plan) => plan.count()
  }
}

// The float at this position among those that can be drawn, counting from 0 in increasing order.
// It's none from `count()` upward.
pub fn Sampler.at(self, position: u64) -> T? {
  claim (result is none) == (position >= @count())
  claim if result is some(x) {
    @may_draw(x) and x.rank() is some(rank) and @is_at(position, rank)
  }

  if position >= @count() { return none }
  T.from_rank(match @mode {
    :weighted(plan) => plan.rank_at(position)
    :equal(_) => @interval.span.rank_at(position)
    :finest_grid(plan) => plan.rank_at(position)
    :marked_grid(plan) => plan.rank_at(position)
  })
}

// The float that's nearest to a grid's exact spacing. It's none for the other modes, for a single
// point, and if it would be infinite.
pub fn Sampler.step(self) -> T? {
  claim match @mode {
    :weighted(_) | :equal(_) => result is none
    :finest_grid(plan) => result is some(step) and step.rank() == plan.step()
    :marked_grid(plan) => if result is some(step) {
      step.rank() is some(rank) and plan.has_step(rank)
    } else {
      plan.has_step(none)
    }
  }

  match @mode {
    :weighted(_) | :equal(_) => none
    :finest_grid(plan) => T.from_rank(plan.step())
    :marked_grid(plan) => T.from_rank(try plan.step())
  }
}

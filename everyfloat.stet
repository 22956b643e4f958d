// Draws floating-point numbers from any interval, with each representable value properly weighted.

pub module

import ./src/ranks { Ranked }
import ./src/span { Span }

pub type End<T: Ranked> = included(T) | excluded(T)

pub type Refusal = not_a_number | empty

Refusal is Shown {
  fn text(self) -> Text {
    match self {
      :not_a_number => "an end of the interval isn't a number"
      :empty => "the interval has no finite float in it"
    }
  }
}

// An interval of F64s or of F32s. It *permits* the finite floats between its ends, and each finite
// end that's included. It always permits at least one. 0 and -0 are the same float here, so to
// exclude either is to exclude both.
pub type Interval<T: Ranked> { span: Span<T> }

// An interval whose low end is above its high one is empty.
pub fn Interval.new(low: End<T>, high: End<T>) -> Interval<T> fails Refusal {
  low_rank = low.value().rank() else fail :not_a_number
  high_rank = high.value().rank() else fail :not_a_number
  first = max(low_rank + Int(low is :excluded(_)), 1 - T.infinite_rank)
  last = min(high_rank - Int(high is :excluded(_)), T.infinite_rank - 1)
  if first > last { fail :empty }
  Interval { span: Span { low: low_rank, high: high_rank, first, last } }
}

fn End.value(self) -> T {
  match self {
    :included(x) | :excluded(x) => x
  }
}

// [low, high]
pub fn Interval.closed(low: T, high: T) -> Interval<T> fails Refusal {
  Interval.new(:included(low), :included(high))
}

// [low, high)
pub fn Interval.closed_open(low: T, high: T) -> Interval<T> fails Refusal {
  Interval.new(:included(low), :excluded(high))
}

// (low, high]
pub fn Interval.open_closed(low: T, high: T) -> Interval<T> fails Refusal {
  Interval.new(:excluded(low), :included(high))
}

// (low, high)
pub fn Interval.open(low: T, high: T) -> Interval<T> fails Refusal {
  Interval.new(:excluded(low), :excluded(high))
}

// Whether the interval permits `x`.
pub fn Interval.has(self, x: T) -> Bool { x.rank() is some(rank) and @span.has(rank) }

// How many floats the interval permits.
pub fn Interval.count(self) -> u64 { @span.count() }

// The least float that the interval permits.
pub fn Interval.first(self) -> T { T.from_rank(@span.first) }

// The greatest float that the interval permits.
pub fn Interval.last(self) -> T { T.from_rank(@span.last) }

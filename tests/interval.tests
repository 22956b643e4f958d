// Which floats an interval has, and when it's refused.
import everyfloat { Interval, Unbounded }

const infinity = F64.infinity()
const smallest = 5e-324

test "counts are exact" {
  expect Interval.closed_open(1.0, 2.0).count() == 1 << 52
  expect Interval.closed(0.0, 1.0).count() == (1023 << 52) + 1
  expect Interval.open(0.0, 1.0).count() == (1023 << 52) - 1
  expect Interval<F32>.open_closed(1.0, 4.0).count() == 1 << 24
}

test "an infinite end is never permitted, even if it's included" {
  all = Interval.closed(-infinity, infinity)

  // Of the 2^64 patterns, 2^53 are infinities or NaNs, and one is the second zero.
  expect all.count() == 18_437_736_874_454_810_623
  expect all.first() == F64.min_value() and all.last() == F64.max_value()
  expect not all.has(each(infinity, -infinity, F64.nan()))
  expect Interval.open(-F32.infinity(), F32.infinity()).count() == 4_278_190_079
}

test "the two zeros are one float" {
  zero = each(0.0, -0.0)
  other_zero = each(0.0, -0.0)
  expect Interval.closed(-smallest, smallest).count() == 3
  expect Interval.closed(zero, other_zero).count() == 1
  expect Interval.closed(zero, 1.0).has(other_zero)
  expect not Interval.open(zero, 1.0).has(other_zero)
  expect not Interval.open(-1.0, zero).has(other_zero)
  expect Interval.closed_open(zero, other_zero) fails :empty
  expect Interval.closed(zero, 1.0).first().bits() == 0
}

test "an interval with no permitted float is refused" {
  expect Interval.closed(2.0, 1.0) fails :empty
  expect Interval.closed_open(1.0, 1.0) fails :empty
  expect Interval.open(1.0, 1.0 + F64.epsilon()) fails :empty
  expect Interval.open(0.0, smallest) fails :empty
  expect Interval.open_closed(F64.max_value(), infinity) fails :empty
  expect Interval.closed(-infinity, -infinity) fails :empty
  expect Interval.open(infinity, -infinity) fails :empty
  expect Interval.closed(F64.nan(), 1.0) fails :not_a_number
  expect Interval.closed(0.0, F64.nan()) fails :not_a_number
}

test "an infinite end has no uniform real number" {
  expect Interval.closed_open(0.0, infinity).weighted() fails Unbounded {}
  expect Interval.closed(-infinity, F64.min_value()).weighted() fails Unbounded {}
  expect "{Unbounded {}}" == "draws can't be spread evenly over an interval with an infinite end"
}

test "a refusal says why" {
  expect "{everyfloat.Refusal.empty}" == "the interval has no finite float in it"
  expect "{everyfloat.Refusal.not_a_number}" == "an end of the interval isn't a number"
}

test "a count agrees with stepping from one float to the next" (low: F64, steps: u8) {
  var high = low
  for _ in 0..steps { high = high.nextafter(infinity) }
  if low.is_finite() and high.is_finite() {
    expect Interval.closed(low, high).count() == u64(steps) + 1
  }
}

// Known marked grids, by step and by parts.
import everyfloat { Bits, Format, GridRefusal, Interval, OutOfBits, Sampler }
import ./support/generators { unplugged }

const infinity = F64.infinity()

// The points are compared by their bits, so a zero has to be +0.
fn expect_points<T: Format + Number>(grid: Sampler<T>, points: [F64]) {
  expect grid.count() == u64(points.size) and grid.at(grid.count()) is none
  for position, point in points {
    expect grid.at(u64(position)) is some(x)
      and F64(x).bits() == point.bits()
      and "{grid.probability(x)}" == "1/{points.size}"
  }
}

test "tenths of a degree" {
  grid = Interval.closed_open(0.0, 360.0).grid_by_step(1, 10)
  expect grid.count() == 3600 and grid.step() == 0.1
  expect grid.at(0) == 0.0 and grid.at(3) == 0.3 and grid.at(3599) == 359.9
  expect grid.at(3600) is none and "{grid.probability(0.3)}" == "1/3600"
  expect grid.probability(each(0.30000000000000004, 360.0, -0.1, F64.nan())).is_zero()
  expect_points(grid, List.filled_by(3600, k => F64(k) / 10.0))
}

test "a step needn't be in lowest terms" {
  factor = u64.max_value() / 10
  grid = Interval.closed(-0.2, 0.1).grid_by_step(factor, 10 * factor)
  expect_points(grid, [-0.2, -0.1, 0.0, 0.1])
  expect grid.step() == 0.1 and grid.probability(-0.0) == grid.probability(0.0)
}

test "it's the float that is compared with the ends, and not the mark" {
  expect_points(Interval.closed(0.1, 0.3).grid_by_step(1, 10), [0.1, 0.2, 0.3])
  expect_points(Interval.open(0.1, 0.3).grid_by_step(1, 10), [0.2])
  expect Interval.open(0.1, 0.2).grid_by_step(1, 10) fails :no_point
}

test "a grid of one point has no step, and uses no bits" {
  grid = Interval.open(0.1, 0.3).grid_by_step(1, 10)
  var bits = Bits.new()
  expect grid.draw_from(edit bits) == 0.2 and grid.draw(unplugged) == 0.2 and grid.step() is none
}

test "a mark that's midway between two floats goes to the even one" {
  interval = Interval<F32>.closed(16777216.0, 16777228.0)
  expect_points(interval.grid_by_step(3, 1), [16777218.0, 16777220.0, 16777224.0, 16777228.0])
}

test "a float is one point, however many marks round to it" {
  (low, high) = each((F32(0.0), F32(1.0)), (F32(-1.0), F32(0.0)))
  grid = Interval.closed(low, high).grid_by_step(1, 16777216)
  expect grid.count() == 16777217 and "{grid.probability(each(low, high))}" == "1/16777217"
  expect grid.at(0) == low and grid.at(1) == low + F32.epsilon() / 2.0
  expect grid.at(16777215) == high - F32.epsilon() / 2.0 and grid.at(16777216) == high
}

test "a step that's less than the widest gap is too fine" {
  expect Interval<F32>.closed(0.0, 1.0).grid_by_step(1, 16777217) fails :too_fine
  expect Interval<F32>.closed(0.0, 1000000.0).grid_by_step(1, 100) fails :too_fine
  expect Interval<F32>.closed(0.0, 100000.0).grid_by_step(1, 100).count() == 10_000_001
}

test "an interval of one float is never too fine" {
  half = Interval.closed(0.5, 0.5)
  expect_points(half.grid_by_step(1, u64.max_value()), [0.5])
  expect half.grid_by_step(1, 1) fails :no_point

  x = each(F64.min_value(), 0.0, 1e300, F64.max_value())
  expect_points(Interval.closed(x, x).grid_by_step(1, u64.max_value()), [x])
}

test "a step is refused for the first reason that applies" {
  expect Interval.closed_open(0.0, infinity).grid_by_step(each(u64(0), 1), 1) fails :unbounded
  expect Interval.closed(0.0, each(0.0, 1.0)).grid_by_step(0, each(u64(0), 1)) fails :zero
  expect Interval.closed(0.0, each(0.0, 1.0)).grid_by_step(1, 0) fails :zero
}

test "parts of a range that's too wide to subtract" {
  most = F64.max_value()
  quarters = Interval.closed(-most, most).grid_by_parts(4)
  expect_points(quarters, [-most, -most / 2.0, 0.0, most / 2.0, most])
  expect quarters.step() == most / 2.0

  whole = Interval.closed(-most, most).grid_by_parts(1)
  expect_points(whole, [-most, most])
  expect whole.step() is none
  expect Interval.open(-most, most).grid_by_parts(1) fails :no_point
}

test "parts are measured between the ends, included or not" {
  thirds = Interval.closed_open(1.0, 2.0).grid_by_parts(3)
  expect_points(thirds, [1.0, 1.3333333333333333, 1.6666666666666667])
  var bits = Bits.new()
  expect thirds.draw_from(edit bits) fails OutOfBits {}
}

test "the marks of parts tie to even too" {
  grid = Interval<F32>.closed(16777216.0, 16777228.0).grid_by_parts(4)
  expect_points(grid, [16777216.0, 16777220.0, 16777222.0, 16777224.0, 16777228.0])
}

// From 0, the third mark would be a tie that goes down.
test "the least of low ends still breaks a tie" {
  (epsilon, high) = (F64.epsilon(), 2.0 + 6.0 * F64.epsilon())
  expect Interval.closed(0.0, high).grid_by_parts(4).at(3) == 1.5 + 4.0 * epsilon
  expect Interval.closed(5e-324, high).grid_by_parts(4).at(3) == 1.5 + 5.0 * epsilon
}

test "a negative mark that rounds to zero is +0" {
  expect_points(Interval.closed(-1e-323, 1.5e-323).grid_by_parts(3), [
    -1e-323, 0.0, 5e-324, 1.5e-323,
  ])
}

test "a grid of 2^53 parts is as practical as any" {
  grid = Interval.closed_open(0.0, 1.0).grid_by_parts(1 << 53)
  expect grid.count() == 1 << 53 and grid.at((1 << 53) - 1) == 1.0 - F64.epsilon() / 2.0
  expect "{grid.probability(0.75)}" == "1/{1 << 53}" and grid.draw(() => u64(1) << 63) == 0.5
  expect Interval.closed_open(0.0, 1.0)
    .grid_by_parts(each(u64((1 << 53) + 1), u64.max_value())) fails :too_fine
}

test "an interval of one float can have any number of parts" {
  grid = Interval.closed(0.5, 0.5).grid_by_parts(each(u64(1), 7, u64.max_value()))
  expect_points(grid, [0.5])
  expect grid.step() is none and grid.draw(unplugged) == 0.5

  around_one = Interval.open(1.0 - F64.epsilon() / 2.0, 1.0 + F64.epsilon())
  expect_points(around_one.grid_by_parts(each(u64(2), u64.max_value())), [1.0])
  expect around_one.grid_by_parts(1) fails :no_point
}

test "parts are refused for the first reason that applies" {
  expect Interval.closed_open(0.0, infinity).grid_by_parts(0) fails :unbounded
  expect Interval.closed(0.0, each(0.0, 1.0)).grid_by_parts(0) fails :zero
}

test "each refusal has a plain message" {
  expect GridRefusal.all.map(refusal => "{refusal}") == [
    "no grid spans an interval with an infinite end",
    "a grid's step or number of parts can't be given with a 0",
    "the grid's spacing is less than the widest gap between the interval's floats",
    "the grid has no point in the interval",
  ]
}

// The finest grid.
import everyfloat { Format, Interval, Unbounded }
import random

test "the grid on [0, 1) is the usual one" (word: u64) {
  grid = Interval.closed_open(0.0, 1.0).grid()
  expect grid.count() == 1 << 53 and grid.step() == F64.epsilon() / 2.0
  expect grid.draw(() => word) == F64(word >> 11) * F64.epsilon() / 2.0
  expect "{grid.probability(0.25)}" == "1/{1 << 53}"
  expect grid.probability(each(1e-20, 0.1, 1.0)).is_zero()
}

test "a grid spans a range that's too wide to subtract" {
  grid = Interval.closed(F64.min_value(), F64.max_value()).grid()
  expect grid.count() == (1 << 54) - 1 and grid.step() == F64(1.0).ldexp(971)
  expect grid.draw(() => u64(0)) == F64.min_value()
  expect grid.draw(() => u64.max_value()) == F64.max_value()
  expect grid.draw(() => u64(1) << 63).bits() == 0
}

test "an included end that isn't a multiple of the step isn't on the grid" {
  interval = Interval.closed(0.1, 1.0)
  grid = interval.grid()
  expect grid.step() == F64(1.0).ldexp(-53) and grid.count() == 8_106_479_329_266_893
  expect grid.at(0) == 0.10000000000000009
  expect interval.has(0.1) and grid.probability(0.1).is_zero()
}

test "only a grid of several points has a step" {
  expect Interval.closed(2.5, 2.5).grid().step() is none
  expect Interval.closed(0.0, 1.0).weighted().step() is none
  expect Interval.closed(0.0, 5e-324).grid().step() == 5e-324
}

test "no grid spans an infinite end" {
  expect Interval.open(0.0, F64.infinity()).grid() fails Unbounded {}
}

fn expect_even<T: Format + Number>(a: T, b: T, edit rng: random.Rng) {
  if not F64(a).is_finite() or not F64(b).is_finite() or a == b { return }
  grid = Interval.closed(min(a, b), max(a, b)).grid()
  step = F64(grid.step() else panic("two floats make two points"))
  (low, high) = (F64(min(a, b)), F64(max(a, b)))

  // Dividing by a power of two is exact, unless the quotient is so small that it loses digits.
  lowest = if 0.0 < low < step { 1.0 } else { (low / step).ceil() }
  highest = if -step < high < 0.0 { -1.0 } else { (high / step).floor() }
  expect grid.count() == u64(Int(highest) - Int(lowest) + 1)
  expect F64(grid.draw(() => u64(0))) == lowest * step
  expect F64(grid.draw(() => u64.max_value())) == highest * step

  x = grid.draw(() => rng.next())
  expect low <= F64(x) <= high and F64(x).floor_mod(step) == 0.0
  expect "{grid.probability(x)}" == "1/{grid.count()}"
}

test "any interval's grid is the multiples of its step" (seed: u64, a: F64, b: F64) {
  var rng = random.new(seed)
  expect_even(a, b, edit rng)
  expect_even(F64.from_bits(rng.next()), F64.from_bits(rng.next()), edit rng)
  expect_even(F32.from_bits(u32.wrap(rng.next())), F32.from_bits(u32.wrap(rng.next())), edit rng)
}

// Intervals from a center and a radius.
import everyfloat { Bits, Format, Interval, Sampler, Unbounded }
import random
import ./support/exact { units }

const infinity = F64.infinity()
const greatest = F64.max_value()

fn around<T: Format>(center: T, radius: T, is_closed: Bool) -> Interval<T> {
  if is_closed {
    Interval.closed_around(center, radius)
  } else {
    Interval.open_around(center, radius)
  }
}

fn points<T: Format>(sampler: Sampler<T>) -> List<T> {
  List.filled_by(Int(sampler.count()), i => sampler.at(u64(i)) else panic("it's below the count"))
}

fn in_every_mode(interval: Interval<F64>) -> List<Sampler<F64>> {
  [
    interval.weighted(),
    interval.weighted(:down),
    interval.weighted(:up),
    interval.equally_likely(),
    interval.grid(),
    interval.grid_by_step(1, 1),
    interval.grid_by_parts(7),
  ]
}

test "100 ohms, give or take 5" {
  ohms = Interval.closed_around(100.0, 5.0)
  expect ohms.count() == 703_687_441_776_641 and ohms.first() == 95.0 and ohms.last() == 105.0
  expect ohms.grid_by_step(1, 1).count() == 11
}

test "it gives the same draws as its two ends do, in every mode" (seed: u64) {
  from_ends = in_every_mode(Interval.closed(95.0, 105.0))
  var rng = random.new(seed), twin = random.new(seed)
  for i, sampler in in_every_mode(Interval.closed_around(100.0, 5.0)) {
    expect sampler.draw(() => rng.next()) == from_ends[i].draw(() => twin.next())
  }
}

test "the open form excludes both ends" {
  interval = Interval.open_around(1.5, 0.5)
  expect interval.count() == 4_503_599_627_370_495
  expect interval.first() == 1.0000000000000002 and interval.last() == 1.9999999999999998
  expect points(interval.grid_by_parts(4)) == [1.25, 1.5, 1.75]
}

test "three F32s around a center, and the one in the open form" {
  sampler = Interval<F32>.closed_around(16777220.0, 2.0).weighted()
  expect points(sampler) == [16777218.0, 16777220.0, 16777222.0]
  expect points(sampler).map(x => "{sampler.probability(x)}") == ["1/4", "1/2", "1/4"]

  open = Interval<F32>.open_around(16777220.0, 2.0)
  var bits = Bits.new()
  expect open.count() == 1 and open.weighted().draw_from(edit bits) == 16777220.0
}

test "the greatest radius reaches every finite float from 0" {
  interval = Interval.closed_around(0.0, greatest)
  expect interval.count() == 18_437_736_874_454_810_623
  expect points(interval.grid_by_parts(2)).map(x => x.bits())
    == [(-greatest).bits(), 0, greatest.bits()]
}

test "a radius of 0 has just the center, and only in the closed form" {
  (center, zero) = (each(-3.0, -0.0, greatest, -greatest), each(0.0, -0.0))
  expect points(Interval.closed_around(center, zero).equally_likely()) == [center]
  expect Interval.open_around(center, zero) fails :empty
}

test "a radius below 0 is refused, however small" {
  expect around(-3.0, each(-1.0, -5e-324, -infinity), each(true, false)) fails :empty
}

test "an infinite radius has every finite float, and infinite ends" {
  interval = around(7.0, infinity, each(true, false))
  expect interval == Interval.closed(-infinity, infinity)
  expect interval.equally_likely().count() == 18_437_736_874_454_810_623
  expect interval.weighted() fails Unbounded {}
  expect interval.grid() fails Unbounded {}
  expect interval.grid_by_step(1, 1) fails :unbounded
  expect interval.grid_by_parts(2) fails :unbounded
}

test "an infinite center is refused as empty, but a NaN comes first" {
  is_closed = each(true, false)
  expect around(each(infinity, -infinity), each(1.0, infinity), is_closed) fails :empty
  expect around(infinity, F64.nan(), is_closed) fails :not_a_number
  expect around(F64.nan(), -1.0, is_closed) fails :not_a_number
}

test "an end that isn't a float moves inward if it's included, and outward if it's excluded" {
  // In floats, 1.0 + 0.1 is rounded up to 1.1, and 1.0 - 0.1 is rounded up to 0.9.
  expect Interval.closed_around(1.0, 0.1) == Interval.closed(0.9, 1.0999999999999999)
  expect Interval.open_around(1.0, 0.1) == Interval.open(0.8999999999999999, 1.1)
  expect Interval.closed_around(-1.0, 0.1) == Interval.closed(-1.0999999999999999, -0.9)
  expect points(Interval.closed_around(1.0, 0.1).grid_by_step(1, 10)) == [0.9, 1.0]

  // So n parts still have n + 1 points in the closed form, and n - 1 in the open one.
  expect Interval.closed_around(1.0, 0.1).grid_by_parts(4).count() == 5
  expect Interval.open_around(1.0, 0.1).grid_by_parts(4).count() == 3
}

test "the closed form can lack a decimal end, and the open form can have one" {
  expect points(Interval.closed_around(10.0, 0.3).grid_by_step(1, 10))
    == [9.8, 9.9, 10.0, 10.1, 10.2]

  expect Interval.closed(9.7, 10.3).grid_by_step(1, 10).count() == 7
  expect points(Interval.open_around(5.0, 0.1).grid_by_step(1, 10)) == [4.9, 5.0, 5.1]
  expect points(Interval.open(4.9, 5.1).grid_by_step(1, 10)) == [5.0]
}

test "weights are measured between the floats that became the ends" {
  sampler = Interval<F32>.closed_around(1_000_000.0, 0.1).weighted()
  expect points(sampler.interval.equally_likely()) == [999_999.9375, 1_000_000.0, 1_000_000.0625]
  expect points(sampler).map(x => "{sampler.probability(x)}") == ["1/4", "1/2", "1/4"]
}

test "a center that became the high end is never drawn by rounding down" {
  interval = Interval<F32>.closed_around(1024.0, 0.0001)
  lower = F32(1024.0 - F64(1.0).ldexp(-14))
  expect points(interval.equally_likely()) == [lower, 1024.0]

  (down, up) = (interval.weighted(:down), interval.weighted(:up))
  var bits = Bits.new()
  expect down.count() == 1 and down.draw_from(edit bits) == lower
  expect points(up) == [1024.0] and up.draw_from(edit bits) == 1024.0
}

test "parts are measured between those floats too, so the middle point can miss the center" {
  halves = Interval.closed_around(0.1, 0.2).grid_by_parts(2)
  expect points(halves) == [-0.1, 0.09999999999999999, 0.3] and halves.probability(0.1).is_zero()
}

test "parts of a range that passes the greatest float cover just what's left of it" {
  expect points(Interval.closed_around(1e308, 1e308).grid_by_parts(2))
    == [0.0, 8.988465674311579e307, greatest]
}

test "a radius that's less than a gap has just the center, in both forms" {
  interval = around(1e16, each(5e-324, 0.5, 1.5), each(true, false))
  expect points(interval.weighted()) == [1e16]
}

test "a finite radius stops at the greatest float, so weighted draws and grids accept it" {
  expect Interval.closed_around(greatest, greatest) == Interval.closed(0.0, greatest)
  expect Interval.open_around(greatest, greatest) == Interval.open_closed(0.0, greatest)
  expect Interval.open_around(-greatest, greatest) == Interval.closed_open(-greatest, 0.0)
  expect Interval.open_around(0.0, greatest) == Interval.open(-greatest, greatest)

  interval = around(greatest, 1.0, each(true, false))
  expect points(interval.weighted()) == [greatest] and points(interval.grid()) == [greatest]
}

fn is_within(x: F64, center: F64, radius: F64, is_closed: Bool) -> Bool {
  if not x.is_finite() { return false }
  order = units(x).sub(units(center)).abs().compare(units(radius))
  order < 0 or (is_closed and order == 0)
}

// The radius's rank is any distance from the center's, so their sizes are often alike.
fn expect_any_around<T: Format + Number>(is_closed: Bool, edit rng: random.Rng) {
  (magnitude, other) = (1 + rng.below(T.infinite_rank - 1), 1 + rng.below(T.infinite_rank - 1))
  center = T.from_rank(if rng.below(2) == 0 { magnitude } else { -magnitude })
  radius = T.from_rank(magnitude + ((other - magnitude) >> rng.below(12)))
  interval = around(center, radius, is_closed)
  for edge in [interval.first(), interval.last()] {
    rank = edge.rank() else panic("it's a number")
    for x in [rank - 1, rank, rank + 1].map(r => T.from_rank(r)) {
      expect interval.has(x) == is_within(F64(x), F64(center), F64(radius), is_closed)
    }
  }

  for sampler in [interval.weighted(), interval.equally_likely(), interval.grid()] {
    expect is_within(F64(sampler.draw(() => rng.next())), F64(center), F64(radius), is_closed)
  }
}

test "it has and draws just what's within the radius, for any center" (seed: u64, is_closed: Bool) {
  var rng = random.new(seed)
  expect_any_around<F64>(is_closed, edit rng)
  expect_any_around<F32>(is_closed, edit rng)
}

// Draws from a generator.
import everyfloat { Bits, Interval, Rounding }
import random
import ./support/generators { Unplugged, unplugged }
import ./support/intervals { ranges }

const infinity = F64.infinity()

test "the lowest and highest bits draw the least and greatest floats" {
  sampler = Interval.closed(-infinity, infinity).equally_likely()
  expect sampler.draw(() => u64(0)) == F64.min_value()
  expect sampler.draw(() => u64.max_value()) == F64.max_value()
}

test "zero is as likely as its neighbors, and is drawn as +0" {
  sampler = Interval.closed(-5e-324, 5e-324).equally_likely()
  var rng = random.new(1)
  draws = List.filled_by(9000, _ => sampler.draw(() => rng.next()))
  expect 2800 < draws.count(x => x.bits() == 0) < 3200
  expect draws.all(x => x.bits() != F64(-0.0).bits())
}

test "an F32 zero is drawn as +0 too" {
  expect Interval<F32>.closed(-0.0, -0.0).weighted().draw(unplugged).bits() == 0
  expect Interval<F32>.closed(-1.0, 1.0).grid().draw(() => u64(1) << 63).bits() == 0
}

test "a generator's failure is the draw's" {
  expect Interval.closed(0.0, 1.0).equally_likely().draw(unplugged) fails Unplugged {}
}

test "a die rolls by a word's highest bits, or fails as its generator does" {
  die = Interval.closed(1.0, 6.0).grid_by_step(1, 1)
  expect die.draw(() => u64(0)) == 1.0
  expect die.draw(() => u64(0x8000_0000_0000_0000)) == 4.0
  expect die.draw(() => u64.max_value()) == 6.0
  expect die.draw(unplugged) fails Unplugged {}
  expect die.draw(() => fail Unplugged {}) fails Unplugged {}
}

test "a narrow generator's words can be joined, or put in a supply" {
  sampler = Interval<F32>.closed_open(1.0, 2.0).weighted(:down)
  (high, low) = (u32(0x8000_0000), u32(0))
  expect sampler.draw(() => (u64(high) << 32) | u64(low)) == 1.5

  var bits = Bits.new(high.be_bytes())
  expect sampler.draw_from(edit bits) == 1.5
}

test "an interval of one float needs no bits" {
  expect Interval.closed(3.5, 3.5).equally_likely().draw(unplugged) == 3.5
}

test "weighted draws fill an interval evenly" {
  (low, high) = each(ranges)
  sampler = Interval.open(low, high).weighted(each(Rounding.all))
  var rng = random.new(2), tenths = [0; 10]
  for _ in 0..20_000 {
    x = sampler.draw(() => rng.next())
    expect low < x < high
    tenths[Int(10.0 * ((x / 2.0 - low / 2.0) / (high / 2.0 - low / 2.0)))] += 1
  }

  // The limits are over four standard deviations from the mean.
  expect tenths.all(count => 1820 < count < 2180)
}

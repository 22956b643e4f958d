import everyfloat { Interval }
import random

const infinity = F64.infinity()

test "the lowest and highest bits draw the least and greatest floats" {
  sampler = Interval.closed(-infinity, infinity).equally_likely()
  expect sampler.draw(() => 0) == F64.min_value()
  expect sampler.draw(() => u64.max_value()) == F64.max_value()
}

test "zero is as likely as its neighbors, and is drawn as +0" {
  sampler = Interval.closed(-5e-324, 5e-324).equally_likely()
  var rng = random.new(1)
  draws = List.filled_by(9000, _ => sampler.draw(() => rng.next()))
  expect 2800 < draws.count(x => x.bits() == 0) < 3200
  expect draws.all(x => x.bits() != F64(-0.0).bits())
}

data Unplugged {}

fn unplugged() -> u64 { fail Unplugged {} }

test "a generator's failure is the draw's" {
  expect Interval.closed(0.0, 1.0).equally_likely().draw(unplugged) fails Unplugged {}
}

test "an interval of one float needs no bits" {
  expect Interval.closed(3.5, 3.5).equally_likely().draw(unplugged) == 3.5
}

import everyfloat { Bits, Interval, OutOfBits }
import random

const infinity = F64.infinity()

test "the lowest and highest bits draw the least and greatest floats" {
  sampler = Interval.closed(-infinity, infinity).equally_likely()
  expect sampler.draw(() => 0) == F64.min_value()
  expect sampler.draw(() => u64.max_value()) == F64.max_value()
}

test "zero is as likely as its neighbors, and is drawn as +0" {
  sampler = Interval.closed(-5e-324, 5e-324).equally_likely()
  var rng = random.new(1)
  draws = List.filled_by(9000, _ => sampler.draw(() => rng.next()))
  expect 2800 < draws.count(x => x.bits() == 0) < 3200
  expect draws.all(x => x.bits() != F64(-0.0).bits())
}

data Unplugged {}

fn unplugged() -> u64 { fail Unplugged {} }

test "a generator's failure is the draw's" {
  expect Interval.closed(0.0, 1.0).equally_likely().draw(unplugged) fails Unplugged {}
}

test "an interval of one float needs no bits" {
  expect Interval.closed(3.5, 3.5).equally_likely().draw(unplugged) == 3.5
}

test "a draw uses up only the bits that it reads, and none if there are too few" {
  // This has eight floats, so each draw reads three bits.
  sampler = Interval.closed(0.0, 7.0 * 5e-324).equally_likely()
  var bits = Bits.new([0b101_010_11])
  expect sampler.draw_from(edit bits) == 5.0 * 5e-324
  expect sampler.draw_from(edit bits) == 2.0 * 5e-324
  expect sampler.draw_from(edit bits) fails OutOfBits {}
  expect bits.remaining() == 2
  bits.add([0])
  expect sampler.draw_from(edit bits) == 6.0 * 5e-324
  expect bits.remaining() == 7
  expect "{OutOfBits {}}" == "there aren't enough bits left to finish the draw"
}

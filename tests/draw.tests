import big { Nat }
import everyfloat { Bits, Interval, OutOfBits, Rounding, Sampler, Unbounded }
import random
import ./support/generators { Unplugged, next_of, unplugged }

const infinity = F64.infinity()

test "the lowest and highest bits draw the least and greatest floats" {
  sampler = Interval.closed(-infinity, infinity).equally_likely()
  expect sampler.draw(() => u64(0)) == F64.min_value()
  expect sampler.draw(() => u64.max_value()) == F64.max_value()
}

test "zero is as likely as its neighbors, and is drawn as +0" {
  sampler = Interval.closed(-5e-324, 5e-324).equally_likely()
  var rng = random.new(1)
  draws = List.filled_by(9000, _ => sampler.draw(() => rng.next()))
  expect 2800 < draws.count(x => x.bits() == 0) < 3200
  expect draws.all(x => x.bits() != F64(-0.0).bits())
}

test "an F32 zero is drawn as +0 too" {
  expect Interval<F32>.closed(-0.0, -0.0).weighted().draw(unplugged).bits() == 0
  expect Interval<F32>.closed(-1.0, 1.0).grid().draw(() => u64(1) << 63).bits() == 0
}

test "a generator's failure is the draw's" {
  expect Interval.closed(0.0, 1.0).equally_likely().draw(unplugged) fails Unplugged {}
}

test "a die rolls by a word's highest bits, or fails as its generator does" {
  die = Interval.closed(1.0, 6.0).grid_by_step(1, 1)
  expect die.draw(() => u64(0)) == 1.0
  expect die.draw(() => u64(0x8000_0000_0000_0000)) == 4.0
  expect die.draw(() => u64.max_value()) == 6.0
  expect die.draw(unplugged) fails Unplugged {}
  expect die.draw(() => fail Unplugged {}) fails Unplugged {}
}

test "a narrow generator's words can be joined, or put in a supply" {
  sampler = Interval<F32>.closed_open(1.0, 2.0).weighted(:down)
  (high, low) = (u32(0x8000_0000), u32(0))
  expect sampler.draw(() => (u64(high) << 32) | u64(low)) == 1.5

  var bits = Bits.new(high.be_bytes())
  expect sampler.draw_from(edit bits) == 1.5
}

test "after a failure, a generator's draw starts afresh, and a supply's carries on" {
  // The first word has so many leading zeros that the draw needs a second.
  sampler = Interval.closed_open(0.0, 1.0).weighted(:down)
  (first, second) = (u64(1), u64(1) << 63)
  var words: List<u64> = [first]
  expect sampler.draw(() => next_of(edit words)) fails Unplugged {}
  words.push(second)
  expect sampler.draw(() => next_of(edit words)) == 0.5

  var bits = Bits.new(first.be_bytes())
  expect sampler.draw_from(edit bits) fails OutOfBits {}
  bits.add(second.be_bytes())
  expect sampler.draw_from(edit bits) == F64(1.5).ldexp(-64)
}

test "an interval of one float needs no bits" {
  expect Interval.closed(3.5, 3.5).equally_likely().draw(unplugged) == 3.5
}

test "a draw uses up only the bits that it reads, and none if there are too few" {
  // This has eight floats, so each draw reads three bits.
  sampler = Interval.closed(0.0, 7.0 * 5e-324).equally_likely()
  var bits = Bits.new([0b101_010_11])
  expect sampler.draw_from(edit bits) == 5.0 * 5e-324
  expect sampler.draw_from(edit bits) == 2.0 * 5e-324
  expect sampler.draw_from(edit bits) fails OutOfBits {}
  expect bits.remaining() == 2
  bits.add([0])
  expect sampler.draw_from(edit bits) == 6.0 * 5e-324
  expect bits.remaining() == 7
  expect "{OutOfBits {}}" == "there aren't enough bits left to finish the draw"
}

test "a draw of cents takes 31 bits" {
  cents = Interval.closed(0.0, 1_000_000.0).grid_by_step(1, 100)
  var bits = Bits.new([0x01, 0x23, 0x45, 0x67, 0x89, 0xab, 0xcd, 0xef])
  expect cents.draw_from(edit bits) == 4444.44 and bits.remaining() == 33
}

test "a supply keeps the rest of its bits for the next draw, and a generator's are dropped" {
  sampler = Interval<F32>.closed_open(1.0, 2.0).weighted(:down)
  var bits = Bits.new([0x80, 0x00, 0x00, 0x80, 0x00, 0x00, 0x00, 0x00])
  expect sampler.draw_from(edit bits) == 1.5
  expect sampler.draw_from(edit bits) == 1.25 and bits.remaining() == 18

  var words: List<u64> = [0x8000_0080_0000_0000, 0]
  expect sampler.draw(() => next_of(edit words)) == 1.5
  expect sampler.draw(() => next_of(edit words)) == 1.0
}

test "a copy of a supply gives the same draw as the original" {
  sampler = Interval<F32>.closed_open(1.0, 2.0).weighted(:down)
  var bits = Bits.new([0x80, 0x00, 0x00, 0x00])
  var twin = copy bits
  expect sampler.draw_from(edit bits) == 1.5 and bits.remaining() == 9
  expect sampler.draw_from(edit twin) == 1.5 and twin.remaining() == 9
}

test "known chances in the unit interval" {
  closed = Interval.closed(0.0, 1.0).weighted()
  expect "{closed.probability(1.0)}" == "1/{1 << 54}"
  expect "{closed.probability(0.5)}" == "3/{1 << 55}"
  expect closed.probability(0.0).denominator.bit_length() == 1076
  expect closed.probability(-0.0) == closed.probability(0.0)
  expect closed.probability(each(-5e-324, 1.5, infinity, F64.nan())).is_zero()

  half_open = Interval.closed_open(0.0, 1.0)
  expect half_open.weighted().probability(1.0).is_zero()
  expect "{half_open.weighted().probability(0.75)}" == "2/{(1 << 54) - 1}"
  expect half_open.weighted(:down).probability(5e-324).nearest_float() == 5e-324
}

test "the smallest float has a chance among all finite floats, though it's nearest to 0" {
  sampler = Interval.closed(F64.min_value(), F64.max_value()).weighted()
  chance = sampler.probability(5e-324)
  expect chance.numerator == Nat.from_u64(1)
  expect chance.denominator == Nat.from_u64((1 << 53) - 1).shl(2046)
  expect not chance.is_zero() and chance.nearest_float() == 0.0
  expect sampler.probability(0.0) == chance
}

test "bits that would round to an excluded end are passed over" {
  sampler = Interval.closed_open(1.0, 2.0).weighted()

  // 53 ones round up to 2, and the next 53 bits choose the middle.
  var bits = Bits.new(concat([[0xff; 6], [0b11111_100], [0; 7]]))
  expect sampler.draw_from(edit bits) == 1.5
  expect bits.remaining() == 6
}

test "an infinite end has no uniform real number" {
  expect Interval.closed_open(0.0, infinity).weighted() fails Unbounded {}
  expect Interval.closed(-infinity, F64.min_value()).weighted() fails Unbounded {}
  expect "{Unbounded {}}" == "draws can't be spread evenly over an interval with an infinite end"
}

const ranges = [(0.0, 1.0), (-3.0, 7.0), (F64.min_value(), F64.max_value()), (-1e-310, 1e-307)]

test "weighted draws fill an interval evenly" {
  (low, high) = each(ranges)
  sampler = Interval.open(low, high).weighted(each(Rounding.all))
  var rng = random.new(2), tenths = [0; 10]
  for _ in 0..20_000 {
    x = sampler.draw(() => rng.next())
    expect low < x < high
    tenths[Int(10.0 * ((x / 2.0 - low / 2.0) / (high / 2.0 - low / 2.0)))] += 1
  }

  // The limits are over four standard deviations from the mean.
  expect tenths.all(count => 1820 < count < 2180)
}

test "a draw from all floats needs every bit of eight bytes" {
  sampler = Interval.open(-infinity, infinity).equally_likely()
  var bits = Bits.new([0xff; 7])
  expect sampler.draw_from(edit bits) fails OutOfBits {}
  bits.add([0xff])
  expect sampler.draw_from(edit bits) == F64.max_value() and bits.remaining() == 0
}

// The bits are given `piece_size` bytes at a time, and drawn from until they run out.
fn draws_until_empty(sampler: Sampler<F64>, bytes: [u8], piece_size: Int) -> (List<F64>, Int) {
  var bits = Bits.new(), draws = List<F64>()
  for piece in bytes.chunks(piece_size) {
    bits.add(piece)
    loop {
      draws.push(sampler.draw_from(edit bits) catch _ { break })
    }
  }

  (draws, bits.remaining())
}

test "running out along the way changes no draw, in any mode" (seed: u64) {
  (low, high) = each(ranges)
  interval = Interval.open(low, high)
  var rng = random.new(seed)
  bytes = rng.bytes(256)
  for sampler in [
    interval.weighted(),
    interval.equally_likely(),
    interval.grid(),
    interval.grid_by_parts(1 << 40),
  ] {
    (draws, remaining) = draws_until_empty(sampler, bytes, bytes.size)
    expect draws_until_empty(sampler, bytes, 1) == (draws, remaining)

    // A generator of the same bits gives the same first draw.
    var words = 0
    first = sampler.draw(() => {
      words += 1
      bytes.load_be64(8 * (words - 1))
    })

    expect draws.first() == first
  }
}

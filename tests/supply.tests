// Draws from a limited supply of bits, and how they differ from a generator's.
import everyfloat { Bits, Interval, OutOfBits, Sampler }
import random
import ./support/generators { Unplugged, next_of }
import ./support/intervals { ranges }

const infinity = F64.infinity()

test "a draw uses up only the bits that it reads, and none if there are too few" {
  // This has eight floats, so each draw reads three bits.
  sampler = Interval.closed(0.0, 7.0 * 5e-324).equally_likely()
  var bits = Bits.new([0b101_010_11])
  expect sampler.draw_from(edit bits) == 5.0 * 5e-324
  expect sampler.draw_from(edit bits) == 2.0 * 5e-324
  expect sampler.draw_from(edit bits) fails OutOfBits {}
  expect bits.remaining() == 2
  bits.add([0])
  expect sampler.draw_from(edit bits) == 6.0 * 5e-324
  expect bits.remaining() == 7
  expect "{OutOfBits {}}" == "there aren't enough bits left to finish the draw"
}

test "a draw from all floats needs every bit of eight bytes" {
  sampler = Interval.open(-infinity, infinity).equally_likely()
  var bits = Bits.new([0xff; 7])
  expect sampler.draw_from(edit bits) fails OutOfBits {}
  bits.add([0xff])
  expect sampler.draw_from(edit bits) == F64.max_value() and bits.remaining() == 0
}

test "a draw of cents takes 31 bits" {
  cents = Interval.closed(0.0, 1_000_000.0).grid_by_step(1, 100)
  var bits = Bits.new([0x01, 0x23, 0x45, 0x67, 0x89, 0xab, 0xcd, 0xef])
  expect cents.draw_from(edit bits) == 4444.44 and bits.remaining() == 33
}

test "a supply keeps the rest of its bits for the next draw, and a generator's are dropped" {
  sampler = Interval<F32>.closed_open(1.0, 2.0).weighted(:down)
  var bits = Bits.new([0x80, 0x00, 0x00, 0x80, 0x00, 0x00, 0x00, 0x00])
  expect sampler.draw_from(edit bits) == 1.5
  expect sampler.draw_from(edit bits) == 1.25 and bits.remaining() == 18

  var words: List<u64> = [0x8000_0080_0000_0000, 0]
  expect sampler.draw(() => next_of(edit words)) == 1.5
  expect sampler.draw(() => next_of(edit words)) == 1.0
}

test "a copy of a supply gives the same draw as the original" {
  sampler = Interval<F32>.closed_open(1.0, 2.0).weighted(:down)
  var bits = Bits.new([0x80, 0x00, 0x00, 0x00])
  var twin = copy bits
  expect sampler.draw_from(edit bits) == 1.5 and bits.remaining() == 9
  expect sampler.draw_from(edit twin) == 1.5 and twin.remaining() == 9
}

test "after a failure, a generator's draw starts afresh, and a supply's carries on" {
  // The first word has so many leading zeros that the draw needs a second.
  sampler = Interval.closed_open(0.0, 1.0).weighted(:down)
  (first, second) = (u64(1), u64(1) << 63)
  var words: List<u64> = [first]
  expect sampler.draw(() => next_of(edit words)) fails Unplugged {}
  words.push(second)
  expect sampler.draw(() => next_of(edit words)) == 0.5

  var bits = Bits.new(first.be_bytes())
  expect sampler.draw_from(edit bits) fails OutOfBits {}
  bits.add(second.be_bytes())
  expect sampler.draw_from(edit bits) == F64(1.5).ldexp(-64)
}

// The bits are given `piece_size` bytes at a time, and drawn from until they run out.
fn draws_until_empty(sampler: Sampler<F64>, bytes: [u8], piece_size: Int) -> (List<F64>, Int) {
  var bits = Bits.new(), draws = List<F64>()
  for piece in bytes.chunks(piece_size) {
    bits.add(piece)
    loop {
      draws.push(sampler.draw_from(edit bits) catch _ { break })
    }
  }

  (draws, bits.remaining())
}

test "running out along the way changes no draw, in any mode" (seed: u64) {
  (low, high) = each(ranges)
  interval = Interval.open(low, high)
  var rng = random.new(seed)
  bytes = rng.bytes(256)
  for sampler in [
    interval.weighted(),
    interval.equally_likely(),
    interval.grid(),
    interval.grid_by_parts(1 << 40),
  ] {
    (draws, remaining) = draws_until_empty(sampler, bytes, bytes.size)
    expect draws_until_empty(sampler, bytes, 1) == (draws, remaining)

    // A generator of the same bits gives the same first draw.
    var words = 0
    first = sampler.draw(() => {
      words += 1
      bytes.load_be64(8 * (words - 1))
    })

    expect draws.first() == first
  }
}

// A limited supply of bits, which can run out and be topped up.
import cursor/bits { bit_at, number_at, peek_at, top_bits_are_number }
import ./words { Width, top_bits }

// A draw needed more bits than were left.
pub data OutOfBits {}

OutOfBits is Shown {
  fn text(self) -> Text { "there aren't enough bits left to finish the draw" }
}

// Bits are used in order, starting with the highest bit of the first byte.
pub type Bits { bytes: List<u8>, used: Int } where 0 <= used <= 8 * bytes.size

// The unused bit that has `index` others before it.
pub spec fn Bits.bit(self, index: Int) -> Int { bit_at(@bytes, @used + index) }

// The `width` bits that come after the next `offset`, as a number whose highest bit is the first.
pub spec fn Bits.number(self, offset: Int, width: Int) -> Int {
  number_at(@bytes, @used + offset, width)
}

// Whether this is what's left of `earlier` once its next `count` bits have been used.
pub spec fn Bits.is_rest_of(self, earlier: Bits, count: Int) -> Bool {
  @bytes == earlier.bytes and @used == earlier.used + count
}

pub fn Bits.new(bytes: [u8] = []) -> Bits {
  claim result.remaining() == 8 * bytes.size
  claim every i in 0..8 * bytes.size { result.bit(i) == bit_at(bytes, i) }

  Bits { bytes, used: 0 }
}

// Puts more bits after those that are left.
pub fn Bits.add(edit self, bytes: [u8]) {
  spec kept = (old self).remaining()
  claim @remaining() == kept + 8 * bytes.size
  claim every i in 0..kept { @bit(i) == (old self).bit(i) }
  claim every i in 0..8 * bytes.size { @bit(kept + i) == bit_at(bytes, i) }

  // Used bytes are only dropped once they're half of the list, so that adding stays cheap.
  used_bytes = @used / 8
  if used_bytes >= @bytes.size / 2 {
    @used -= 8 * used_bytes
    @bytes.remove_range(0, used_bytes)
  }

  @bytes.extend(bytes)
}

// How many bits haven't been used.
pub fn Bits.remaining(self) -> Int { 8 * @bytes.size - @used }

// `peek` and `skip` aren't methods, so that the package's users don't get them.

// Returns the `width` bits that come after the next `offset`, without using any.
pub fn peek(bits: Bits, offset: Int, width: Width) -> u64 fails OutOfBits {
  require 0 <= offset <= bits.remaining()

  claim fails == (offset + width > bits.remaining())
  claim if succeeds { result < 1 << width }
  claim if succeeds { result == bits.number(offset, width) }

  if width > bits.remaining() - offset { fail OutOfBits {} }

  // Only 57 of the bits that peek_at returns are sure to be the data's, so it takes two calls.
  position = bits.used + offset
  high = top_bits(peek_at(bits.bytes, position), 32)
  low = top_bits(peek_at(bits.bytes, position + 32), 32)
  proof top_bits_are_number(peek_at(bits.bytes, position), bits.bytes, position, 32)
  proof top_bits_are_number(peek_at(bits.bytes, position + 32), bits.bytes, position + 32, 32)
  proof halves_make_number(bits.bytes, position, width, high, low)
  top_bits((high << 32) | low, width)
}

pub fn skip(edit bits: Bits, count: Int) {
  require 0 <= count <= bits.remaining()

  claim bits.is_rest_of(old bits, count)

  bits.used += count
}

proof fn halves_make_number(bytes: [u8], position: Int, width: Width, high: u64, low: u64) {
  require high < 1 << 32, high == number_at(bytes, position, 32)
  require low < 1 << 32, low == number_at(bytes, position + 32, 32)

  claim top_bits((high << 32) | low, width) == number_at(bytes, position, width)

  numbers_join(bytes, position, width, 64 - width)
  prove (high << 32) | low == number_at(bytes, position, 64)
}

proof fn numbers_join(bytes: [u8], position: Int, first: Int, second: Int) {
  require first >= 0, second >= 0
  decreases second

  spec low = number_at(bytes, position + first, second)
  claim low < 1 << second
  claim number_at(bytes, position, first + second)
    == (number_at(bytes, position, first) << second) + low

  if second > 0 { numbers_join(bytes, position, first, second - 1) }
}

// A limited supply of bits, which can run out and be topped up.
import cursor/bits { peek_at }
import ./words { Width, top_bits }

// A draw needed more bits than were left.
pub data OutOfBits {}

OutOfBits is Shown {
  fn text(self) -> Text { "there aren't enough bits left to finish the draw" }
}

// Bits are used in order, starting with the highest bit of the first byte.
pub type Bits { bytes: List<u8>, used: Int } where 0 <= used <= 8 * bytes.size

pub fn Bits.new(bytes: [u8] = []) -> Bits {
  claim result.remaining() == 8 * bytes.size

  Bits { bytes, used: 0 }
}

// Puts more bits after those that are left.
pub fn Bits.add(edit self, bytes: [u8]) {
  claim @remaining() == (old self).remaining() + 8 * bytes.size

  // Used bytes are only dropped once they're half of the list, so that adding stays cheap.
  used_bytes = @used / 8
  if used_bytes >= @bytes.size / 2 {
    @used -= 8 * used_bytes
    @bytes.remove_range(0, used_bytes)
  }

  @bytes.extend(bytes)
}

// How many bits haven't been used.
pub fn Bits.remaining(self) -> Int { 8 * @bytes.size - @used }

// `peek` and `skip` aren't methods, so that the package's users don't get them.

// Returns the `width` bits that come after the next `offset`, without using any.
pub fn peek(bits: Bits, offset: Int, width: Width) -> u64 fails OutOfBits {
  require 0 <= offset <= bits.remaining()

  claim fails == (offset + width > bits.remaining())
  claim if succeeds { result < 1 << width }

  if width > bits.remaining() - offset { fail OutOfBits {} }

  // Only 57 of the bits that peek_at returns are sure to be the data's, so it takes two calls.
  position = bits.used + offset
  high = top_bits(peek_at(bits.bytes, position), 32)
  low = top_bits(peek_at(bits.bytes, position + 32), 32)
  top_bits((high << 32) | low, width)
}

pub fn skip(edit bits: Bits, count: Int) {
  require 0 <= count <= bits.remaining()

  bits.used += count
}

// Hands out the bits of a generator's 64-bit words a few at a time, highest first.

// A number of bits that fit in a word.
pub type Width = Int where 0 <= it <= 64

// Returns the highest `width` bits of `word`, as a number.
pub inline fn top_bits(word: u64, width: Width) -> u64 {
  claim result < 1 << width

  if width == 0 { 0 } else { word >> (64 - width) }
}

// Shifts `word` left, and loses its highest `width` bits, which may be all of them.
pub inline fn drop_top_bits(word: u64, width: Width) -> u64 {
  if width == 64 { 0 } else { word <<% width }
}

// The unread bits are at the top of `word`, and the rest of it is zero.
pub type WordReader { word: u64, unread: Width }

pub fn WordReader.new() -> WordReader { WordReader { word: 0, unread: 0 } }

// Returns the next `width` bits. It only calls `next_word` if it needs one of that word's bits.
pub inline fn WordReader.read<E>(edit self, width: Width, next_word: fn() -> u64 fails E) -> u64
    fails E {
  claim if succeeds { result < 1 << width }

  value = top_bits(@word, width)
  if width <= @unread {
    @word = drop_top_bits(@word, width)
    @unread -= width
    return value
  }

  missing = width - @unread
  word = next_word()
  @word = drop_top_bits(word, missing)
  @unread = 64 - missing
  value | top_bits(word, missing)
}

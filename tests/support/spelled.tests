// Helpers for tests that spell out their bits as a text of 0s and 1s.
import everyfloat { Bits, Format, OutOfBits, Sampler }

// The last byte is filled up with zeros.
pub fn bytes_of(digits: Str) -> List<u8> {
  padded = digits.pad_end(digits.size.round_up(8), '0')
  padded.bytes.chunks(8).map(byte => u8(byte.parse_digits(2) else panic("they're binary digits")))
}

// Expects that a draw takes exactly the bits of `path`, from a supply or from a generator, and
// gives `result`. The supply is filled `piece_size` bytes at a time, and has to be too short until
// it's full.
pub fn expect_path<T: Format + Number>(
  sampler: Sampler<T>,
  path: Str,
  result: F64,
  piece_size: Int = 1,
) {
  bytes = bytes_of(path)
  var bits = Bits.new()
  for piece in bytes.chunks(piece_size) {
    expect sampler.draw_from(edit bits) fails OutOfBits {}
    bits.add(piece)
  }

  // Adding 0 turns -0 into +0, which is how zero has to be drawn.
  expected = (result + 0.0).bits()
  expect F64(sampler.draw_from(edit bits)).bits() == expected
  expect bits.remaining() == 8 * bytes.size - path.size

  var words = 0
  padded = bytes + List.filled(7, u8(0))
  drawn = sampler.draw(() => {
    words += 1
    padded.load_be64(8 * (words - 1))
  })

  expect F64(drawn).bits() == expected and words == path.size.ceil_div(64)
}

type Step = add(List<u8>) | read(Width)

test "a supply behaves like a text of 0s and 1s" (steps: List<Step>) {
  var bits = Bits.new(), model = ""
  for step in steps {
    match step {
      :add(bytes) => {
        bits.add(bytes)
        for byte in bytes { model.add(u64(byte).to_radix(2, 8)) }
      }
      :read(width) => if width > model.size {
        expect peek(bits, 0, width) fails OutOfBits {}
      } else {
        expect peek(bits, 0, width).to_radix(2, 64) == model[..width].pad_start(64, '0')
        skip(edit bits, width)
        model = copy model[width..]
      }
    }

    expect bits.remaining() == model.size
  }
}

test "a whole word can be read at any offset" {
  offset = each(0..=64)
  (high, low) = (u64(0xdead_beef_0123_4567), u64(0x89ab_cdef_f00d_cafe))
  bits = Bits.new(concat([high.be_bytes(), low.be_bytes()]))
  digits = high.to_radix(2, 64) + low.to_radix(2, 64)
  expect peek(bits, offset, 64).to_radix(2, 64) == digits[offset..offset + 64]
}

test "a supply that's topped up as it's used doesn't grow" {
  var bits = Bits.new([1, 2, 3])
  for _ in 0..1000 {
    bits.add([4])
    skip(edit bits, 8)
  }

  expect bits.bytes.size < 10
}

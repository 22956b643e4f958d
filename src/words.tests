test "reads of any widths give the words' bits in order" (widths: List<Width>, seed: u64) {
  words = List.filled_by(widths.size, i => (seed +% u64(i)) *% 0x9e37_79b9_7f4a_7c15)
  digits = words.map(word => word.to_radix(2, 64)).join("")
  var reader = WordReader.new(), words_read = 0, position = 0
  for width in widths {
    value = reader.read(width, () => {
      words_read += 1
      words[words_read - 1]
    })

    expect value.to_radix(2, 64) == digits[position..position + width].pad_start(64, '0')
    position += width
    expect words_read == position.ceil_div(64)
  }
}

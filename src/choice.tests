import big { Nat }

test "each of a few alternatives is reached by equally many bit patterns" {
  count = each(1..=70)
  choice = Choice.new(u64(count))
  var hits = List.filled(count, 0)
  for pattern in 0..1 << choice.width {
    if choice.attempt(_ => u64(pattern)) is some(index) { hits[Int(index)] += 1 }
  }

  expect hits == List.filled(count, (1 << choice.width) / count)
}

// The first pattern whose product with the count has this whole part.
fn first_pattern(choice: Choice, index: u64) -> i128 {
  count = Nat.from_u64(choice.count)
  division = Nat.from_u64(index).shl(choice.width).div_rem(count) else panic("the count isn't 0")
  quotient = division.quotient.to_integer().to_i128() else panic("it's at most 2^64")
  quotient + Int(not division.remainder.is_zero())
}

// An alternative's patterns are consecutive, so those at the edges show how many it has.
test "each of many alternatives is reached by equally many bit patterns" (seed: u64, pick: u64) {
  count = max((seed *% 0x9e37_79b9_7f4a_7c15) >> each(0, 1, 3, 5, 10, 40), 1)
  choice = Choice.new(count)
  index = each(0, pick % count, (pick *% 0xbf58_476d_1ce4_e5b9) % count, count - 1)
  start = first_pattern(choice, index)
  share = (i128(1) << choice.width) / count
  expect choice.attempt(_ => u64(start)) == index
  expect choice.attempt(_ => u64(start + share - 1)) == index
  if start + share < first_pattern(choice, index + 1) {
    expect choice.attempt(_ => u64(start + share)) is none
  }
}

// Only a full word can leave a remainder that's exactly at the limit.
test "the largest remainder that's accepted, and the smallest that isn't" {
  choice = Choice.new((1 << 63) + 1)
  expect choice.attempt(_ => 1 << 63) == 1 << 62
  expect choice.attempt(_ => 1) is none
}

test "a chance is in lowest terms" {
  chance = ratio(Nat.from_u64(6), Nat.from_u64(16))
  expect "{chance}" == "3/8" and chance.nearest_float() == 0.375
  expect ratio(Nat.zero(), Nat.from_u64(7)) == impossible()
  expect ratio(Nat.from_u64(5), Nat.from_u64(15)) == one_in(3)
}

test "a chance that's too small for a float still isn't zero" {
  chance = ratio(Nat.from_u64(1), Nat.from_u64(1).shl(2099))
  expect chance.nearest_float() == 0.0 and not chance.is_zero()
  expect impossible().is_zero()
}

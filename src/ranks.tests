test "the ranks of the landmarks" {
  expect F64(0.0).rank() == 0 and F64(-0.0).rank() == 0
  expect F64(5e-324).rank() == 1 and F64(-5e-324).rank() == -1
  expect F64.smallest_normal().rank() == 1 << F64.fraction_bits
  expect F64.max_value().rank() == F64.infinite_rank - 1
  expect F64.nan().rank() is none

  expect F32(0.0).rank() == 0 and F32(-0.0).rank() == 0
  expect F32.smallest_normal().rank() == 1 << F32.fraction_bits
  expect F32.min_value().rank() == 1 - F32.infinite_rank
  expect F32.nan().rank() is none
}

test "the next rank is the next F64" (x: F64) {
  if x.is_finite() and x.rank() is some(rank) {
    expect F64.from_rank(rank) == x
    expect F64.from_rank(rank + 1) == x.nextafter(F64.infinity())
  }
}

test "the next rank is the next F32" (x: F32) {
  if x.is_finite() and x.rank() is some(rank) {
    expect F32.from_rank(rank) == x
    expect F32.from_rank(rank + 1) == x.nextafter(F32.infinity())
  }
}

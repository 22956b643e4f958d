import everyfloat { Interval, Rounding }

const infinity = F64.infinity()

test "the finest grid lists its points" {
  grid = Interval.closed(1.0, 2.0).grid()
  expect grid.at(1) == 1.0000000000000002 and grid.at(1 << 52) == 2.0
  expect grid.at(each(u64((1 << 52) + 1), u64.max_value())) is none
}

test "a weighted sampler doesn't list an end that nothing rounds to" {
  interval = Interval.closed(1.0, 2.0)
  (up, down) = (interval.weighted(:up), interval.weighted(:down))
  expect up.at(0) == 1.0000000000000002 and up.at((1 << 52) - 1) == 2.0 and up.at(1 << 52) is none
  expect down.at(0) == 1.0 and down.at(1 << 52) is none
  expect interval.weighted().at(0) == 1.0 and interval.weighted().at(1 << 52) == 2.0
  expect Interval.closed(1.0, 1.0).weighted(each(Rounding.all)).at(0) == 1.0
}

test "positions run through all finite floats, with one zero, which is +0" {
  all = Interval.closed(-infinity, infinity).equally_likely()
  expect all.at(0) == F64.min_value() and all.at(all.count() - 1) == F64.max_value()
  expect all.at(all.count() / 2) is some(zero) and zero.bits() == 0
  expect all.at(all.count()) is none

  up = Interval.closed(F64.min_value(), F64.max_value()).weighted(:up)
  expect up.at(up.count() - 1) == F64.max_value() and up.at(u64.max_value()) is none
}

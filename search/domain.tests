expect Domain(2.0, 1.0) fails :reversed
expect Domain(0.0, F64.infinity()) fails :not_finite
expect Domain(F64.nan(), 1.0) fails :not_finite
expect Domain.all().low() == F64.min_value() and Domain.all().high() == F64.max_value()

test "a domain has both of its ends, and nothing past them" {
  domain = Domain(-1.0, 2.0)
  expect domain.has(each(-1.0, -0.0, 0.0, 2.0))
  expect not domain.has(each(-1.0000000000000002, 2.0000000000000004, F64.nan()))
}

test "the two zeros are different inputs" {
  expect not Domain(0.0, 1.0).has(-0.0)
  expect Domain(0.0, -0.0).has(each(0.0, -0.0))
}

test "bisect finds the first place that's different" {
  edge = each(Int.min_value() + 1, -1, 0, 12_345, Int.max_value())
  expect bisect(Int.min_value(), Int.max_value(), place => place < edge) == edge
}

expect "{BadDomain.reversed}" == "a domain's low end can't be above its high end"
expect "{BadDomain.not_finite}" == "a domain's ends must be finite (the largest is F64.max_value())"

const tiniest = 5e-324
const infinity = F64.infinity()

expect error_between(1.0, 1.0) == :steps(0)
expect error_between(-0.0, 0.0) == :steps(0)
expect error_between(0.1 + 0.2, 0.3) == :steps(1)
expect error_between(1.0, 2.0) == :steps(1 << 52)
expect error_between(-tiniest, tiniest) == :steps(2)
expect error_between(F64.min_value(), F64.max_value()) == :steps(0xffdf_ffff_ffff_fffe)

test "a non-finite result is told apart from any number of steps" {
  expect error_between(each(infinity, -infinity, F64.nan()), each(0.0, F64.max_value()))
    == :non_finite
}

test "an infinite reference is one step past the largest float" {
  expect error_between(infinity, infinity) == :steps(0)
  expect error_between(F64.max_value(), infinity) == :steps(1)
  expect error_between(-infinity, infinity) == :steps(0xffe0_0000_0000_0000)
  expect error_between(F64.nan(), infinity) == :nan_for_infinity
}

test "a NaN reference judges nothing" {
  expect error_between(each(1.0, infinity, F64.nan()), F64.nan()) is none
}

test "the error is the number of floats that it takes to walk there" (count: u8) {
  start = each(-1.0 - 1e-14, -1e-322, 0.0, 2.2250738585072e-308, 1.0 - 1e-14, 1e300)
  var end = start
  for _ in 0..count { end = end.nextafter(infinity) }
  expect error_between(start, end) == :steps(count)
  expect error_between(end, start) == :steps(count)
}

expect Error.nan_for_infinity.rank() > Error.steps(u64.max_value()).rank()
expect "{Error.steps(1)}, {Error.steps(1234)}" == "1 step, 1,234 steps"

// Inputs at which both functions give the same infinity.

import lostdigits { Domain, Options, Pair, Report, search, search2 }

const one = Pair(1.0)

fn unit_hypotenuse(x: F64) -> F64 { (x * x + 1.0).sqrt() }

fn unit_hypotenuse_in_pairs(x: Pair) -> Pair { x.mul(x).add(one).sqrt() }

fn expect_no_warning(report: Report) {
  expect report.same_infinity == 0 and report.nearest_same_infinity is none
  expect not "{report}".contains("same infinity")
}

test "a report owns up to relying on an infinite reference, and still judges those inputs" {
  domain = Domain(1.3407807929942594e154, 1.3407807929942603e154)
  report = search(unit_hypotenuse, unit_hypotenuse_in_pairs, domain)
  expect report.tried == 5 and report.unjudged == 0 and report.worst_inputs.size == 5
  expect report.lower_bound == :steps(0) and report.same_infinity == 3
  expect "{report}".lines()[2]
    == "Both gave the same infinity for 3 of those, such as "
      + "1.3407807929942597e+154, so the reference may have overflowed too."
}

test "over all floats, the overflow that's nearest to zero is named, and gets no row" {
  report = search(unit_hypotenuse, unit_hypotenuse_in_pairs, Domain.all())
  expect report.lower_bound == :steps(1) and report.regions.size == 1
  expect report.same_infinity > 0
  expect report.nearest_same_infinity?.input == -1.3407807929942597e154
}

test "a true infinity is counted too, and -0.0 comes before 0.0" {
  report = search(x => 1.0 / x, x => one.div(x), Domain(-0.0, 0.0))
  expect report.same_infinity == 2 and "{report}".contains("for 2 of those, such as -0.0,")
}

test "infinities that differ aren't counted" {
  expect_no_warning(search(x => -1.0 / x, x => one.div(x), Domain(-0.0, 0.0)))
}

test "an overflow in the formula alone is an error, and isn't counted" {
  report = search(unit_hypotenuse, x => x, Domain(1e200, 1e201))
  expect report.lower_bound == :non_finite
  expect_no_warning(report)
}

test "an underflow in both functions isn't counted" {
  expect_no_warning(search(x => x * x, x => x.mul(x), Domain(1e-200, 1e-200)))
}

test "the line has commas, and comes between those on unjudged inputs and on zeros" {
  report = search(
    _ => F64.infinity(),
    x => Pair(if x.rounded().bits() < 10 { F64.nan() } else { F64.infinity() }),
    Domain(0.0, F64.from_bits(1_243)),
    Options { zeros: 0 },
  )

  expect "{report}".lines()[2..6] == [
    "The reference was NaN for 10 of those, which are unjudged.",
    "Both gave the same infinity for 1,234 of those, such as 5e-323, so the reference may have "
      + "overflowed too.",
    "The limit on zeros left 1 possible zero unexplored.",
    "",
  ]
}

table Answer     | value: F64 {
  plus_infinity  | F64.infinity()
  minus_infinity | -F64.infinity()
  largest        | F64.max_value()
  nan            | F64.nan()
}

// The twelve floats around zero, from the nearest outward, and each negative one first.
fn input_at(index: Int) -> F64 { F64.from_bits(u64(index / 2)) * [-1.0, 1.0][index % 2] }

fn index_of(input: F64) -> Int { Int(input.abs().bits()) * 2 + 1 - Int(input.bits() >> 63) }

test "the count and the sample are right, whatever each function gives at each input" (
  answers: [(Answer, Answer); 12],
) {
  report = search(
    x => answers[index_of(x)].0.value,
    x => Pair(answers[index_of(x.rounded())].1.value),
    Domain(input_at(10), input_at(11)),
  ) catch _ {
    expect answers.all(both => both.1 == :nan)
    return
  }

  same = answers.map(both => both.0 == both.1 and both.0 is :plus_infinity | :minus_infinity)
  expect report.same_infinity == same.count(is_same => is_same)
  expect report.nearest_same_infinity.map(sample => sample.input.bits())
    == same.find(true).map(index => input_at(index).bits())
  expect "{report}".contains("Both gave the same infinity") == same.has(true)
}

test "an overflow in both functions isn't counted if the infinity doesn't reach the result" {
  report = search(
    x => x / (x * x + 1.0).sqrt(),
    x => x.div(x.mul(x).add(Pair(1.0)).sqrt()),
    Domain(1e200, 1e200),
  )

  expect "{report.worst_found}" == "at 1e+200, got 0.0 for 0.0 (0 steps)"
  expect report.same_infinity == 0
}

test "of two arguments, the infinity named has the smallest largest one, then the lowest input" {
  infinite = [[-1.5e-323, 0.0], [-1e-323, 1e-323], [5e-324, -1e-323], [1e-323, 0.0]]
  report = search2(
    (x, y) => if infinite.has([x, y]) { F64.infinity() } else { 0.0 },
    (x, y) => Pair(if infinite.has([x.rounded(), y.rounded()]) { F64.infinity() } else { 0.0 }),
    [Domain(-2e-323, 2e-323), Domain(-2e-323, 2e-323)],
  )

  expect report.same_infinity == 6  // Each 0.0 above stands for both zeros.
  expect report.nearest_same_infinity?.input == [-1e-323, 1e-323]
}

// What a search tries, and what it reports as the worst.

import lostdigits { Domain, NothingJudged, Options, Pair, search, search2, search4 }
import ./helpers { first_floats, only_within }

const one = Pair(1.0)

test "a correctly rounded function gets no blame, at any magnitude" {
  expect search(x => x.sqrt(), x => x.sqrt(), Domain.all()).lower_bound == :steps(0)
  expect search(x => x * x, x => x.mul(x), Domain.all()).lower_bound == :steps(0)
  expect search(x => 1.0 / x, x => one.div(x), Domain.all()).lower_bound == :steps(0)
}

test "cancellation near zero is found" {
  report = search(x => x.exp() - 1.0, x => x.expm1(), Domain(-1.0, 1.0))
  expect report.worst_found.actual == 0.0 and 1e-17 < report.worst_found.input.abs() < 2e-16
  expect report.lower_bound is :steps(count) and count > 1 << 61
}

test "one non-finite result outranks a domain full of wrong ones" {
  report = search(x => if x == 1_024.0 { F64.nan() } else { -x }, x => x, Domain.all())
  expect report.lower_bound == :non_finite and report.worst_found.input == 1_024.0
}

test "a small domain is tried in full, and its worst inputs come in order" {
  domain = Domain(5e-324, 2.5e-323)
  report = search(x => x * 3.0, x => x, domain, Options { worst_count: 3 })
  expect report.tried == 5 and report.lower_bound == :steps(10)
  expect report.worst_inputs.map(sample => sample.input) == [2.5e-323, 2e-323, 1.5e-323]
}

test "of equal errors, the lowest input is reported" {
  report = search(x => x, x => x, Domain(3.0, 5.0), Options { samples: 10 })
  expect report.worst_found.input == 3.0 and report.worst_inputs[0].input == 3.0
}

test "inputs where the reference is NaN are counted, and never called right or wrong" {
  report = search(x => x.abs().sqrt(), x => x.sqrt(), Domain(-1e-323, 5e-324))
  expect report.tried == 5 and report.unjudged == 2 and report.worst_inputs.size == 3
  expect search(x => x, x => x.sqrt(), Domain(-2.0, -1.0)) fails NothingJudged {}
}

test "neither function is called past an end, even where the zeros and the errors lead there" {
  (low, high) = each((0.0, 1.0), (-1.0, -0.0), (-0.0, -0.0), (0.1, 0.7), (1e308, F64.max_value()))
  report = search(
    x => (only_within(x, low, high) * 0.1 - low * 0.1) * 10.0,
    x => Pair(only_within(x.rounded(), low, high)).sub(Pair(low)),
    Domain(low, high),
    Options { samples: 300, neighborhoods: 10 },
  )

  expect report.regions[0].domain.low().bits() == low.bits()
  expect report.regions.last()?.domain.high().bits() == high.bits()
}

// README.md gives these.
expect Options {} == Options {
  samples: 30_000,
  zeros: 200,
  neighborhoods: 100,
  worst_count: 5,
  regions: 40,
  seed: 0,
}

// The rest have several arguments.

test "a search fails if nothing could be judged" {
  domains = [Domain(1.0, 2.0), Domain(-2.0, -1.0)]
  expect search2(
    (x, y) => (x * y).sqrt(),
    (x, y) => x.mul(y).sqrt(),
    domains,
  ) fails NothingJudged {}
}

test "if there are no more inputs than samples, all are tried" {
  domains = [first_floats(3), first_floats(50), first_floats(1), first_floats(20)]
  options = Options { samples: 3_000, zeros: 0, neighborhoods: 0 }
  expect search4((_, _, _, _) => 0.0, (_, _, _, _) => Pair(0.0), domains, options).tried == 3_000
}

test "of equal errors, the lowest whole input is shown, in every table" {
  report = search2(
    (x, y) => if x.bits() + y.bits() == 2 { 1.0 } else { 0.0 },
    (_, _) => Pair(0.0),
    [first_floats(3), first_floats(3)],
    Options { worst_count: 3 },
  )

  expect report.worst_inputs.map(sample => sample.input)
    == [[0.0, 1e-323], [5e-324, 5e-324], [1e-323, 0.0]]

  expect report.worst_found.input == [0.0, 1e-323]
  for table in report.tables {
    expect table.map(row => row.worst_found.input) == [[0.0, 1e-323]]
  }
}

import lostdigits { Domain, NothingJudged, Options, Pair, measure, search }
import ./helpers { only_within }

const one = Pair(1.0)

test "a correctly rounded function gets no blame, at any magnitude" {
  expect search(x => x.sqrt(), x => x.sqrt(), Domain.all()).lower_bound == :steps(0)
  expect search(x => x * x, x => x.mul(x), Domain.all()).lower_bound == :steps(0)
  expect search(x => 1.0 / x, x => one.div(x), Domain.all()).lower_bound == :steps(0)
}

test "cancellation near zero is found" {
  report = search(x => x.exp() - 1.0, x => x.expm1(), Domain(-1.0, 1.0))
  expect report.worst_found.actual == 0.0 and 1e-17 < report.worst_found.input.abs() < 2e-16
  expect report.lower_bound is :steps(count) and count > 1 << 61
}

test "one non-finite result outranks a domain full of wrong ones" {
  report = search(x => if x == 1_024.0 { F64.nan() } else { -x }, x => x, Domain.all())
  expect report.lower_bound == :non_finite and report.worst_found.input == 1_024.0
}

test "a small domain is tried in full, and its worst inputs come in order" {
  domain = Domain(5e-324, 2.5e-323)
  report = search(x => x * 3.0, x => x, domain, Options { worst_count: 3 })
  expect report.tried == 5 and report.lower_bound == :steps(10)
  expect report.worst_inputs.map(sample => sample.input) == [2.5e-323, 2e-323, 1.5e-323]
}

test "of equal errors, the lowest input is reported" {
  report = search(x => x, x => x, Domain(3.0, 5.0), Options { samples: 10 })
  expect report.worst_found.input == 3.0 and report.worst_inputs[0].input == 3.0
}

test "inputs where the reference is NaN are counted, and never called right or wrong" {
  report = search(x => x.abs().sqrt(), x => x.sqrt(), Domain(-1e-323, 5e-324))
  expect report.tried == 5 and report.unjudged == 2 and report.worst_inputs.size == 3
  expect search(x => x, x => x.sqrt(), Domain(-2.0, -1.0)) fails NothingJudged {}
}

fn rough(x: F64) -> F64 { (x.cos_full_range() - 0.5) * x / x }

fn precise(x: Pair) -> Pair { x.cos().sub(Pair(0.5)) }

test "the same seed gives the same report, and another seed tries other inputs" {
  found =
    [7, 7, 8].map(seed => search(rough, precise, Domain(2.0, 4.0), Options { samples: 300, seed }))
  inputs = found.map(report => report.worst_inputs.map(sample => sample.input))
  expect "{found[0]}" == "{found[1]}"
  expect inputs[0] == inputs[1] and inputs[0] != inputs[2]
}

test "a search stays in its domain, and what it reports can be run again" (
  a: F64,
  b: F64,
  seed: Int,
) {
  domain = Domain(min(a, b), max(a, b)) catch _ { return }
  report = search(
    x => if domain.low() <= x <= domain.high() { x * 0.1 - 0.3 } else { panic("{x} is outside") },
    x => x.sub(Pair(3.0)).div(Pair(10.0)),
    domain,
    Options { samples: 100, seed },
  )

  for sample in report.worst_inputs + [report.worst_found] {
    again = measure(x => x * 0.1 - 0.3, x => x.sub(Pair(3.0)).div(Pair(10.0)), sample.input)
    expect again.actual == sample.actual and again.error() == sample.error()
  }
}

test "a reported -0.0 is run again as -0.0" {
  report = search(x => 1.0 / x, x => one.div(x.abs()), Domain(-0.0, 0.0))
  again = measure(x => 1.0 / x, x => one.div(x.abs()), report.worst_found.input)
  expect again.input.bits() == (-0.0).bits() and again.actual == -F64.infinity()
  expect again.error() == report.lower_bound
}

test "neither function is called past an end, even where the zeros and the errors lead there" {
  (low, high) = each((0.0, 1.0), (-1.0, -0.0), (-0.0, -0.0), (0.1, 0.7), (1e308, F64.max_value()))
  report = search(
    x => (only_within(x, low, high) * 0.1 - low * 0.1) * 10.0,
    x => Pair(only_within(x.rounded(), low, high)).sub(Pair(low)),
    Domain(low, high),
    Options { samples: 300, neighborhoods: 10 },
  )

  expect report.regions[0].domain.low().bits() == low.bits()
  expect report.regions.last()?.domain.high().bits() == high.bits()
}

// README.md gives these.
expect Options {} == Options {
  samples: 30_000,
  zeros: 200,
  neighborhoods: 100,
  worst_count: 5,
  regions: 40,
  seed: 0,
}

// Running a search again, or one of the inputs that it reported.

import lostdigits { Domain, Options, Pair, measure, measure2, measure3, measure4, search, search4 }
import ./helpers { determinant, determinant_in_pairs }

fn rough(x: F64) -> F64 { (x.cos_full_range() - 0.5) * x / x }

fn precise(x: Pair) -> Pair { x.cos().sub(Pair(0.5)) }

test "the same seed gives the same report, and another seed tries other inputs" {
  found =
    [7, 7, 8].map(seed => search(rough, precise, Domain(2.0, 4.0), Options { samples: 300, seed }))
  inputs = found.map(report => report.worst_inputs.map(sample => sample.input))
  expect "{found[0]}" == "{found[1]}"
  expect inputs[0] == inputs[1] and inputs[0] != inputs[2]
}

test "a search stays in its domain, and what it reports can be run again" (
  a: F64,
  b: F64,
  seed: Int,
) {
  domain = Domain(min(a, b), max(a, b)) catch _ { return }
  report = search(
    x => if domain.low() <= x <= domain.high() { x * 0.1 - 0.3 } else { panic("{x} is outside") },
    x => x.sub(Pair(3.0)).div(Pair(10.0)),
    domain,
    Options { samples: 100, seed },
  )

  for sample in report.worst_inputs + [report.worst_found] {
    again = measure(x => x * 0.1 - 0.3, x => x.sub(Pair(3.0)).div(Pair(10.0)), sample.input)
    expect again.actual == sample.actual and again.error() == sample.error()
  }
}

test "a reported -0.0 is run again as -0.0" {
  report = search(x => 1.0 / x, x => Pair(1.0).div(x.abs()), Domain(-0.0, 0.0))
  again = measure(x => 1.0 / x, x => Pair(1.0).div(x.abs()), report.worst_found.input)
  expect again.input.bits() == (-0.0).bits() and again.actual == -F64.infinity()
  expect again.error() == report.lower_bound
}

// The rest have several arguments.

test "an input is run with its arguments in order, and -0.0 keeps its sign" {
  expect "{measure2((x, y) => x / y, (x, y) => y.div(x), [1.0, -0.0])}"
    == "at (1.0, -0.0), got -Infinity for -0.0 (non-finite)"

  three = measure3((a, b, c) => a / b - c, (a, b, c) => a.sub(b).div(c), [8.0, 4.0, 0.5])
  expect three.actual == 1.5 and three.expected == 8.0

  input = [9.0, 2.0, 4.0, 0.5]
  four = measure4((a, b, c, d) => a / b - c / d, (a, b, c, d) => a.sub(b).div(c.sub(d)), input)
  expect four.input == input and four.actual == -3.5 and four.expected == 2.0
}

test "each sample in a report can be run again, and only another seed gives another report" {
  domains = [Domain(1.0, 2.0), Domain(3.0, 4.0), Domain(5.0, 6.0), Domain(10.0, 20.0)]
  found = [7, 7, 8].map(seed => {
    options = Options { samples: 1_000, zeros: 5, neighborhoods: 2, seed }
    search4(determinant, determinant_in_pairs, domains, options)
  })

  expect "{found[0]}" == "{found[1]}" and "{found[0]}" != "{found[2]}"
  in_rows = found[0].tables.flat_map(table => table.map(row => row.worst_found))
  for sample in found[0].worst_inputs + in_rows {
    again = measure4(determinant, determinant_in_pairs, sample.input)
    expect again.actual.bits() == sample.actual.bits()
    expect again.expected.bits() == sample.expected.bits()
  }
}

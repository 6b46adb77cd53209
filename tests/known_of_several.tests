// Searches of several arguments that are given known inputs.

import lostdigits {
  Domain, MultiReport, NothingJudged, Options, Pair, measure2, search2, search3, search4,
}
import ./helpers { only_within, planted_reference, planted_result }

const no_effort = Options { samples: 0, zeros: 0, neighborhoods: 0 }

fn listed<n>(report: MultiReport<n>) -> List<Text> { report.known_inputs.map(sample => "{sample}") }

test "a known input that the search tries anyway only adds its list" {
  domains = [Domain(-5e-324, 5e-324), Domain(-0.0, 0.0)]
  without = search2((x, y) => x / y, (x, y) => x.div(y), domains)
  report = search2((x, y) => x / y, (x, y) => x.div(y), domains, known: [[5e-324, 0.0]])
  expect report.tried == 8 and report.unjudged == 4

  list = "\nKnown inputs:\n  at (5e-324, 0.0), got Infinity for Infinity (0 steps)\n"
  expect "{report}" == "{without}".replace("\nBy argument 1:", "{list}\nBy argument 1:")
}

test "a known input is tried even if the options ask for nothing" {
  report = search3(
    (a, b, c) => a * b + c,
    (a, b, c) => a.mul(b).add(c),
    [Domain(0.05, 1.0), Domain(1.0, 20.0), Domain(-2.0, -0.5)],
    no_effort,
    [[0.1, 10.0, -1.0]],
  )

  expect listed(report)
    == ["at (0.1, 10.0, -1.0), got 0.0 for 5.551115123125783e-17 (4,363,988,038,922,010,624 steps)"]

  expect report.lower_bound.rank() >= 4_363_988_038_922_010_624
}

test "a known input counts in every table" {
  hard = [1.1, 1.2, 1.3, 1.4]
  report = search4(
    (a, b, c, d) => if [a, b, c, d] == hard { F64.infinity() } else { a + b + c + d },
    (a, b, c, d) => a.add(b).add(c).add(d),
    [Domain(1.0, 2.0); 4],
    known: [hard],
  )

  expect listed(report) == ["at (1.1, 1.2, 1.3, 1.4), got Infinity for 5.0 (non-finite)"]
  for table in report.tables {
    expect table.filter(row => row.grade() == :non_finite).map(row => row.worst_found.input)
      == [hard]
    expect table.sum(row => Int(row.tried)) == report.tried
    expect table.sum(row => Int(row.unjudged)) == report.unjudged
  }
}

fn judges_one_input(x: Pair, y: Pair) -> Pair {
  if x == Pair(0.7) and y == Pair(0.6) { x } else { Pair(F64.nan()) }
}

test "a search succeeds if only a known input can be judged" {
  domains = [Domain(0.5, 1.0); 2]
  expect search2((x, _) => x, judges_one_input, domains, no_effort) fails NothingJudged {}
  report = search2((x, _) => x, judges_one_input, domains, no_effort, [[0.6, 0.7], [0.7, 0.6]])
  expect report.worst_found.input == [0.7, 0.6] and report.unjudged == report.tried - 1
  expect report.known_inputs.map(sample => sample.error()) == [none, :steps(0)]
}

// Its error is 1,000 steps at (0.7, 0.6), and a step less for each billion floats from there.
fn narrow_peak(x: F64, y: F64) -> F64 {
  distance = (Int(x.bits()) - Int(0.7.bits())).abs() + (Int(y.bits()) - Int(0.6.bits())).abs()
  F64.from_bits(x.bits() + u64(max(1_000 - distance / 1_000_000_000, 0)))
}

test "the search closes in around a known input that's bad" {
  (domains, options) = ([Domain(0.5, 1.0); 2], Options { samples: 3_000 })
  expect search2(narrow_peak, (x, _) => x, domains, options).lower_bound == :steps(0)
  report = search2(narrow_peak, (x, _) => x, domains, options, [[0.70005, 0.60005]])
  expect report.known_inputs[0].error() == :steps(100) and report.lower_bound == :steps(1_000)
}

test "a known input with any argument outside its domain is counted, and not tried or listed" {
  x = each(-0.0, 1.0000000000000002, F64.infinity(), F64.nan())
  report = search2(
    (a, b) => only_within(a, 0.0, 1.0) + only_within(b, 0.0, 1.0),
    (a, b) => Pair(only_within(a.high, 0.0, 1.0) + only_within(b.high, 0.0, 1.0)),
    [Domain(0.0, 1.0); 2],
    no_effort,
    [[x, 0.7], [0.7, 0.3], [0.7, x], [x, 0.7]],
  )

  expect report.known_inputs.map(sample => sample.input) == [[0.7, 0.3]]
  expect report.known_outside == 2
  expect "{report}".contains("\nThe search skipped 2 known inputs outside the domain.\n")
}

fn erratic2(x: F64, y: F64) -> F64 { planted_result(x.bits() % 251 + y.bits() % 241) }

fn erratic_reference2(x: Pair, y: Pair) -> Pair {
  planted_reference(x.high.bits() % 251 + y.high.bits() % 241)
}

const choices = [-0.0, 0.0, 0.3, 0.7, -1e-300, 2.0]

test "each known input inside is listed once, and is no worse than the report or its rows" (
  picks: [(u8, u8)],
  seed: Int,
) {
  known = picks.map(((x, y)) => [choices[x % 6], choices[y % 6]])
  domains = [Domain(-1e-300, 1.0), Domain(-0.0, 2.0)]
  options = Options { ..no_effort, worst_count: 0, regions: 11, seed }
  report = search2(erratic2, erratic_reference2, domains, options, known)

  var inside = List<List<u64>>(), outside = List<List<u64>>()
  for input in known {
    edit side = if input[0] == 2.0 or input[1] == -1e-300 { outside } else { inside }
    side.push_unique(input.map(x => x.bits()))
  }

  expect report.known_inputs.map(sample => sample.input.map(x => x.bits())) == inside
  expect report.known_outside == outside.size
  for sample in report.known_inputs {
    expect "{sample}" == "{measure2(erratic2, erratic_reference2, sample.input)}"
    expect sample.rank() <= report.lower_bound.rank()
    for axis, table in report.tables {
      rows = table.filter(row => row.domain.has(sample.input[axis]))
      expect rows.size == 1 and sample.rank() <= rows[0].worst_found.rank()
    }
  }
}

// There's a peak like that one wherever both arguments are whole.
fn peaks(x: F64, y: F64) -> F64 {
  distance = [x, y].sum(z => (Int(z.bits()) - Int(z.round().bits())).abs())
  F64.from_bits(x.bits() + u64(max(1_000 - distance / 1_000_000_000, 0)))
}

test "as many known inputs are closed in on as the limit on neighborhoods, and no more" {
  neighborhoods = each(0, 2, 4, 10)
  known = [[9.0003, 9.0003], [10.0003, 9.0003], [11.0003, 12.0003], [13.0003, 14.0003]]

  // The search's own neighborhoods go to the far larger errors below 5.
  report = search2(
    (x, y) => if x < 5.0 { -x } else { peaks(x, y) },
    (x, _) => x,
    [Domain(1.0, 14.5), Domain(8.5, 14.5)],
    Options { samples: 3_000, neighborhoods, worst_count: 100_000 },
    known,
  )

  tops = report.worst_inputs.filter(sample => sample.error() == :steps(1_000))
  expect Set.of(tops.map(sample => sample.input[0].round().bits())).size == min(neighborhoods, 4)
}

test "the borders of a bad known input's rows are found" {
  report = search2(
    (x, y) => if 0.7 <= x <= 0.7000001 and 0.6 <= y <= 0.6000001 { -x } else { x },
    (x, _) => x,
    [Domain(0.5, 1.0); 2],
    Options { samples: 3_000 },
    [[0.70000005, 0.60000005]],
  )

  bad = report.tables.flat_map(table => table.filter(row => row.grade() == :all_lost))
  expect bad.map(row => (row.domain.low(), row.domain.high()))
    == [(0.7, 0.7000001), (0.6, 0.6000001)]
}

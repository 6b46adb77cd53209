// How known inputs are tried, counted and listed.

import lostdigits {
  Domain, NothingJudged, Options, Pair, measure, measure2, search, search2, search3, search4,
}
import ./helpers { grade_at, only_within, planted_reference, planted_result }

const no_effort = Options { samples: 0, zeros: 0, neighborhoods: 0, worst_count: 0 }

fn printed(samples: [any Shown]) -> List<Text> { samples.map(sample => "{sample}") }

fn nan_at_one_input(x: F64) -> F64 {
  if x == 0.7 { F64.nan() } else { x }
}

test "a known input counts in the worst error, the worst inputs and the table" {
  report = search(nan_at_one_input, x => x, Domain(0.0, 1.0), known: [0.7])
  line = "at 0.7, got NaN for 0.7 (non-finite)"
  expect report.lower_bound == :non_finite and "{report.worst_inputs[0]}" == line
  expect "{report}".contains(" (0 steps)\n\nKnown inputs:\n  {line}\n\nfrom ")
  expect grade_at(report.regions, 0.7) == :non_finite
  expect grade_at(report.regions, 0.5) == :slight and grade_at(report.regions, 0.9) == :slight
}

test "an empty list changes nothing" {
  report = search(nan_at_one_input, x => x, Domain(0.0, 1.0), known: [])
  expect report.lower_bound == :steps(0) and not "{report}".contains("Known")
  expect "{report}" == "{search(nan_at_one_input, x => x, Domain(0.0, 1.0))}"
}

test "known inputs are listed in the user's order, and a repeat only where it first came" {
  report = search(
    x => (x + 1.0).sqrt() - x.sqrt(),
    x => Pair(1.0).div(x.add(Pair(1.0)).sqrt().add(x.sqrt())),
    Domain(0.0, 1e20),
    known: [3.0, 1e16, 3.0, 0.0],
  )

  expect printed(report.known_inputs) == [
    "at 3.0, got 0.2679491924311228 for 0.2679491924311227 (2 steps)",
    "at 10000000000000000.0, got 0.0 for 5e-9 (4,482,622,658,704,346,170 steps)",
    "at 0.0, got 1.0 for 1.0 (0 steps)",
  ]
}

test "accurate and unjudged inputs and both zeros are listed, whatever the limit on worst inputs" {
  options = Options { worst_count: 1 }
  report = search(x => x.sqrt(), x => x.sqrt(), Domain(-2.0, 5.0), options, [4.0, -1.0, 0.0, -0.0])
  expect report.worst_inputs.size == 1
  expect printed(report.known_inputs) == [
    "at 4.0, got 2.0 for 2.0 (0 steps)",
    "at -1.0, got NaN for NaN (unjudged)",
    "at 0.0, got 0.0 for 0.0 (0 steps)",
    "at -0.0, got -0.0 for -0.0 (0 steps)",
  ]
}

fn judges_one_input(x: Pair) -> Pair {
  if x == Pair(0.7) { x } else { Pair(F64.nan()) }
}

test "a search succeeds if only a known input can be judged" {
  domain = Domain(0.0, 1.0)
  expect search(x => x, judges_one_input, domain) fails NothingJudged {}
  expect search(x => x, judges_one_input, domain, known: [0.6]) fails NothingJudged {}
  report = search(x => x, judges_one_input, domain, known: [0.7])
  expect report.lower_bound == :steps(0) and report.worst_found.input == 0.7
  expect report.unjudged == report.tried - 1
}

test "known inputs are tried on top of the rest, even if the options ask for nothing" {
  options = each(no_effort, Options { samples: 300 })
  without = search(x => x, x => x, Domain(0.0, 1.0), options)

  // Every search tries the end of its domain anyway.
  report = search(x => x, x => x, Domain(0.0, 1.0), options, [0.7, 1.0, 0.3, 0.7])
  expect report.tried == without.tried + 2 and report.known_inputs.size == 3
}

test "a known input where both functions overflow is counted as one" {
  report = search(
    x => if x == 0.7 { F64.infinity() } else { x },
    x => if x == Pair(0.7) { Pair(F64.infinity()) } else { x },
    Domain(0.0, 1.0),
    no_effort,
    [0.7],
  )

  expect report.same_infinity == 1 and report.nearest_same_infinity?.input == 0.7
}

fn erratic(x: F64) -> F64 { planted_result(x.bits() % 251) }

fn erratic_reference(x: Pair) -> Pair { planted_reference(x.high.bits() % 251) }

test "no listed input is worse than the report or than its row, in a table that's cut down" (
  picks: [i8],
  seed: Int,
) {
  known = picks.map(pick => F64(pick) / 7.0)
  options = Options { ..no_effort, regions: 11, seed }
  report = search(erratic, erratic_reference, Domain(-20.0, 20.0), options, known)

  var firsts = List<u64>()
  for input in known { firsts.push_unique(input.bits()) }
  expect report.known_inputs.map(sample => sample.input.bits()) == firsts
  for sample in report.known_inputs {
    expect "{sample}" == "{measure(erratic, erratic_reference, sample.input)}"
    expect sample.rank() <= report.lower_bound.rank()
    rows = report.regions.filter(row => row.domain.has(sample.input))
    expect rows.size == 1 and sample.rank() <= rows[0].worst_found.rank()
  }
}

test "a known input outside the domain is neither tried nor listed" {
  outside = each(-0.0, -1.0, 1.0000000000000002, F64.infinity(), -F64.infinity(), F64.nan())
  report = search(
    x => only_within(x, 0.0, 1.0),
    x => Pair(only_within(x.high, 0.0, 1.0)),
    Domain(0.0, 1.0),
    no_effort,
    [0.7, outside, 0.3],
  )

  expect report.known_inputs.map(sample => sample.input) == [0.7, 0.3]
  expect report.known_outside == 1
  expect "{report}".contains("\nThe search skipped 1 known input outside the domain.\n\nWorst")
}

test "if every known input is outside, the report only says how many different ones there were" {
  known = [2.0, F64.nan(), -0.0, 2.0, F64.nan()]
  report = search(x => x, x => x, Domain(0.0, 1.0), no_effort, known)
  without = search(x => x, x => x, Domain(0.0, 1.0), no_effort)
  line = "The search skipped 3 known inputs outside the domain."
  expect report.known_outside == 3 and without.known_outside == 0
  expect "{report}" == "{without}".replace("\nWorst inputs", "{line}\n\nWorst inputs")
}

// The rest have several arguments.

test "a known input is tried even if the options ask for nothing" {
  report = search3(
    (a, b, c) => a * b + c,
    (a, b, c) => a.mul(b).add(c),
    [Domain(0.05, 1.0), Domain(1.0, 20.0), Domain(-2.0, -0.5)],
    no_effort,
    [[0.1, 10.0, -1.0]],
  )

  expect printed(report.known_inputs)
    == ["at (0.1, 10.0, -1.0), got 0.0 for 5.551115123125783e-17 (4,363,988,038,922,010,624 steps)"]

  expect report.lower_bound.rank() >= 4_363_988_038_922_010_624
}

test "a known input counts in every table" {
  hard = [1.1, 1.2, 1.3, 1.4]
  report = search4(
    (a, b, c, d) => if [a, b, c, d] == hard { F64.infinity() } else { a + b + c + d },
    (a, b, c, d) => a.add(b).add(c).add(d),
    [Domain(1.0, 2.0); 4],
    known: [hard],
  )

  expect printed(report.known_inputs)
    == ["at (1.1, 1.2, 1.3, 1.4), got Infinity for 5.0 (non-finite)"]
  for table in report.tables {
    expect table.filter(row => row.grade() == :non_finite).map(row => row.worst_found.input)
      == [hard]
    expect table.sum(row => Int(row.tried)) == report.tried
    expect table.sum(row => Int(row.unjudged)) == report.unjudged
  }
}

fn judges_one_input2(x: Pair, y: Pair) -> Pair {
  if x == Pair(0.7) and y == Pair(0.6) { x } else { Pair(F64.nan()) }
}

test "a search of two arguments succeeds if only a known input can be judged" {
  domains = [Domain(0.5, 1.0); 2]
  expect search2((x, _) => x, judges_one_input2, domains, no_effort) fails NothingJudged {}
  report = search2((x, _) => x, judges_one_input2, domains, no_effort, [[0.6, 0.7], [0.7, 0.6]])
  expect report.worst_found.input == [0.7, 0.6] and report.unjudged == report.tried - 1
  expect report.known_inputs.map(sample => sample.error()) == [none, :steps(0)]
}

test "a known input with any argument outside its domain is counted, and not tried or listed" {
  x = each(-0.0, 1.0000000000000002, F64.infinity(), F64.nan())
  report = search2(
    (a, b) => only_within(a, 0.0, 1.0) + only_within(b, 0.0, 1.0),
    (a, b) => Pair(only_within(a.high, 0.0, 1.0) + only_within(b.high, 0.0, 1.0)),
    [Domain(0.0, 1.0); 2],
    no_effort,
    [[x, 0.7], [0.7, 0.3], [0.7, x], [x, 0.7]],
  )

  expect report.known_inputs.map(sample => sample.input) == [[0.7, 0.3]]
  expect report.known_outside == 2
  expect "{report}".contains("\nThe search skipped 2 known inputs outside the domain.\n")
}

fn erratic2(x: F64, y: F64) -> F64 { planted_result(x.bits() % 251 + y.bits() % 241) }

fn erratic_reference2(x: Pair, y: Pair) -> Pair {
  planted_reference(x.high.bits() % 251 + y.high.bits() % 241)
}

const choices = [-0.0, 0.0, 0.3, 0.7, -1e-300, 2.0]

test "each known input inside is listed once, and is no worse than the report or its rows" (
  picks: [(u8, u8)],
  seed: Int,
) {
  known = picks.map(((x, y)) => [choices[x % 6], choices[y % 6]])
  domains = [Domain(-1e-300, 1.0), Domain(-0.0, 2.0)]
  options = Options { ..no_effort, worst_count: 0, regions: 11, seed }
  report = search2(erratic2, erratic_reference2, domains, options, known)

  var inside = List<List<u64>>(), outside = List<List<u64>>()
  for input in known {
    edit side = if input[0] == 2.0 or input[1] == -1e-300 { outside } else { inside }
    side.push_unique(input.map(x => x.bits()))
  }

  expect report.known_inputs.map(sample => sample.input.map(x => x.bits())) == inside
  expect report.known_outside == outside.size
  for sample in report.known_inputs {
    expect "{sample}" == "{measure2(erratic2, erratic_reference2, sample.input)}"
    expect sample.rank() <= report.lower_bound.rank()
    for axis, table in report.tables {
      rows = table.filter(row => row.domain.has(sample.input[axis]))
      expect rows.size == 1 and sample.rank() <= rows[0].worst_found.rank()
    }
  }
}

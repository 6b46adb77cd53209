// Searches of one argument that are given known inputs.

import lostdigits { Domain, NothingJudged, Options, Pair, Report, measure, search }
import ./helpers { grade_at, grades, only_within, planted_reference, planted_result, precise_slope }

const no_effort = Options { samples: 0, zeros: 0, neighborhoods: 0, worst_count: 0 }

fn listed(report: Report) -> List<Text> { report.known_inputs.map(sample => "{sample}") }

fn nan_at_one_input(x: F64) -> F64 {
  if x == 0.7 { F64.nan() } else { x }
}

test "a known input counts in the worst error, the worst inputs and the table" {
  report = search(nan_at_one_input, x => x, Domain(0.0, 1.0), known: [0.7])
  line = "at 0.7, got NaN for 0.7 (non-finite)"
  expect report.lower_bound == :non_finite and "{report.worst_inputs[0]}" == line
  expect "{report}".contains(" (0 steps)\n\nKnown inputs:\n  {line}\n\nfrom ")
  expect grade_at(report.regions, 0.7) == :non_finite
  expect grade_at(report.regions, 0.5) == :slight and grade_at(report.regions, 0.9) == :slight
}

test "an empty list changes nothing" {
  report = search(nan_at_one_input, x => x, Domain(0.0, 1.0), known: [])
  expect report.lower_bound == :steps(0) and not "{report}".contains("Known")
  expect "{report}" == "{search(nan_at_one_input, x => x, Domain(0.0, 1.0))}"
}

test "known inputs are listed in the user's order, and a repeat only where it first came" {
  report = search(
    x => (x + 1.0).sqrt() - x.sqrt(),
    x => Pair(1.0).div(x.add(Pair(1.0)).sqrt().add(x.sqrt())),
    Domain(0.0, 1e20),
    known: [3.0, 1e16, 3.0, 0.0],
  )

  expect listed(report) == [
    "at 3.0, got 0.2679491924311228 for 0.2679491924311227 (2 steps)",
    "at 10000000000000000.0, got 0.0 for 5e-9 (4,482,622,658,704,346,170 steps)",
    "at 0.0, got 1.0 for 1.0 (0 steps)",
  ]
}

test "accurate and unjudged inputs and both zeros are listed, whatever the limit on worst inputs" {
  options = Options { worst_count: 1 }
  report = search(x => x.sqrt(), x => x.sqrt(), Domain(-2.0, 5.0), options, [4.0, -1.0, 0.0, -0.0])
  expect report.worst_inputs.size == 1
  expect listed(report) == [
    "at 4.0, got 2.0 for 2.0 (0 steps)",
    "at -1.0, got NaN for NaN (unjudged)",
    "at 0.0, got 0.0 for 0.0 (0 steps)",
    "at -0.0, got -0.0 for -0.0 (0 steps)",
  ]
}

fn judges_one_input(x: Pair) -> Pair {
  if x == Pair(0.7) { x } else { Pair(F64.nan()) }
}

test "a search succeeds if only a known input can be judged" {
  domain = Domain(0.0, 1.0)
  expect search(x => x, judges_one_input, domain) fails NothingJudged {}
  expect search(x => x, judges_one_input, domain, known: [0.6]) fails NothingJudged {}
  report = search(x => x, judges_one_input, domain, known: [0.7])
  expect report.lower_bound == :steps(0) and report.worst_found.input == 0.7
  expect report.unjudged == report.tried - 1
}

test "known inputs are tried on top of the rest, even if the options ask for nothing" {
  options = each(no_effort, Options { samples: 300 })
  without = search(x => x, x => x, Domain(0.0, 1.0), options)

  // Every search tries the end of its domain anyway.
  report = search(x => x, x => x, Domain(0.0, 1.0), options, [0.7, 1.0, 0.3, 0.7])
  expect report.tried == without.tried + 2 and report.known_inputs.size == 3
}

test "a known input where both functions overflow is counted as one" {
  report = search(
    x => if x == 0.7 { F64.infinity() } else { x },
    x => if x == Pair(0.7) { Pair(F64.infinity()) } else { x },
    Domain(0.0, 1.0),
    no_effort,
    [0.7],
  )

  expect report.same_infinity == 1 and report.nearest_same_infinity?.input == 0.7
}

// Its error is 1,000 steps at 0.7, and a step less for each billion floats from there.
fn narrow_peak(x: F64) -> F64 {
  distance = (Int(x.bits()) - Int(0.7.bits())).abs() / 1_000_000_000
  F64.from_bits(x.bits() + u64(max(1_000 - distance, 0)))
}

test "the search closes in around a known input that's bad" {
  (domain, options) = (Domain(0.0, 1.0), Options { samples: 3_000 })
  expect search(narrow_peak, x => x, domain, options).lower_bound == :steps(0)
  report = search(narrow_peak, x => x, domain, options, [0.70011])
  expect report.known_inputs[0].error() == :steps(10) and report.lower_bound == :steps(1_000)
}

test "a crowd of accurate known inputs doesn't split a bad row" {
  crowd = List.filled_by(500, at => F64.from_bits(0.7.bits() + u64(at)))
  report = search(
    x => if crowd[0] <= x <= crowd[499] { x } else { -x },
    x => x,
    Domain(0.5, 1.0),
    Options { samples: 300, neighborhoods: 0 },
    crowd,
  )

  expect grades(report.regions) == [:all_lost]
}

fn erratic(x: F64) -> F64 { planted_result(x.bits() % 251) }

fn erratic_reference(x: Pair) -> Pair { planted_reference(x.high.bits() % 251) }

test "no listed input is worse than the report or than its row, in a table that's cut down" (
  picks: [i8],
  seed: Int,
) {
  known = picks.map(pick => F64(pick) / 7.0)
  options = Options { ..no_effort, regions: 11, seed }
  report = search(erratic, erratic_reference, Domain(-20.0, 20.0), options, known)

  var firsts = List<u64>()
  for input in known { firsts.push_unique(input.bits()) }
  expect report.known_inputs.map(sample => sample.input.bits()) == firsts
  for sample in report.known_inputs {
    expect "{sample}" == "{measure(erratic, erratic_reference, sample.input)}"
    expect sample.rank() <= report.lower_bound.rank()
    rows = report.regions.filter(row => row.domain.has(sample.input))
    expect rows.size == 1 and sample.rank() <= rows[0].worst_found.rank()
  }
}

test "a known input outside the domain is neither tried nor listed" {
  outside = each(-0.0, -1.0, 1.0000000000000002, F64.infinity(), -F64.infinity(), F64.nan())
  report = search(
    x => only_within(x, 0.0, 1.0),
    x => Pair(only_within(x.high, 0.0, 1.0)),
    Domain(0.0, 1.0),
    no_effort,
    [0.7, outside, 0.3],
  )

  expect report.known_inputs.map(sample => sample.input) == [0.7, 0.3]
  expect report.known_outside == 1
  expect "{report}".contains("\nThe search skipped 1 known input outside the domain.\n\nWorst")
}

test "if every known input is outside, the report only says how many different ones there were" {
  known = [2.0, F64.nan(), -0.0, 2.0, F64.nan()]
  report = search(x => x, x => x, Domain(0.0, 1.0), no_effort, known)
  without = search(x => x, x => x, Domain(0.0, 1.0), no_effort)
  line = "The search skipped 3 known inputs outside the domain."
  expect report.known_outside == 3 and without.known_outside == 0
  expect "{report}" == "{without}".replace("\nWorst inputs", "{line}\n\nWorst inputs")
}

// The slope of ln from 7.3 to x, which is NaN at 7.3. It has an old bug at each large whole number.
fn buggy_slope(x: F64) -> F64 {
  if x >= 100.0 and x == x.floor() { 0.0 } else { (x.ln() - 7.3.ln()) / (x - 7.3) }
}

test "a list of old bugs doesn't hide a worse new one" {
  (domain, options) = (Domain(1.0, 1e6), Options { seed: each(0..10) })
  old_bugs = List.filled_by(100, at => F64(at + 1) * 5_000.0)
  report = search(buggy_slope, precise_slope, domain, options, old_bugs)
  expect report.lower_bound == :non_finite and report.worst_found.input == 7.3
  expect grade_at(report.regions, 7.3) == :non_finite
  expect report.known_inputs.map(sample => sample.input) == old_bugs
  expect report.tried >= search(buggy_slope, precise_slope, domain, options).tried
}

// The peak at each whole number is 1,000 steps high, and a step lower for each billion floats.
fn peaks(x: F64) -> F64 {
  distance = (Int(x.bits()) - Int(x.round().bits())).abs() / 1_000_000_000
  F64.from_bits(x.bits() + u64(max(1_000 - distance, 0)))
}

test "as many known inputs are closed in on as the limit on neighborhoods, and no more" {
  neighborhoods = each(0, 3, 6, 100)
  known = [9.0005, 10.0005, 11.0005, 12.0005, 13.0005, 14.0005]
  options = Options { samples: 3_000, neighborhoods, worst_count: 100_000 }

  // The search's own neighborhoods go to the far larger errors below 5.
  report =
    search(x => if x < 5.0 { -x } else { peaks(x) }, x => x, Domain(1.0, 14.5), options, known)
  tops =
    report.worst_inputs.filter(sample => sample.input > 8.5 and sample.error() == :steps(1_000))
  expect Set.of(tops.map(sample => sample.input.round().bits())).size == min(neighborhoods, 6)
}

test "a bad known input's row has exact borders, and the other rows keep theirs" {
  report = search(
    x => if x < 0.6 or 0.7 <= x <= 0.7000001 { -x } else { x },
    x => x,
    Domain(0.5, 1.0),
    Options { samples: 3_000 },
    [0.70000005],
  )

  expect report.regions.map(row => row.domain.low()) == [0.5, 0.6, 0.7, 0.7000001.nextafter(1.0)]
}

test "an accurate input that's tried anyway only adds its list" {
  (domain, options) = (Domain(1.0, 100.0), Options { samples: 3_000 })
  without = search(buggy_slope, precise_slope, domain, options)
  accurate =
    [1.0, 2.0, 16.0, 32.0, 64.0].filter(x => measure(buggy_slope, precise_slope, x).rank() == 0)
  report = search(buggy_slope, precise_slope, domain, options, accurate[..1])
  list = "\nKnown inputs:\n  {report.known_inputs[0]}\n"
  expect "{report}" == "{without}".replace("\nfrom ", "{list}\nfrom ")
}

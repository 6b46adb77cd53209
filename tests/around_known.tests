// What a search does around known inputs, and that they don't make it find less elsewhere.

import lostdigits { Domain, Options, measure, search, search2 }
import ./helpers { grade_at, grades, precise_slope }

// Returns the first argument with an error of 1,000 steps at the top, and a step less for each
// billion floats from there.
fn narrow_peak(input: [F64], top: [F64]) -> F64 {
  var distance = 0
  for axis, x in input { distance += (Int(x.bits()) - Int(top[axis].bits())).abs() }
  F64.from_bits(input[0].bits() + u64(max(1_000 - distance / 1_000_000_000, 0)))
}

// There's a peak like that wherever all of the arguments are whole.
fn peaks(input: [F64]) -> F64 { narrow_peak(input, input.map(x => x.round())) }

test "the search closes in around a known input that's bad" {
  (domain, options) = (Domain(0.0, 1.0), Options { samples: 3_000 })
  expect search(x => narrow_peak([x], [0.7]), x => x, domain, options).lower_bound == :steps(0)
  report = search(x => narrow_peak([x], [0.7]), x => x, domain, options, [0.70011])
  expect report.known_inputs[0].error() == :steps(10) and report.lower_bound == :steps(1_000)
}

test "as many known inputs are closed in on as the limit on neighborhoods, and no more" {
  neighborhoods = each(0, 3, 6, 100)
  known = [9.0005, 10.0005, 11.0005, 12.0005, 13.0005, 14.0005]
  options = Options { samples: 3_000, neighborhoods, worst_count: 100_000 }

  // The search's own neighborhoods go to the far larger errors below 5.
  report =
    search(x => if x < 5.0 { -x } else { peaks([x]) }, x => x, Domain(1.0, 14.5), options, known)
  tops =
    report.worst_inputs.filter(sample => sample.input > 8.5 and sample.error() == :steps(1_000))
  expect Set.of(tops.map(sample => sample.input.round().bits())).size == min(neighborhoods, 6)
}

test "a bad known input's row has exact borders, and the other rows keep theirs" {
  report = search(
    x => if x < 0.6 or 0.7 <= x <= 0.7000001 { -x } else { x },
    x => x,
    Domain(0.5, 1.0),
    Options { samples: 3_000 },
    [0.70000005],
  )

  expect report.regions.map(row => row.domain.low()) == [0.5, 0.6, 0.7, 0.7000001.nextafter(1.0)]
}

test "a crowd of accurate known inputs doesn't split a bad row" {
  crowd = List.filled_by(500, at => F64.from_bits(0.7.bits() + u64(at)))
  report = search(
    x => if crowd[0] <= x <= crowd[499] { x } else { -x },
    x => x,
    Domain(0.5, 1.0),
    Options { samples: 300, neighborhoods: 0 },
    crowd,
  )

  expect grades(report.regions) == [:all_lost]
}

// The slope of ln from 7.3 to x, which is NaN at 7.3. It has an old bug at each large whole number.
fn buggy_slope(x: F64) -> F64 {
  if x >= 100.0 and x == x.floor() { 0.0 } else { (x.ln() - 7.3.ln()) / (x - 7.3) }
}

test "a list of old bugs doesn't hide a worse new one" {
  (domain, options) = (Domain(1.0, 1e6), Options { seed: each(0..10) })
  old_bugs = List.filled_by(100, at => F64(at + 1) * 5_000.0)
  report = search(buggy_slope, precise_slope, domain, options, old_bugs)
  expect report.lower_bound == :non_finite and report.worst_found.input == 7.3
  expect grade_at(report.regions, 7.3) == :non_finite
  expect report.known_inputs.map(sample => sample.input) == old_bugs
  expect report.tried >= search(buggy_slope, precise_slope, domain, options).tried
}

test "an accurate input that's tried anyway only adds its list" {
  (domain, options) = (Domain(1.0, 100.0), Options { samples: 3_000 })
  without = search(buggy_slope, precise_slope, domain, options)
  accurate =
    [1.0, 2.0, 16.0, 32.0, 64.0].filter(x => measure(buggy_slope, precise_slope, x).rank() == 0)
  report = search(buggy_slope, precise_slope, domain, options, accurate[..1])
  list = "\nKnown inputs:\n  {report.known_inputs[0]}\n"
  expect "{report}" == "{without}".replace("\nfrom ", "{list}\nfrom ")
}

// The rest have several arguments.

fn peak_in_two(x: F64, y: F64) -> F64 { narrow_peak([x, y], [0.7, 0.6]) }

test "the search closes in around a bad known input in both arguments" {
  (domains, options) = ([Domain(0.5, 1.0); 2], Options { samples: 3_000 })
  expect search2(peak_in_two, (x, _) => x, domains, options).lower_bound == :steps(0)
  report = search2(peak_in_two, (x, _) => x, domains, options, [[0.70005, 0.60005]])
  expect report.known_inputs[0].error() == :steps(100) and report.lower_bound == :steps(1_000)
}

test "the limit on neighborhoods is the most known inputs of two arguments to close in on" {
  neighborhoods = each(0, 2, 4, 10)
  known = [[9.0003, 9.0003], [10.0003, 9.0003], [11.0003, 12.0003], [13.0003, 14.0003]]

  // The search's own neighborhoods go to the far larger errors below 5.
  report = search2(
    (x, y) => if x < 5.0 { -x } else { peaks([x, y]) },
    (x, _) => x,
    [Domain(1.0, 14.5), Domain(8.5, 14.5)],
    Options { samples: 3_000, neighborhoods, worst_count: 100_000 },
    known,
  )

  tops = report.worst_inputs.filter(sample => sample.error() == :steps(1_000))
  expect Set.of(tops.map(sample => sample.input[0].round().bits())).size == min(neighborhoods, 4)
}

test "the borders of a bad known input's rows are found" {
  report = search2(
    (x, y) => if 0.7 <= x <= 0.7000001 and 0.6 <= y <= 0.6000001 { -x } else { x },
    (x, _) => x,
    [Domain(0.5, 1.0); 2],
    Options { samples: 3_000 },
    [[0.70000005, 0.60000005]],
  )

  bad = report.tables.flat_map(table => table.filter(row => row.grade() == :all_lost))
  expect bad.map(row => (row.domain.low(), row.domain.high()))
    == [(0.7, 0.7000001), (0.6, 0.6000001)]
}

test "a known input that the search tries anyway only adds its list" {
  domains = [Domain(-5e-324, 5e-324), Domain(-0.0, 0.0)]
  without = search2((x, y) => x / y, (x, y) => x.div(y), domains)
  report = search2((x, y) => x / y, (x, y) => x.div(y), domains, known: [[5e-324, 0.0]])
  expect report.tried == 8 and report.unjudged == 4

  list = "\nKnown inputs:\n  at (5e-324, 0.0), got Infinity for Infinity (0 steps)\n"
  expect "{report}" == "{without}".replace("\nBy argument 1:", "{list}\nBy argument 1:")
}

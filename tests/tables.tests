// Where a table's borders fall, and what its rows show.

import lostdigits { Domain, Error, MultiReport, Options, Pair, search, search2, search3 }
import math { pi }
import ./helpers {
  first_floats, grades, only_within, planted_error, planted_reference, planted_result,
  search_bad_where, spans,
}

test "an accurate function has one region" {
  report = search(x => x.exp(), x => x.exp(), Domain(-5.0, 5.0))
  expect spans(report.regions) == [(-5.0, 5.0, :slight)]
}

test "a sharp border is found to the exact float" {
  report = search(x => x * x / x, x => x.sqrt().mul(x.sqrt()), Domain(1.0, 1e300))
  expect spans(report.regions)
    == [(1.0, 1.3407807929942596e154, :slight), (1.3407807929942597e154, 1e300, :non_finite)]
}

test "one bad input gets a region of its own" {
  report = search(x => if x == 2.0 { 2.001 } else { x }, x => x, Domain(1.0, 3.0))
  expect spans(report.regions) == [
    (1.0, 1.9999999999999998, :slight),
    (2.0, 2.0, :half_lost),
    (2.0000000000000004, 3.0, :slight),
  ]
}

test "a stretch with no reference isn't shown as accurate" {
  report = search(x => (x - 3.0).sqrt(), x => x.sub(Pair(3.0)).sqrt(), Domain(1.0, 5.0))
  expect spans(report.regions) == [(1.0, 2.9999999999999996, :unjudged), (3.0, 5.0, :slight)]
  expect report.regions[0].unjudged == report.regions[0].tried
}

test "a collapse is mapped at finer and finer scales" {
  report = search(x => 1.0 - x.cos(), x => Pair(1.0).sub(x.cos()), Domain(5.0, 7.0))
  expect grades(report.regions)
    == [:slight, :some_lost, :half_lost, :all_lost, :half_lost, :some_lost, :slight]

  core = report.regions[3].domain
  expect core.has(2.0 * pi) and 2e-8 < core.high() - core.low() < 1e-7
}

test "the table accounts for the whole domain and every sample" (a: F64, b: F64, seed: Int) {
  domain = Domain(min(a, b), max(a, b)) catch _ { return }
  options = Options { samples: 300, zeros: 10, neighborhoods: 4, regions: 11, seed }
  report = search(x => 1.0 - x.cos(), x => Pair(1.0).sub(x.cos()), domain, options)
  regions = report.regions
  expect 1 <= regions.size <= 11 and regions.sum(region => Int(region.tried)) == report.tried
  expect regions[0].domain.low() == domain.low() and regions.last()?.domain.high() == domain.high()
  for at in 1..regions.size {
    expect regions[at].domain.low().ordered_bits()
      == regions[at - 1].domain.high().ordered_bits() + 1
  }

  expect regions.all(region => region.domain.has(region.worst_found.input))
  expect regions.map(region => region.worst_found.rank()).max() == report.lower_bound.rank()
}

test "in a domain that's tried in full, each row has its true worst" (errors: [u8], gap: u8) {
  // The input is a count of steps from zero, and the reference is 0, so the result is its own
  // error.
  spaced = errors.flat_map(error => List.filled(gap / 4, u64(0)) + [u64(error).pow(7)]) + [0]
  domain = first_floats(spaced.size)
  report = search(x => F64.from_bits(spaced[Int(x.bits())]), _ => Pair(0.0), domain, Options {
    samples: spaced.size,
  })

  for region in report.regions {
    inside = spaced[Int(region.domain.low().bits())..=Int(region.domain.high().bits())]
    expect region.tried == inside.size
    expect inside.max() is some(worst) and region.worst_found.error() == :steps(worst)
  }
}

test "noisy errors don't break the table into slivers" {
  report = search(
    x => ((x - 3.9) * x + 5.07) * x - 2.197,
    x => x.sub(Pair(3.9)).mul(x).add(Pair(5.07)).mul(x).sub(Pair(2.197)),
    Domain(-10.0, 10.0),
  )

  // The peak takes seven rows. Errors of 12 steps near 2 add one more, and the gap before it.
  expect report.regions.size == 9
  accurate = report.regions.filter(region => region.grade() == :slight)
  expect accurate.all(region => region.domain.high() - region.domain.low() > 0.05)
}

// The errors begin at 1.7 with a single NaN, which only the search for that border comes upon.
fn spoiled_at_border(x: F64) -> F64 {
  if x < 1.7 { x } else if x == 1.7 { F64.nan() } else { x * 1.001 }
}

test "an error that's only seen while finding a border is reported" {
  report = search(spoiled_at_border, x => x, Domain(1.0, 2.0), Options { neighborhoods: 0 })
  expect report.lower_bound == :non_finite and report.worst_inputs[0].input == 1.7
  expect spans(report.regions) == [(1.0, 1.6999999999999997, :slight), (1.7, 2.0, :non_finite)]
}

test "middling errors at a border go to the worse row, and not to the accurate one" {
  report = search(
    x => if x < 1.7 { x } else if x < 1.7 + 1e-12 { x * 1.001 } else { F64.nan() },
    x => x,
    Domain(1.0, 2.0),
  )

  expect spans(report.regions) == [(1.0, 1.6999999999999997, :slight), (1.7, 2.0, :non_finite)]
}

test "a lone unjudged input joins the accurate row around it, and is counted there" {
  report = search(x => x, x => if x == Pair(2.0) { Pair(F64.nan()) } else { x }, Domain(1.0, 3.0))
  expect spans(report.regions) == [(1.0, 3.0, :slight)]
  expect report.regions[0].unjudged == 1 and report.unjudged == 1
}

// The rest have several arguments.

test "a sharp border is found to the exact float, even if it only shows with the other at an end" {
  report =
    search_bad_where((x, y) => 1.3 <= x <= 1.7 and y == 9.0, [Domain(1.0, 2.0), Domain(0.0, 9.0)])
  bad = report.tables.flat_map(table => table.filter(row => row.grade() == :all_lost))
  expect bad.map(row => (row.domain.low(), row.domain.high())) == [(1.3, 1.7), (9.0, 9.0)]
}

test "a stretch of one argument with no reference isn't shown as accurate" {
  report = search2(
    (x, y) => (x - y).sqrt(),
    (x, y) => x.sub(y).sqrt(),
    [Domain(1.0, 5.0), Domain(3.0, 4.0)],
    Options { samples: 3_000, neighborhoods: 0 },
  )

  expect report.tables[0].map(row => (row.domain.low(), row.grade()))
    == [(1.0, :unjudged), (3.0, :slight)]
}

test "an error that's only seen at one table's border is shown in the other" {
  report = search2(
    (x, y) => if x < 1.7 { y } else if x == 1.7 { F64.nan() } else { y * 1.001 },
    (_, y) => y,
    [Domain(1.0, 2.0); 2],
    Options { samples: 3_000, neighborhoods: 0 },
  )

  expect report.lower_bound == :non_finite
  expect grades(report.tables[0]) == [:slight, :non_finite, :half_lost]
  expect grades(report.tables[1]).has(:non_finite)
}

test "the values between two rows that weren't tried go to the worse row" {
  report = search2(
    (x, y) => if y < 1.7 { x } else if y == 1.7 { F64.nan() } else { x * 1.001 },
    (x, _) => x,
    [Domain(1.0, 2.0); 2],
    Options { samples: 3_000, neighborhoods: 0, worst_count: 1_000_000, seed: each(0..5) },
  )

  expect grades(report.tables[0]) == [:half_lost, :non_finite, :half_lost]
  expect report.worst_inputs.size == report.tried
  middle = report.tables[0][1].domain
  tried = Set.of(report.worst_inputs.map(sample => sample.input[0].bits()))
  expect tried.count(bits => middle.has(F64.from_bits(bits))) == 1
  expect tried.has(middle.low().bits() - 1) and tried.has(middle.high().bits() + 1)
}

// Each input of the test below has its own code, for as long as there are any.
fn code_at(codes: [u8], x: F64, y: F64, z: F64) -> u64 {
  u64(codes.get(Int(x.bits() * 6 + y.bits() * 2 + z.bits())) else 0)
}

test "in domains that are tried in full, each row has its true worst and counts" (codes: [u8]) {
  report = search3(
    (x, y, z) => planted_result(code_at(codes, x, y, z)),
    (x, y, z) => planted_reference(code_at(codes, x.high, y.high, z.high)),
    [first_floats(40), first_floats(3), first_floats(2)],
  )

  inputs = List.filled_by(240, at => [at / 6, at / 2 % 3, at % 2].map(n => F64.from_bits(u64(n))))
  for axis, table in report.tables {
    for row in table {
      inside = inputs.filter(input => row.domain.has(input[axis]))
      found = inside.filter_map(x => planted_error(code_at(codes, x[0], x[1], x[2])))
      expect row.tried == inside.size and row.unjudged == inside.size - found.size
      expect row.worst_found.error() == found.max().map(steps => Error.steps(steps))
    }
  }
}

fn expect_full_account<n>(report: MultiReport<n>, domains: [Domain; n], limit: Int) {
  for axis, table in report.tables {
    expect 1 <= table.size <= limit
    expect table[0].domain.low().bits() == domains[axis].low().bits()
    expect table.last()?.domain.high().bits() == domains[axis].high().bits()
    for at in 1..table.size {
      expect table[at].domain.low().ordered_bits() == table[at - 1].domain.high().ordered_bits() + 1
    }

    expect table.sum(row => Int(row.tried)) == report.tried
    expect table.sum(row => Int(row.unjudged)) == report.unjudged
    expect table.all(row => row.domain.has(row.worst_found.input[axis]))
    expect table.map(row => row.worst_found.rank()).max() == report.lower_bound.rank()
  }
}

test "each argument stays in its domain, and each table accounts for every input" (
  ends: [(F64, F64); 3],
  seed: Int,
) {
  found = ends.map(((a, b)) => Domain(min(a, b), max(a, b))) catch _ { return }
  domains = [found[0], found[1], found[2]]
  (lows, highs) = (domains.map(domain => domain.low()), domains.map(domain => domain.high()))
  report = search3(
    (x, y, z) => {
      for axis, value in [x, y, z] { _ = only_within(value, lows[axis], highs[axis]) }
      x * y - z
    },
    (x, y, z) => {
      for axis, pair in [x, y, z] { _ = only_within(pair.rounded(), lows[axis], highs[axis]) }
      x.mul(y).sub(z)
    },
    domains,
    Options { samples: 300, zeros: 5, neighborhoods: 2, regions: 11, seed },
  )

  expect_full_account(report, domains, 11)
}

// Well-known formulas of several arguments, searched with the default options.

import lostdigits { Domain, Grade, MultiRegion, Options, Pair, measure4, search2, search3, search4 }
import math { pi }
import ./helpers { determinant, determinant_in_pairs, grades, only_within, search_scaled_versine }

const two = Pair(2.0)

fn hypotenuse_in_pairs(x: Pair, y: Pair) -> Pair {
  larger = max(x, y)
  if larger == Pair(0.0) { return larger }
  x.div(larger).powi(2).add(y.div(larger).powi(2)).sqrt().mul(larger)
}

test "a hypotenuse underflows when both sides are tiny" {
  report = search2((x, y) => (x * x + y * y).sqrt(), hypotenuse_in_pairs, [Domain(0.0, 1.0); 2])
  expect report.lower_bound is :steps(count) and count > 1_000_000_000_000_000_000
  for table in report.tables {
    expect grades(table, 1e-200, 1e-200) == [:all_lost]
    expect grades(table, 1e-140, 1.0) == [:slight]
  }
}

test "a determinant cancels where its two products meet" {
  domains = [Domain(1.0, 2.0), Domain(3.0, 4.0), Domain(5.0, 6.0), Domain(10.0, 20.0)]
  report = search4(determinant, determinant_in_pairs, domains)
  expect report.lower_bound is :steps(count) and count > 4_000_000_000_000_000_000

  again = measure4(determinant, determinant_in_pairs, report.worst_found.input)
  expect again.actual.bits() == report.worst_found.actual.bits()
  expect again.expected.bits() == report.worst_found.expected.bits()
  expect "{search4(determinant, determinant_in_pairs, domains)}" == "{report}"

  // For any value of one argument, the others can make it cancel.
  for table in report.tables { expect grades(table) == [:all_lost] }
}

test "a mean overflows when one is huge and the other is at its end" {
  largest = F64.max_value()
  report = search2(
    (x, y) => (x + y) / 2.0,
    (x, y) => x.div(two).add(y.div(two)),
    [Domain(0.0, largest); 2],
  )

  expect report.lower_bound == :non_finite
  for table in report.tables {
    expect grades(table, 0.0, 1e280) == [:slight]
    for huge in [1e300, largest] { expect grades(table, huge, huge) == [:non_finite] }
  }
}

test "a difference of squares cancels all along the diagonal" {
  regions = each(40, 11)
  report = search2(
    (x, y) => x * x - y * y,
    (x, y) => x.sub(y).mul(x.add(y)),
    [Domain(1.0, 2.0); 2],
    Options { regions },
  )

  expect report.lower_bound is :steps(count) and count >= 1_000_000_000_000_000
  [x, y] = report.worst_found.input
  expect (Int(x.bits()) - Int(y.bits())).abs() < 10
  for table in report.tables {
    bad = table.filter(row => Int(row.grade()) >= Int(Grade.half_lost))
    expect bad.sum(row => row.domain.high() - row.domain.low()) >= 0.95 and table.size <= regions
  }
}

fn root_in_pairs(a: Pair, b: Pair, c: Pair) -> Pair {
  radical = b.mul(b).sub(Pair(4.0).mul(a).mul(c)).sqrt()
  if b.high > 0.0 { two.mul(c).div(b.neg().sub(radical)) } else { radical.sub(b).div(two.mul(a)) }
}

test "the quadratic formula's tables show that only b matters" {
  report = search3((a, b, c) => (-b + (b * b - 4.0 * a * c).sqrt()) / (2.0 * a), root_in_pairs, [
    Domain(1.0, 2.0),
    Domain(-1e9, 1e9),
    Domain(-2.0, -1.0),
  ])

  expect report.lower_bound is :steps(count) and count > 4_000_000_000_000_000_000
  [by_a, by_b, by_c] = report.tables
  for table in [by_a, by_c] { expect grades(table) == [:all_lost] }
  expect grades(by_b, -1e9, 0.0) == [:slight] and grades(by_b, 1e9, 1e9) == [:all_lost]
}

test "a domain of one float holds its argument fixed" {
  report = search2(
    (x, y) => {
      _ = (only_within(x, 1.0, 1.0), only_within(y, 0.0, 1e20))
      (x + y).sqrt() - y.sqrt()
    },
    (x, y) => {
      _ = (only_within(x.rounded(), 1.0, 1.0), only_within(y.rounded(), 0.0, 1e20))
      x.div(x.add(y).sqrt().add(y.sqrt()))
    },
    [Domain(1.0, 1.0), Domain(0.0, 1e20)],
  )

  expect report.lower_bound is :steps(count) and count > 4_000_000_000_000_000_000
  expect report.tables[0].map(row => (row.domain.low(), row.domain.high(), row.tried))
    == [(1.0, 1.0, report.tried)]
}

fn total_width<n>(table: [MultiRegion<n>], grade: Grade) -> F64 {
  table.filter(row => row.grade() == grade).sum(row => row.domain.high() - row.domain.low())
}

test "a sine of πx is accurate between the whole numbers at which it collapses" {
  report = search2(
    (x, a) => a * (pi * x).sin(),
    (x, a) => a.mul(Pair.pi().mul(x).sin()),
    [Domain(0.5, 7.5), Domain(1.0, 2.0)],
    Options { seed: each(0..10) },
  )

  by_x = report.tables[0]
  for x in [1.5, 2.5, 3.5, 4.5] { expect grades(by_x, x, x) == [:slight] }
  for whole in 1..=7 { expect grades(by_x, F64(whole), F64(whole)) == [:all_lost] }
  expect total_width(by_x, :all_lost) < 1.0
}

test "more samples don't hide a versine's collapses, or the accurate stretches between them" {
  set_time_limit(120s)
  report = search_scaled_versine(Options { samples: each(Size(30_000), 300_000, 1_000_000) })
  by_x = report.tables[0]
  for half_turns in 1..=31 {
    x = F64(half_turns) * pi
    expect grades(by_x, x, x) == [if half_turns % 2 == 0 { :all_lost } else { :slight }]
  }

  expect total_width(by_x, :slight) > 85.0
}

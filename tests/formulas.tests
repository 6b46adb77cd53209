// Well-known formulas of several arguments, searched with the default options.

import lostdigits { Domain, Grade, MultiRegion, Pair, measure4, search2, search4 }

// The grades of the rows that have any value from low to high.
fn grades<n>(table: [MultiRegion<n>], low: F64, high: F64) -> List<Grade> {
  table.filter(row => row.domain.low() <= high and low <= row.domain.high()).map(row => row.grade())
}

fn hypotenuse_in_pairs(x: Pair, y: Pair) -> Pair {
  larger = max(x, y)
  if larger == Pair(0.0) { return larger }
  x.div(larger).powi(2).add(y.div(larger).powi(2)).sqrt().mul(larger)
}

test "a hypotenuse underflows when both sides are tiny" {
  report = search2((x, y) => (x * x + y * y).sqrt(), hypotenuse_in_pairs, [Domain(0.0, 1.0); 2])
  expect report.lower_bound is :steps(count) and count > 1_000_000_000_000_000_000
  for table in report.tables {
    expect grades(table, 1e-200, 1e-200) == [:all_lost]
    expect grades(table, 1e-140, 1.0) == [:slight]
  }
}

fn determinant(a: F64, b: F64, c: F64, d: F64) -> F64 { a * d - b * c }

fn determinant_in_pairs(a: Pair, b: Pair, c: Pair, d: Pair) -> Pair { a.mul(d).sub(b.mul(c)) }

test "a determinant cancels where its two products meet" {
  domains = [Domain(1.0, 2.0), Domain(3.0, 4.0), Domain(5.0, 6.0), Domain(10.0, 20.0)]
  report = search4(determinant, determinant_in_pairs, domains)
  expect report.lower_bound is :steps(count) and count > 4_000_000_000_000_000_000

  again = measure4(determinant, determinant_in_pairs, report.worst_found.input)
  expect again.actual.bits() == report.worst_found.actual.bits()
  expect again.expected.bits() == report.worst_found.expected.bits()
  expect "{search4(determinant, determinant_in_pairs, domains)}" == "{report}"
}

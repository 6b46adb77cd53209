// Well-known formulas of several arguments, searched with the default options.

import lostdigits { Domain, Grade, MultiRegion, Pair, search2 }

// The grades of the rows that have any value from low to high.
fn grades<n>(table: [MultiRegion<n>], low: F64, high: F64) -> List<Grade> {
  table.filter(row => row.domain.low() <= high and low <= row.domain.high()).map(row => row.grade())
}

fn hypotenuse_in_pairs(x: Pair, y: Pair) -> Pair {
  larger = max(x, y)
  if larger == Pair(0.0) { return larger }
  x.div(larger).powi(2).add(y.div(larger).powi(2)).sqrt().mul(larger)
}

test "a hypotenuse underflows when both sides are tiny" {
  report = search2((x, y) => (x * x + y * y).sqrt(), hypotenuse_in_pairs, [Domain(0.0, 1.0); 2])
  expect report.lower_bound is :steps(count) and count > 1_000_000_000_000_000_000
  for table in report.tables {
    expect grades(table, 1e-200, 1e-200) == [:all_lost]
    expect grades(table, 1e-140, 1.0) == [:slight]
  }
}

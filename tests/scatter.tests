// How a table of several arguments tells scattered bad inputs, which make one row, from bad
// stretches with good ones between them.

import lostdigits { Domain, MultiReport, Options, search2 }
import math { pi }
import random
import ./helpers { grade_at, grades, search_bad_where, search_scaled_versine, spans }

// A number from 0 to 1 that looks random, and that any change in the input changes.
fn noise(x: F64, y: F64) -> F64 {
  var hash: u64 = 1
  for word in [x.bits(), y.bits(), 0] {
    hash = (hash ^ word) *% 0x9e37_79b9_7f4a_7c15
    hash ^= hash >> 32
  }

  F64(hash >> 11).ldexp(-53)
}

test "bad inputs that are scattered all along make one row, however rare they are" {
  rate = each(0.001, 0.01, 0.1, 0.5)
  report = search_bad_where((x, y) => noise(x, y) < rate, [Domain(1.0, 2.0), Domain(0.0, 1e5)])
  expect grades(report.tables[0]) == [:all_lost] and grades(report.tables[1]) == [:all_lost]
}

test "scattered bad inputs make one row in domains that are tried in full" {
  domains = [Domain(0.0, F64.from_bits(9_999)), Domain(5e-324, 1e-323)]
  expect grades(search_bad_where((x, y) => noise(x, y) < 0.004, domains).tables[0]) == [:all_lost]
}

test "a thin band of bad inputs makes one row, though the search crowds it with samples" {
  report = search_bad_where((x, y) => (x * y - 2.0).abs() < 1e-3, [Domain(1.0, 2.0); 2], Options {})
  expect grades(report.tables[0]) == [:all_lost] and grades(report.tables[1]) == [:all_lost]
}

test "bad inputs that are scattered all along make one row, at any rate that's well sampled" (
  seed: Int,
) {
  var rng = random.new(seed)
  rate = 0.03 * 30.0.pow(rng.float())
  options = Options { samples: 3_000, neighborhoods: 0, seed }
  report = search_bad_where((x, y) => noise(x, y) < rate, [Domain(1.0, 2.0); 2], options)
  expect grades(report.tables[0]) == [:all_lost] and grades(report.tables[1]) == [:all_lost]
}

test "a few lone faults aren't taken for a scatter" {
  report = search_bad_where((x, _) => x == 2.0 or x == 4.0 or x == 16.0, [
    Domain(1.0, 20.0),
    Domain(1.0, 2.0),
  ])
  bad = report.tables[0].filter(row => row.grade() == :all_lost)
  expect bad.map(row => (row.domain.low(), row.domain.high()))
    == [(2.0, 2.0), (4.0, 4.0), (16.0, 16.0)]

  // Those three were only tried with one y each, but they're bad with any.
  expect grades(report.tables[1]) == [:all_lost]
}

test "many collapses aren't taken for a scatter, if each is solid" {
  report = search_scaled_versine(Options { zeros: 60, neighborhoods: 0 })
  expect 39 <= report.tables[0].size <= 40 and grades(report.tables[1]) == [:all_lost]
  for turn in 0..=15 {
    expect grade_at(report.tables[0], F64(2 * turn + 1) * pi) == :slight
  }
}

const six_nans = [[1.1, 1.5], [1.2, 1.5], [1.3, 1.5], [1.4, 1.5], [1.5, 1.5], [1.6, 1.5]]

fn search_sum_with_nans(known: [[F64; 2]]) -> MultiReport<2> {
  search2(
    (x, y) => if six_nans.has([x, y]) { F64.nan() } else { x + y },
    (x, y) => x.add(y),
    [Domain(1.0, 2.0); 2],
    known: known,
  )
}

test "five bad known inputs each get a row, but six count as scattered" {
  (five, six) = (search_sum_with_nans(six_nans[..5]), search_sum_with_nans(six_nans))
  expect five.tables[0].size == 11
  for at, row in five.tables[0] {
    if at % 2 == 0 {
      expect row.grade() == :slight
    } else {
      x = six_nans[at / 2][0]
      expect (row.domain.low(), row.domain.high(), row.grade()) == (x, x, :non_finite)
    }
  }

  expect spans(six.tables[0]) == [(1.0, 2.0, :non_finite)]

  for report in [five, six] {
    expect grades(report.tables[1]) == [:slight, :non_finite, :slight]
    middle = report.tables[1][1].domain
    expect middle.low() == 1.5 and middle.high() == 1.5
  }
}

test "a good stretch between two scattered ones keeps its row" {
  rate = each(0.01, 0.1)
  report = search_bad_where((x, y) => noise(x, y) < rate and not (1.3 < x < 1.6), [
    Domain(1.0, 2.0),
    Domain(0.0, 1e5),
  ])

  expect grades(report.tables[0]) == [:all_lost, :slight, :all_lost]
    and grades(report.tables[1]) == [:all_lost]
  good = report.tables[0][1].domain
  expect 1.28 < good.low() <= 1.3000000000000003 and 1.5999999999999999 <= good.high() < 1.62
}

// The first half of each period is bad. The share of bad inputs is `peak` in the middle of that
// half, and falls to nothing at its edges, unless `thinning` is 0.
data Stripes { count: Int, peak: F64, thinning: i32 }

fn Stripes.rate_at(self, x: F64) -> F64 {
  phase = x * F64(@count) % 1.0
  if phase < 0.5 { @peak * (1.0 - (phase * 4.0 - 1.0).abs()).powi(@thinning) } else { 0.0 }
}

test "each good stretch between thickly bad ones keeps its row, whatever their edges are like" (
  seed: Int,
) {
  var rng = random.new(seed)
  stripes = Stripes {
    count: rng.between(2, 12),
    peak: 0.5 + rng.float() / 2.0,
    thinning: i32(rng.below(4)),
  }

  options = Options { samples: stripes.count * 700, neighborhoods: 0, seed }
  report =
    search_bad_where((x, y) => noise(x, y) < stripes.rate_at(x), [Domain(1.0, 2.0); 2], options)
  for stripe in 0..stripes.count {
    found = [0.25, 0.75].map(phase => {
      x = 1.0 + (F64(stripe) + phase) / F64(stripes.count)
      grade_at(report.tables[0], x)
    })

    expect found == [:all_lost, :slight]
  }
}

test "each of a hundred good stretches keeps its row, and with more samples too" {
  stripes = Stripes { count: 100, peak: 1.0, thinning: 2 }
  options = Options { samples: each(Size(30_000), 100_000), neighborhoods: 0, regions: 1_000 }
  report =
    search_bad_where((x, y) => noise(x, y) < stripes.rate_at(x), [Domain(1.0, 2.0); 2], options)
  expect grades(report.tables[0]).count(grade => grade == :all_lost) == 100
}

// Tables that would have more rows than `Options.regions` allows.

import lostdigits { Domain, Grade, Options, Pair, Report, search }
import math { pi }

// This collapses at every multiple of 2π, and is accurate halfway between them.
fn search_versine(options: Options) -> Report {
  search(
    x => 1.0 - x.cos(),
    x => x.div(Pair(2.0)).sin().powi(2).mul(Pair(2.0)),
    Domain(0.0, 100.0),
    options,
  )
}

fn grade_at(report: Report, input: F64) -> Grade? {
  report.regions.first_where(region => region.domain.has(input))?.grade()
}

test "a table that's cut down still shows the accurate stretches between its collapses" {
  report = search_versine(Options {})
  for turn in 0..=15 { expect grade_at(report, F64(2 * turn + 1) * pi) == :slight }
  for turn in 1..=15 { expect grade_at(report, F64(2 * turn) * pi) == :all_lost }
  collapses = report.regions.filter(region => region.grade() == :all_lost)
  expect collapses.sum(region => region.domain.high() - region.domain.low()) < 10.0
  expect 39 <= report.regions.size <= 40
}

test "a table that's cut down uses the rows that it's allowed" {
  limit = each(20, 80)
  expect limit - 1 <= search_versine(Options { regions: limit }).regions.size <= limit
}

test "a table that fits keeps all of its borders" {
  regions = search_versine(Options { regions: 200 }).regions
  expect regions.size == 101

  // The sum changes if any border moves by a single float.
  expect regions.sum(region => i128(region.domain.low().bits())) == 455_140_037_592_346_965_546
}

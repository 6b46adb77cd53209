// Tables that would have more rows than `Options.regions` allows.

import lostdigits { Domain, Grade, Options, Pair, Report, search }
import math { pi }
import random
import ./helpers {
  first_floats, grade_at, search_bad_where, search_scaled_versine, versine_in_pairs,
}

// This collapses at every multiple of 2π, and is accurate halfway between them.
fn search_versine(options: Options) -> Report {
  search(x => 1.0 - x.cos(), versine_in_pairs, Domain(0.0, 100.0), options)
}

test "a table that's cut down still shows the accurate stretches between its collapses" {
  report = search_versine(Options {})
  for turn in 0..=15 {
    expect grade_at(report.regions, F64(2 * turn + 1) * pi) == :slight
  }

  for turn in 1..=15 {
    expect grade_at(report.regions, F64(2 * turn) * pi) == :all_lost
  }

  collapses = report.regions.filter(region => region.grade() == :all_lost)
  expect collapses.sum(region => region.domain.high() - region.domain.low()) < 10.0
  expect 39 <= report.regions.size <= 40
}

test "a table that's cut down uses the rows that it's allowed" {
  limit = each(20, 80)
  expect limit - 1 <= search_versine(Options { regions: limit }).regions.size <= limit
}

test "a table that fits keeps all of its borders" {
  regions = search_versine(Options { regions: 200 }).regions
  expect regions.size == 101

  // The sum changes if any border moves by a single float.
  expect regions.sum(region => i128(region.domain.low().bits())) == 455_140_037_592_346_965_546
}

test "rows are only joined, and none gets a better grade, whatever the limit" (seed: Int) {
  var rng = random.new(seed)
  options = Options { samples: 6_000, zeros: 20, neighborhoods: 0, regions: 1_000, seed }
  whole = search_versine(options).regions
  limit = rng.between(11, whole.size - 1)
  cut = search_versine(Options { ..options, regions: limit })
  expect limit - 1 <= cut.regions.size <= limit
  for region in cut.regions {
    expect whole.any(row => row.domain.low() == region.domain.low())
  }

  for row in whole {
    for input in [row.domain.low(), row.worst_found.input, row.domain.high()] {
      expect grade_at(cut.regions, input) is some(grade) and Int(grade) >= Int(row.grade())
    }
  }
}

// Inputs in a row that have one grade.
data Stretch { grade: Grade, size: Size }

// Returns the table of a function whose errors come in these stretches. Every input is tried, so a
// row's width is its size.
fn table_of(stretches: [Stretch], limit: Int) -> List<Stretch> {
  by_input = stretches.flat_map(stretch => List.filled(stretch.size, stretch.grade))
  report = search(
    x => [0.0, 0.0, 1e-320, 1e-310, 1.0, F64.nan()][Int(by_input[Int(x.bits())])],
    x => Pair(if by_input[Int(x.rounded().bits())] == :unjudged { F64.nan() } else { 0.0 }),
    first_floats(by_input.size),
    Options { samples: by_input.size, zeros: 0, neighborhoods: 0, regions: limit },
  )

  report.regions.map(region => Stretch { grade: region.grade(), size: region.tried })
}

// The rule for cutting down, one row at a time.
fn plainly_cut_down(whole: [Stretch], limit: Int) -> List<Stretch> {
  var rows = copy whole
  while rows.size > limit {
    var narrowest: (Int, Grade)? = none
    for at, row in rows {
      around = rows[max(at - 1, 0)..min(at + 2, rows.size)].map(other => other.grade)
      worse = around.filter(grade => Int(grade) > Int(row.grade))
      milder = worse.min_by(grade => Int(grade)) else continue
      if narrowest is some((best, _)) and rows[best].size <= row.size { continue }
      narrowest = (at, milder)
    }

    (yielding, new_grade) = narrowest else panic("no row can give way")
    rows[yielding].grade = new_grade
    rows = rows.chunks_by(row => row.grade).map(run => {
      Stretch { grade: run[0].grade, size: run.sum(row => row.size) }
    })
  }

  rows
}

test "narrow rows give way to the milder of their worse neighbors, until the table fits" (
  seed: Int,
) {
  // With few sizes, many rows are equally wide. The two below 32 are smoothed if they're valleys.
  var rng = random.new(seed)
  stretches = List.filled_by(50, _ => {
    Stretch { grade: Grade.all[rng.below(6)], size: [1, 20, 33, 34, 53, 66, 100][rng.below(7)] }
  })

  whole = table_of(stretches, 50)
  for limit in 11..=whole.size {
    expect table_of(stretches, limit) == plainly_cut_down(whole, limit)
  }
}

// It switches to a stable form just past the collapse at 30π, and misses the case at the switch.
fn switched_versine(x: F64) -> F64 {
  if x < 94.25 {
    1.0 - x.cos()
  } else if x > 94.25 {
    2.0 * (x / 2.0).sin().powi(2)
  } else {
    F64.nan()
  }
}

test "a shorter table doesn't hide a NaN at a border that it drops" {
  found = [11, 40, 200].map(regions => {
    search(switched_versine, versine_in_pairs, Domain(0.0, 100.0), Options { regions })
  })

  expect 10 <= found[0].regions.size <= 11
  for report in found {
    expect report.lower_bound == :non_finite and report.worst_found.input == 94.25
    expect grade_at(report.regions, 94.25) == :non_finite
    expect report.tried == found[0].tried
    expect "{report.worst_inputs}" == "{found[0].worst_inputs}"
  }
}

// Every other stretch between the switches is bad, and each switch is a case that was missed.
fn with_switches(x: F64, switches: [F64]) -> F64 {
  passed = switches.partition_point(switch => switch < x)
  if switches.get(passed) == x { return -x * F64(passed) }
  if passed % 2 == 0 { x } else { x * 1.001 }
}

test "up to 200 rows, the limit changes nothing in a report but its table" (seed: Int) {
  var rng = random.new(seed)
  switches = List.filled_by(rng.between(12, 60), _ => 1.1 + rng.float() * 0.8).sorted()
  known = List.filled_by(rng.below(3), _ => 1.1 + rng.float() * 0.8)
  findings = [rng.between(11, 20), rng.between(21, 199), 200].map(regions => {
    options = Options { samples: 3_000, neighborhoods: 1, worst_count: 60, regions, seed }
    report = search(x => with_switches(x, switches), x => x, Domain(1.1, 1.9), options, known)
    copy "{report}".cut_text("\nfrom ").0
  })

  expect findings[0] == findings[2] and findings[1] == findings[2]
}

test "if even 200 rows are too few, only a higher limit tries more" {
  switches = List.filled_by(300, at => 1.1 + F64(at + 1) * 0.0026)
  tried = [11, 199, 200, 1_000].map(regions => {
    options = Options { neighborhoods: 0, regions }
    search(x => with_switches(x, switches), x => x, Domain(1.1, 1.9), options).tried
  })

  expect tried[0] == tried[2] and tried[1] == tried[2] and tried[2] < tried[3]
}

test "bad regions are kept apart for as long as the limit has room for them" {
  // Each of the ten odd numbers begins a stretch of NaNs.
  counts = [20, 19].map(regions => {
    options = Options { samples: 3_000, regions }
    search(
      x => if x % 2.0 < 1.0 { x } else { F64.nan() },
      x => x,
      Domain(0.5, 19.5),
      options,
    ).regions.size
  })

  expect counts[0] == 20 and counts[1] <= 19
}

// The rest have several arguments.

test "the limit is for each table, and cutting down only joins rows, into ones that are no better" {
  // The bad stripes in each argument are only bad if the other is in one too.
  limit = each(11, 12, 17)
  found = [1_000, limit].map(regions => {
    search_bad_where((x, y) => x % 2.0 < 1.0 and y % 2.0 < 1.0, [Domain(1.5, 21.5); 2], Options {
      neighborhoods: 0,
      regions,
    })
  })

  for axis in 0..2 {
    (whole, cut) = (found[0].tables[axis], found[1].tables[axis])
    expect whole.size == 21 and limit - 1 <= cut.size <= limit
    for row in cut {
      expect whole.any(part => part.domain.low() == row.domain.low())
    }

    for part in whole {
      row = cut.first_where(row => row.domain.has(part.domain.low()))
      expect row is some(joined) and Int(joined.grade()) >= Int(part.grade())
    }
  }
}

test "the limit changes nothing in a report but its tables, even above 200 rows" {
  found = [11, 200, 1_000].map(regions => search_scaled_versine(Options { regions }))
  findings = found.map(report => copy "{report}".cut_text("By argument 1:").0)
  expect findings[0] == findings[1] and findings[0] == findings[2]
  expect 10 <= found[0].tables[0].size <= 11
}

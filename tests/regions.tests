import lostdigits { Domain, Options, Pair, search }
import math { pi }
import ./helpers { first_floats, grades, spans }

test "an accurate function has one region" {
  report = search(x => x.exp(), x => x.exp(), Domain(-5.0, 5.0))
  expect spans(report.regions) == [(-5.0, 5.0, :slight)]
}

test "a sharp border is found to the exact float" {
  report = search(x => x * x / x, x => x.sqrt().mul(x.sqrt()), Domain(1.0, 1e300))
  expect spans(report.regions)
    == [(1.0, 1.3407807929942596e154, :slight), (1.3407807929942597e154, 1e300, :non_finite)]
}

test "one bad input gets a region of its own" {
  report = search(x => if x == 2.0 { 2.001 } else { x }, x => x, Domain(1.0, 3.0))
  expect spans(report.regions) == [
    (1.0, 1.9999999999999998, :slight),
    (2.0, 2.0, :half_lost),
    (2.0000000000000004, 3.0, :slight),
  ]
}

test "a stretch with no reference isn't shown as accurate" {
  report = search(x => (x - 3.0).sqrt(), x => x.sub(Pair(3.0)).sqrt(), Domain(1.0, 5.0))
  expect spans(report.regions) == [(1.0, 2.9999999999999996, :unjudged), (3.0, 5.0, :slight)]
  expect report.regions[0].unjudged == report.regions[0].tried
}

test "a collapse is mapped at finer and finer scales" {
  report = search(x => 1.0 - x.cos(), x => Pair(1.0).sub(x.cos()), Domain(5.0, 7.0))
  expect grades(report.regions)
    == [:slight, :some_lost, :half_lost, :all_lost, :half_lost, :some_lost, :slight]

  core = report.regions[3].domain
  expect core.has(2.0 * pi) and 2e-8 < core.high() - core.low() < 1e-7
}

test "the table accounts for the whole domain and every sample" (a: F64, b: F64, seed: Int) {
  domain = Domain(min(a, b), max(a, b)) catch _ { return }
  options = Options { samples: 300, zeros: 10, neighborhoods: 4, regions: 11, seed }
  report = search(x => 1.0 - x.cos(), x => Pair(1.0).sub(x.cos()), domain, options)
  regions = report.regions
  expect 1 <= regions.size <= 11 and regions.sum(region => Int(region.tried)) == report.tried
  expect regions[0].domain.low() == domain.low() and regions.last()?.domain.high() == domain.high()
  for at in 1..regions.size {
    expect regions[at].domain.low().ordered_bits()
      == regions[at - 1].domain.high().ordered_bits() + 1
  }

  expect regions.all(region => region.domain.has(region.worst_found.input))
  expect regions.map(region => region.worst_found.rank()).max() == report.lower_bound.rank()
}

test "in a domain that's tried in full, each row has its true worst" (errors: [u8], gap: u8) {
  // The input is a count of steps from zero, and the reference is 0, so the result is its own
  // error.
  spaced = errors.flat_map(error => List.filled(gap / 4, u64(0)) + [u64(error).pow(7)]) + [0]
  domain = first_floats(spaced.size)
  report = search(x => F64.from_bits(spaced[Int(x.bits())]), _ => Pair(0.0), domain, Options {
    samples: spaced.size,
  })

  for region in report.regions {
    inside = spaced[Int(region.domain.low().bits())..=Int(region.domain.high().bits())]
    expect region.tried == inside.size
    expect inside.max() is some(worst) and region.worst_found.error() == :steps(worst)
  }
}

test "noisy errors don't break the table into slivers" {
  report = search(
    x => ((x - 3.9) * x + 5.07) * x - 2.197,
    x => x.sub(Pair(3.9)).mul(x).add(Pair(5.07)).mul(x).sub(Pair(2.197)),
    Domain(-10.0, 10.0),
  )

  // The peak takes seven rows. Errors of 12 steps near 2 add one more, and the gap before it.
  expect report.regions.size == 9
  accurate = report.regions.filter(region => region.grade() == :slight)
  expect accurate.all(region => region.domain.high() - region.domain.low() > 0.05)
}

// The errors begin at 1.7 with a single NaN, which only the search for that border comes upon.
fn spoiled_at_border(x: F64) -> F64 {
  if x < 1.7 { x } else if x == 1.7 { F64.nan() } else { x * 1.001 }
}

test "an error that's only seen while finding a border is reported" {
  report = search(spoiled_at_border, x => x, Domain(1.0, 2.0), Options { neighborhoods: 0 })
  expect report.lower_bound == :non_finite and report.worst_inputs[0].input == 1.7
  expect spans(report.regions) == [(1.0, 1.6999999999999997, :slight), (1.7, 2.0, :non_finite)]
}

test "middling errors at a border go to the worse row, and not to the accurate one" {
  report = search(
    x => if x < 1.7 { x } else if x < 1.7 + 1e-12 { x * 1.001 } else { F64.nan() },
    x => x,
    Domain(1.0, 2.0),
  )

  expect spans(report.regions) == [(1.0, 1.6999999999999997, :slight), (1.7, 2.0, :non_finite)]
}

test "bad regions are kept apart for as long as the limit has room for them" {
  // Each of the ten odd numbers begins a stretch of NaNs.
  counts = [20, 19].map(regions => {
    options = Options { samples: 3_000, regions }
    search(
      x => if x % 2.0 < 1.0 { x } else { F64.nan() },
      x => x,
      Domain(0.5, 19.5),
      options,
    ).regions.size
  })

  expect counts[0] == 20 and counts[1] <= 19
}

test "a lone unjudged input joins the accurate row around it, and is counted there" {
  report = search(x => x, x => if x == Pair(2.0) { Pair(F64.nan()) } else { x }, Domain(1.0, 3.0))
  expect spans(report.regions) == [(1.0, 3.0, :slight)]
  expect report.regions[0].unjudged == 1 and report.unjudged == 1
}

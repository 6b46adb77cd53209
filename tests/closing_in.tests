import lostdigits { Domain, Options, Pair, search }
import ./helpers { precise_slope }

// The slope of ln from 7.3 to x. It loses every digit near 7.3, which is neither a zero nor a power
// of two, and where the true slope is perfectly smooth.
fn slope(x: F64) -> F64 {
  if x == 7.3 { 1.0 / x } else { (x.ln() - 7.3.ln()) / (x - 7.3) }
}

test "a collapse that's far too narrow to hit by chance is tracked down" {
  options = Options { samples: 3_000, neighborhoods: 10, seed: each(0..5) }
  report = search(slope, precise_slope, Domain(1e-9, 1e9), options)
  expect (report.worst_found.input - 7.3).abs() < 1e-14
  expect report.lower_bound is :steps(count) and count > 1 << 52

  unrefined =
    search(slope, precise_slope, Domain(1e-9, 1e9), Options { ..options, neighborhoods: 0 })
  expect unrefined.lower_bound is :steps(few) and few < 1_000_000
}

test "a wide region of large errors doesn't hide a narrow and worse one" {
  report = search(
    x => if x < 0.01 { slope(x) * 1.001 } else { slope(x) },
    precise_slope,
    Domain(1e-9, 1e9),
    Options { samples: 3_000, neighborhoods: 20 },
  )

  expect (report.worst_found.input - 7.3).abs() < 1e-14
}

// The error grows toward 0.3 by one step for each halving of the distance.
fn creeping(x: F64) -> F64 {
  doublings = max((x - 0.3).abs(), 1e-20).frexp().1
  1.0 - F64(doublings) * F64.epsilon()
}

test "a slow rise is followed to the very float where it peaks" {
  options = Options { samples: 300, neighborhoods: 4, seed: each(0..5) }
  expect search(creeping, _ => Pair(1.0), Domain(0.1, 0.4), options).worst_found.input == 0.3
}

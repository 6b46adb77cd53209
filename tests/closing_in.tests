// Closing in on the neighborhoods whose errors are worst.

import lostdigits { Domain, Options, Pair, search, search2, search3, search4 }
import ./helpers { precise_slope }

// The slope of ln from 7.3 to x. It loses every digit near 7.3, which is neither a zero nor a power
// of two, and where the true slope is perfectly smooth.
fn slope(x: F64) -> F64 {
  if x == 7.3 { 1.0 / x } else { (x.ln() - 7.3.ln()) / (x - 7.3) }
}

test "a collapse that's far too narrow to hit by chance is tracked down" {
  options = Options { samples: 3_000, neighborhoods: 10, seed: each(0..5) }
  report = search(slope, precise_slope, Domain(1e-9, 1e9), options)
  expect (report.worst_found.input - 7.3).abs() < 1e-14
  expect report.lower_bound is :steps(count) and count > 1 << 52

  unrefined =
    search(slope, precise_slope, Domain(1e-9, 1e9), Options { ..options, neighborhoods: 0 })
  expect unrefined.lower_bound is :steps(few) and few < 1_000_000
}

test "a wide region of large errors doesn't hide a narrow and worse one" {
  report = search(
    x => if x < 0.01 { slope(x) * 1.001 } else { slope(x) },
    precise_slope,
    Domain(1e-9, 1e9),
    Options { samples: 3_000, neighborhoods: 20 },
  )

  expect (report.worst_found.input - 7.3).abs() < 1e-14
}

// The error grows toward 0.3 by one step for each halving of the distance.
fn creeping(x: F64) -> F64 {
  doublings = max((x - 0.3).abs(), 1e-20).frexp().1
  1.0 - F64(doublings) * F64.epsilon()
}

test "a slow rise is followed to the very float where it peaks" {
  options = Options { samples: 300, neighborhoods: 4, seed: each(0..5) }
  expect search(creeping, _ => Pair(1.0), Domain(0.1, 0.4), options).worst_found.input == 0.3
}

// The rest have several arguments.

const summit = [0.3, 713.7, 5.1, 0.011]

// It should be 1. Its error rises toward one input, as a cancellation's does, and no argument there
// is a zero, an end or a power of two.
fn peak(input: [F64]) -> F64 {
  var square = 0.0
  for axis, x in input { square += (x / summit[axis] - 1.0).powi(2) }
  1.0 + 1e-15 / (square.sqrt() + 1e-16)
}

fn is_at_summit(input: [F64]) -> Bool {
  every axis, x in input { (x / summit[axis] - 1.0).abs() < 1e-15 }
}

test "a peak that's far too narrow to hit by chance is tracked down in all four arguments" {
  seed = each(0..3)
  for neighborhoods in [Size(6), 0] {
    report = search4(
      (a, b, c, d) => peak([a, b, c, d]),
      (_, _, _, _) => Pair(1.0),
      [Domain(1e-3, 1e3); 4],
      Options { samples: 3_000, neighborhoods, seed },
    )

    expect is_at_summit(report.worst_found.input) == (neighborhoods > 0)
  }
}

test "it's found where the domains differ greatly in width, and one is fixed" {
  report = search3(
    (x, y, z) => peak([x, y, z]),
    (_, _, _) => Pair(1.0),
    [Domain(0.2999, 0.3002), Domain(0.0, 1e9), Domain(5.1, 5.1)],
    Options { samples: 3_000, neighborhoods: 6, seed: each(0..3) },
  )

  expect is_at_summit(report.worst_found.input)
}

test "in two arguments, a wide region of large errors doesn't hide a narrow and worse one" {
  report = search2(
    (x, y) => if y < 0.01 { 1.001 } else { peak([x, y]) },
    (_, _) => Pair(1.0),
    [Domain(1e-9, 1e9); 2],
    Options { samples: 10_000, neighborhoods: 60, seed: each(0..3) },
  )

  expect is_at_summit(report.worst_found.input)
}

test "a collapse along a curve is found, though the reference is smooth there" {
  // This is ln(t) / (t - 1), where t is x / y².
  report = search2(
    (x, y) => if x == y * y { 1.0 } else { (x.ln() - 2.0 * y.ln()) / (x / (y * y) - 1.0) },
    (x, y) => {
      t = x.div(y.mul(y))
      if t == Pair(1.0) { t } else { t.ln().div(t.sub(Pair(1.0))) }
    },
    [Domain(10.0, 20.0), Domain(3.0, 5.0)],
    Options { samples: 3_000, neighborhoods: 6 },
  )

  expect report.lower_bound.rank() > 1 << 50
}

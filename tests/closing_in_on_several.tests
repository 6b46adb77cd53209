import lostdigits { Domain, Options, Pair, search2, search3, search4 }

const summit = [0.3, 713.7, 5.1, 0.011]

// It should be 1. Its error rises toward one input, as a cancellation's does, and no argument there
// is a zero, an end or a power of two.
fn peak(input: [F64]) -> F64 {
  var square = 0.0
  for axis, x in input { square += (x / summit[axis] - 1.0).powi(2) }
  1.0 + 1e-15 / (square.sqrt() + 1e-16)
}

fn is_at_summit(input: [F64]) -> Bool {
  every axis, x in input { (x / summit[axis] - 1.0).abs() < 1e-15 }
}

test "a peak that's far too narrow to hit by chance is tracked down in all four arguments" {
  seed = each(0..3)
  for neighborhoods in [Size(6), 0] {
    report = search4(
      (a, b, c, d) => peak([a, b, c, d]),
      (_, _, _, _) => Pair(1.0),
      [Domain(1e-3, 1e3); 4],
      Options { samples: 3_000, neighborhoods, seed },
    )

    expect is_at_summit(report.worst_found.input) == (neighborhoods > 0)
  }
}

test "it's found where the domains differ greatly in width, and one is fixed" {
  report = search3(
    (x, y, z) => peak([x, y, z]),
    (_, _, _) => Pair(1.0),
    [Domain(0.2999, 0.3002), Domain(0.0, 1e9), Domain(5.1, 5.1)],
    Options { samples: 3_000, neighborhoods: 6, seed: each(0..3) },
  )

  expect is_at_summit(report.worst_found.input)
}

test "a wide region of large errors doesn't hide a narrow and worse one" {
  report = search2(
    (x, y) => if y < 0.01 { 1.001 } else { peak([x, y]) },
    (_, _) => Pair(1.0),
    [Domain(1e-9, 1e9); 2],
    Options { samples: 10_000, neighborhoods: 60, seed: each(0..3) },
  )

  expect is_at_summit(report.worst_found.input)
}

test "a collapse along a curve is found, though the reference is smooth there" {
  // This is ln(t) / (t - 1), where t is x / y².
  report = search2(
    (x, y) => if x == y * y { 1.0 } else { (x.ln() - 2.0 * y.ln()) / (x / (y * y) - 1.0) },
    (x, y) => {
      t = x.div(y.mul(y))
      if t == Pair(1.0) { t } else { t.ln().div(t.sub(Pair(1.0))) }
    },
    [Domain(10.0, 20.0), Domain(3.0, 5.0)],
    Options { samples: 3_000, neighborhoods: 6 },
  )

  expect report.lower_bound.rank() > 1 << 50
}

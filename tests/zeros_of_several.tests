// Each fault here is a few floats wide and gives no hint of itself, so only finding a zero finds
// it.

import lostdigits { Domain, Options, Pair, search2, search3 }

const options = Options { samples: 3_000, neighborhoods: 0 }

fn spoiled_at(spot: F64, x: F64, right: Pair) -> F64 {
  if x.nextafter(spot) == spot { F64.nan() } else { right.rounded() }
}

test "a zero is followed along each argument, whether it's crossed or only touched" {
  (axis, power) = (each(0..3), i32(each(1, 2)))
  for zeros in [Size(200), 0] {
    report = search3(
      (x, y, z) => spoiled_at(
        0.7,
        [x, y, z][axis],
        Pair([x, y, z][axis]).sub(Pair(0.7)).powi(power),
      ),
      (x, y, z) => [x, y, z][axis].sub(Pair(0.7)).powi(power),
      [Domain(0.1, 10.0); 3],
      Options { ..options, zeros },
    )

    expect (report.lower_bound == :non_finite) == (zeros > 0)
  }
}

test "a zero that moves with another argument is followed, among all floats" {
  report = search2(
    (x, y) => spoiled_at(y * 0.375, x, Pair(x).sub(Pair(y).mul(Pair(0.375)))),
    (x, y) => x.sub(y.mul(Pair(0.375))),
    [Domain.all(), Domain(1.1, 1.9)],
    options,
  )

  expect report.lower_bound == :non_finite
}

fn wave(x: Pair, y: Pair) -> Pair { Pair(x.high.sin()).mul(y.sub(Pair(713.3))) }

test "one argument's many zeros don't crowd out another's, and the limit is for them all" {
  found = [Size(0), 4].map(zeros => {
    search2(
      (x, y) => spoiled_at(713.3, y, wave(Pair(x), Pair(y))),
      wave,
      [Domain(1.0, 1_000.0); 2],
      Options { ..options, zeros },
    )
  })

  expect found[1].lower_bound == :non_finite
  expect found[1].zeros_skipped == found[0].zeros_skipped - 4
  expect "{found[1]}".contains("The limit on zeros left {found[1].zeros_skipped} possible zeros")
}

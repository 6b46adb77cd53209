// Each fault here is a few floats wide and gives no hint of itself, so only finding a zero finds
// it.

import lostdigits { Domain, Options, Pair, search2, search3 }
import random

const options = Options { samples: 3_000, neighborhoods: 0 }

fn spoiled_at(spot: F64, x: F64, right: Pair) -> F64 {
  if x.nextafter(spot) == spot { F64.nan() } else { right.rounded() }
}

test "a zero is followed along each argument, whether it's crossed or only touched" {
  (axis, power) = (each(0..3), i32(each(1, 2)))
  for zeros in [Size(200), 0] {
    report = search3(
      (x, y, z) => spoiled_at(
        0.7,
        [x, y, z][axis],
        Pair([x, y, z][axis]).sub(Pair(0.7)).powi(power),
      ),
      (x, y, z) => [x, y, z][axis].sub(Pair(0.7)).powi(power),
      [Domain(0.1, 10.0); 3],
      Options { ..options, zeros },
    )

    expect (report.lower_bound == :non_finite) == (zeros > 0)
  }
}

test "a zero that moves with another argument is followed, among all floats" {
  report = search2(
    (x, y) => spoiled_at(y * 0.375, x, Pair(x).sub(Pair(y).mul(Pair(0.375)))),
    (x, y) => x.sub(y.mul(Pair(0.375))),
    [Domain.all(), Domain(1.1, 1.9)],
    options,
  )

  expect report.lower_bound == :non_finite
}

fn wave(x: Pair, y: Pair) -> Pair { Pair(x.high.sin()).mul(y.sub(Pair(713.3))) }

test "one argument's many zeros don't crowd out another's, and the limit is for them all" {
  found = [Size(0), 4].map(zeros => {
    search2(
      (x, y) => spoiled_at(713.3, y, wave(Pair(x), Pair(y))),
      wave,
      [Domain(1.0, 1_000.0); 2],
      Options { ..options, zeros },
    )
  })

  expect found[1].lower_bound == :non_finite
  expect found[1].zeros_skipped == found[0].zeros_skipped - 4
  expect "{found[1]}".contains("The limit on zeros left {found[1].zeros_skipped} possible zeros")
}

// It's zero at each root, whatever the scale is.
fn polynomial(x: Pair, scale: Pair, roots: [F64], power: i32) -> Pair {
  var product = scale
  for root in roots { product = product.mul(x.sub(Pair(root)).powi(power)) }
  product
}

test "no zero is followed twice while another is left, so a limit of one for each is enough" (
  seed: Int,
) {
  var rng = random.new(seed)
  roots = List.filled_by(rng.between(2, 8), at => 1.2 + F64(at) * 1.2 + rng.float() * 0.5)
  (axis, power, zeros) = (rng.below(2), i32(rng.between(1, 2)), Size(rng.between(0, 10)))
  report = search2(
    (x, y) => {
      (along, scale) = if axis == 0 { (x, y) } else { (y, x) }
      is_spoiled = roots.any(root => along.nextafter(root) == root)
      if is_spoiled {
        F64.nan()
      } else {
        polynomial(Pair(along), Pair(scale), roots, power).rounded()
      }
    },
    (x, y) => if axis == 0 {
      polynomial(x, y, roots, power)
    } else {
      polynomial(y, x, roots, power)
    },
    [Domain(0.5, 11.0); 2],
    Options {
      samples: [1_000, 3_000][rng.below(2)],
      zeros,
      neighborhoods: 0,
      worst_count: 1_000,
      seed,
    },
  )

  spoiled = report.worst_inputs.filter(sample => sample.error() == :non_finite)
  found = roots.count(root => spoiled.any(sample => sample.input[axis] == root))
  expect found == min(zeros, roots.size) and report.zeros_skipped == roots.size - found
}

test "with limit to spare, a zero is followed again on other lines" {
  report = search2(
    (x, y) => if 1.5 < y < 1.9 { spoiled_at(0.7, x, Pair(x - 0.7)) } else { x - 0.7 },
    (x, _) => x.sub(Pair(0.7)),
    [Domain(0.1, 10.0), Domain(1.0, 2.0)],
    Options { ..options, samples: 10_000, seed: each(0..10) },
  )

  expect report.lower_bound == :non_finite and report.zeros_skipped == 0
}

test "a report still owns up to zeros that are far too many to follow" {
  report =
    search2((x, y) => x.sin() * y, (x, y) => Pair(x.high.sin()).mul(y), [Domain(1.0, 1e6); 2])
  expect report.zeros_skipped > 0
}

test "zeros are only looked for along an argument that has 32 floats or more" {
  (above, skipped) = each((15, 0), (16, 1))
  near_zero = Domain(F64.from_bits(0.7.bits() - 15), F64.from_bits(0.7.bits() + u64(above)))
  report = search2(
    (x, y) => (x - 0.7) * y,
    (x, y) => x.sub(Pair(0.7)).mul(y),
    [near_zero, Domain(1.0, 2.0)],
    Options { zeros: 0 },
  )

  expect report.zeros_skipped == skipped
}

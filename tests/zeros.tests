// Following the reference's zeros. Each fault here is a few floats wide and gives no hint of
// itself, so only finding a zero finds it.

import lostdigits { Domain, Options, Pair, search, search2, search3 }
import math { pi }
import random

// Gives NaN at the spot and the float on each side of it, and the right answer elsewhere.
fn spoiled_at(spot: F64, x: F64, right: Pair) -> F64 {
  if x.nextafter(spot) == spot { F64.nan() } else { right.rounded() }
}

fn finds(
  spot: F64,
  domain: Domain,
  reference: pure fn(Pair) -> Pair uses nothing,
  zeros: Size = 200,
  samples: Size = 3_000,
) -> Bool {
  options = Options { samples, zeros }
  report = search(x => spoiled_at(spot, x, reference(Pair(x))), reference, domain, options)
  report.lower_bound == :non_finite
}

test "the inputs beside a zero crossing are tried, at any magnitude" {
  spot = each(-1.3e-200, 0.7, 5.1e250)
  expect finds(spot, Domain.all(), x => x.sub(Pair(spot)))
  expect not finds(spot, Domain.all(), x => x.sub(Pair(spot)), zeros: 0)
}

test "the inputs beside a zero that's only touched are tried" {
  expect finds(2.0 * pi, Domain(1.0, 10.0), x => Pair(1.0).sub(x.cos()))
  expect finds(-1.3, Domain.all(), x => x.add(Pair(1.3)).abs().neg())
}

test "the inputs beside a pole where the sign changes are tried" {
  expect finds(pi / 2.0, Domain(1.0, 2.0), x => x.tan())
}

test "when there are too many zeros, the ones of an everyday size are kept" {
  expect finds(-2.0 * pi, Domain.all(), x => x.sin(), zeros: 20)
}

test "a report says how many zeros it skipped" {
  domain = Domain(1.0, 32.0)  // The sine has ten zeros here.
  expect search(x => x.sin(), x => x.sin(), domain, Options { zeros: 10 }).zeros_skipped == 0
  report = search(x => x.sin(), x => x.sin(), domain, Options { zeros: 4 })
  expect report.zeros_skipped == 6
  expect "{report}".contains("The limit on zeros left 6 possible zeros unexplored.\n")
  one_short = search(x => x.sin(), x => x.sin(), domain, Options { zeros: 9 })
  expect "{one_short}".contains("The limit on zeros left 1 possible zero unexplored.\n")
}

test "a fault that's some way from a zero is found too" {
  report = search(
    x => if 1e-12 < x - 0.7 < 5e-12 { F64.nan() } else { x - 0.7 },
    x => x.sub(Pair(0.7)),
    Domain(0.6, 0.8),
    Options { samples: 300 },
  )

  expect report.lower_bound == :non_finite
}

test "a guard that lets one float too many through to a square root is caught" {
  report = search(
    x => if x * 10.0 < 9.0 { 0.0 } else { (x - 0.9).sqrt() },
    x => max(x.sub(Pair(0.9)), Pair(0.0)).sqrt(),
    Domain(0.0, 10.0),
  )

  expect report.lower_bound == :non_finite and report.worst_found.input == 0.8999999999999999
}

test "a zero is followed where the reference is NaN for a short way on one side" {
  expect finds(0.7, Domain(0.0, 10.0), x => x.sub(Pair(0.7)).mul(x.sub(Pair(0.65))).sqrt())
}

// What a reference does on one side of its zero.
type Side = positive | negative | zero | nan

// It keeps to each side's way for a factor of four, which is wide enough to hold a sample.
fn shaped(x: Pair, spot: F64, below: Side, above: Side) -> Pair {
  distance = x.sub(Pair(spot)).abs()
  if x.high == spot or not (0.25 < x.high / spot < 4.0) { return distance }
  match if x.high < spot { below } else { above } {
    :positive => distance
    :negative => distance.neg()
    :zero => Pair(0.0)
    :nan => Pair(F64.nan())
  }
}

test "a zero is followed at any magnitude, whatever the reference does on each side of it" {
  (below, above) = (each(Side.all), each(Side.all))

  // Between two stretches of zeros, or two of NaNs, no sample could tell that spot from another.
  if below == above and below is :zero | :nan { return }
  var rng = random.new(Int(below) * 4 + Int(above))
  for sign in [1.0, -1.0] {
    spot = sign * (1.0 + rng.float()).ldexp(rng.between(-1_000, 1_000))
    expect finds(spot, Domain.all(), x => shaped(x, spot, below, above))
  }
}

test "a zero that a sample lands on is counted once" {
  spot = each(0.0, 2.0)
  report = search(x => x - spot, x => x.sub(Pair(spot)), Domain(-3.0, 3.0), Options { zeros: 0 })
  expect report.zeros_skipped == 1
}

test "a function's only zero is followed, though it has more ripples than the limit" {
  expect finds(
    2_071.3,
    Domain(0.0, 3e3),
    x => x.sub(Pair(2_071.3)).mul(Pair(2.0).add(x.sin())),
    zeros: 20,
  )
}

test "a report doesn't say that a function has zeros when it only has ripples" {
  options = Options { samples: 300, zeros: 0 }
  report = search(x => 2.0 + x.sin(), x => Pair(2.0).add(x.sin()), Domain(1.0, 32.0), options)
  expect "{report}".contains("The limit on zeros left 5 possible zeros unexplored.\n")
}

// It crosses or touches zero at each spot, and ripples without reaching zero all the way along.
fn rippled(x: Pair, spots: [F64], power: i32, ripple: F64) -> Pair {
  var product = Pair(1.0 + ripple * x.high.sin())
  for spot in spots { product = product.mul(x.sub(Pair(spot)).powi(power)) }
  product
}

test "real zeros that fit in half of the limit are followed, wherever they are among ripples" {
  (power, ripple) = (i32(each(1, 2)), each(0.1, 0.5, 0.9))
  var rng = random.new(each(0..3))
  spots = List.filled_by(3, third => (F64(third) + 0.1 + 0.8 * rng.float()) * 200.0)

  // A sparse sample of a zero that's only touched can look no deeper than the deepest ripples.
  samples: Size = if power == 2 and ripple == 0.9 { 30_000 } else { 3_000 }
  for spot in spots {
    expect finds(
      spot,
      Domain(0.0, 600.0),
      x => rippled(x, spots, power, ripple),
      zeros: 6,
      samples: samples,
    )
  }
}

// The rest have several arguments.

const light_effort = Options { samples: 3_000, neighborhoods: 0 }

test "a zero is followed along each argument, whether it's crossed or only touched" {
  (axis, power) = (each(0..3), i32(each(1, 2)))
  for zeros in [Size(200), 0] {
    report = search3(
      (x, y, z) => spoiled_at(
        0.7,
        [x, y, z][axis],
        Pair([x, y, z][axis]).sub(Pair(0.7)).powi(power),
      ),
      (x, y, z) => [x, y, z][axis].sub(Pair(0.7)).powi(power),
      [Domain(0.1, 10.0); 3],
      Options { ..light_effort, zeros },
    )

    expect (report.lower_bound == :non_finite) == (zeros > 0)
  }
}

test "a zero that moves with another argument is followed, among all floats" {
  report = search2(
    (x, y) => spoiled_at(y * 0.375, x, Pair(x).sub(Pair(y).mul(Pair(0.375)))),
    (x, y) => x.sub(y.mul(Pair(0.375))),
    [Domain.all(), Domain(1.1, 1.9)],
    light_effort,
  )

  expect report.lower_bound == :non_finite
}

fn wave(x: Pair, y: Pair) -> Pair { Pair(x.high.sin()).mul(y.sub(Pair(713.3))) }

test "one argument's many zeros don't crowd out another's, and the limit is for them all" {
  found = [Size(0), 4].map(zeros => {
    search2(
      (x, y) => spoiled_at(713.3, y, wave(Pair(x), Pair(y))),
      wave,
      [Domain(1.0, 1_000.0); 2],
      Options { ..light_effort, zeros },
    )
  })

  expect found[1].lower_bound == :non_finite
  expect found[1].zeros_skipped == found[0].zeros_skipped - 4
  expect "{found[1]}".contains("The limit on zeros left {found[1].zeros_skipped} possible zeros")
}

// It's zero at each root, whatever the scale is.
fn polynomial(x: Pair, scale: Pair, roots: [F64], power: i32) -> Pair {
  var product = scale
  for root in roots { product = product.mul(x.sub(Pair(root)).powi(power)) }
  product
}

test "no zero is followed twice while another is left, so a limit of one for each is enough" (
  seed: Int,
) {
  var rng = random.new(seed)
  roots = List.filled_by(rng.between(2, 8), at => 1.2 + F64(at) * 1.2 + rng.float() * 0.5)
  (axis, power, zeros) = (rng.below(2), i32(rng.between(1, 2)), Size(rng.between(0, 10)))
  report = search2(
    (x, y) => {
      (along, scale) = if axis == 0 { (x, y) } else { (y, x) }
      is_spoiled = roots.any(root => along.nextafter(root) == root)
      if is_spoiled {
        F64.nan()
      } else {
        polynomial(Pair(along), Pair(scale), roots, power).rounded()
      }
    },
    (x, y) => if axis == 0 {
      polynomial(x, y, roots, power)
    } else {
      polynomial(y, x, roots, power)
    },
    [Domain(0.5, 11.0); 2],
    Options {
      samples: [1_000, 3_000][rng.below(2)],
      zeros,
      neighborhoods: 0,
      worst_count: 1_000,
      seed,
    },
  )

  spoiled = report.worst_inputs.filter(sample => sample.error() == :non_finite)
  found = roots.count(root => spoiled.any(sample => sample.input[axis] == root))
  expect found == min(zeros, roots.size) and report.zeros_skipped == roots.size - found
}

test "with limit to spare, a zero is followed again on other lines" {
  report = search2(
    (x, y) => if 1.5 < y < 1.9 { spoiled_at(0.7, x, Pair(x - 0.7)) } else { x - 0.7 },
    (x, _) => x.sub(Pair(0.7)),
    [Domain(0.1, 10.0), Domain(1.0, 2.0)],
    Options { ..light_effort, samples: 10_000, seed: each(0..10) },
  )

  expect report.lower_bound == :non_finite and report.zeros_skipped == 0
}

test "a report still owns up to zeros that are far too many to follow" {
  report =
    search2((x, y) => x.sin() * y, (x, y) => Pair(x.high.sin()).mul(y), [Domain(1.0, 1e6); 2])
  expect report.zeros_skipped > 0
}

test "zeros are only looked for along an argument that has 32 floats or more" {
  (above, skipped) = each((15, 0), (16, 1))
  near_zero = Domain(F64.from_bits(0.7.bits() - 15), F64.from_bits(0.7.bits() + u64(above)))
  report = search2(
    (x, y) => (x - 0.7) * y,
    (x, y) => x.sub(Pair(0.7)).mul(y),
    [near_zero, Domain(1.0, 2.0)],
    Options { zeros: 0 },
  )

  expect report.zeros_skipped == skipped
}

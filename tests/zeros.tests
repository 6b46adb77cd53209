import lostdigits { Domain, Options, Pair, Report, search }
import math { pi }
import random

// Each fault here is three floats wide and gives no hint of itself, so only finding the zero finds
// it.
fn spoiled_at(spot: F64, x: F64, right: Pair) -> F64 {
  if x.nextafter(spot) == spot { F64.nan() } else { right.rounded() }
}

fn finds(
  spot: F64,
  domain: Domain,
  reference: pure fn(Pair) -> Pair uses nothing,
  zeros: Size = 200,
  samples: Size = 3_000,
) -> Bool {
  options = Options { samples, zeros }
  report = search(x => spoiled_at(spot, x, reference(Pair(x))), reference, domain, options)
  report.lower_bound == :non_finite
}

test "the inputs beside a zero crossing are tried, at any magnitude" {
  spot = each(-1.3e-200, 0.7, 5.1e250)
  expect finds(spot, Domain.all(), x => x.sub(Pair(spot)))
  expect not finds(spot, Domain.all(), x => x.sub(Pair(spot)), zeros: 0)
}

test "so are those beside a zero that's only touched" {
  expect finds(2.0 * pi, Domain(1.0, 10.0), x => Pair(1.0).sub(x.cos()))
  expect finds(-1.3, Domain.all(), x => x.add(Pair(1.3)).abs().neg())
}

test "and those beside a pole where the sign changes" {
  expect finds(pi / 2.0, Domain(1.0, 2.0), x => x.tan())
}

test "when there are too many zeros, the ones of an everyday size are kept" {
  expect finds(-2.0 * pi, Domain.all(), x => x.sin(), zeros: 20)
}

test "a report says how many zeros it skipped" {
  domain = Domain(1.0, 32.0)  // The sine has ten zeros here.
  expect search(x => x.sin(), x => x.sin(), domain, Options { zeros: 10 }).zeros_skipped == 0
  report = search(x => x.sin(), x => x.sin(), domain, Options { zeros: 4 })
  expect report.zeros_skipped == 6
  expect "{report}".contains("The limit on zeros left 6 possible zeros unexplored.\n")
  one_short = search(x => x.sin(), x => x.sin(), domain, Options { zeros: 9 })
  expect "{one_short}".contains("The limit on zeros left 1 possible zero unexplored.\n")
}

test "a fault that's some way from a zero is found too" {
  report = search(
    x => if 1e-12 < x - 0.7 < 5e-12 { F64.nan() } else { x - 0.7 },
    x => x.sub(Pair(0.7)),
    Domain(0.6, 0.8),
    Options { samples: 300 },
  )

  expect report.lower_bound == :non_finite
}

test "a guard that lets one float too many through to a square root is caught" {
  report = search(
    x => if x * 10.0 < 9.0 { 0.0 } else { (x - 0.9).sqrt() },
    x => max(x.sub(Pair(0.9)), Pair(0.0)).sqrt(),
    Domain(0.0, 10.0),
  )

  expect report.lower_bound == :non_finite and report.worst_found.input == 0.8999999999999999
}

test "a zero is followed where the reference is NaN for a short way on one side" {
  expect finds(0.7, Domain(0.0, 10.0), x => x.sub(Pair(0.7)).mul(x.sub(Pair(0.65))).sqrt())
}

// What a reference does on one side of its zero.
type Side = positive | negative | zero | nan

// It keeps to each side's way for a factor of four, which is wide enough to hold a sample.
fn shaped(x: Pair, spot: F64, below: Side, above: Side) -> Pair {
  distance = x.sub(Pair(spot)).abs()
  if x.high == spot or not (0.25 < x.high / spot < 4.0) { return distance }
  match if x.high < spot { below } else { above } {
    :positive => distance
    :negative => distance.neg()
    :zero => Pair(0.0)
    :nan => Pair(F64.nan())
  }
}

test "a zero is followed at any magnitude, whatever the reference does on each side of it" {
  (below, above) = (each(Side.all), each(Side.all))

  // Between two stretches of zeros, or two of NaNs, no sample could tell that spot from another.
  if below == above and below is :zero | :nan { return }
  var rng = random.new(Int(below) * 4 + Int(above))
  for sign in [1.0, -1.0] {
    spot = sign * (1.0 + rng.float()).ldexp(rng.between(-1_000, 1_000))
    expect finds(spot, Domain.all(), x => shaped(x, spot, below, above))
  }
}

test "a zero that a sample lands on is counted once" {
  spot = each(0.0, 2.0)
  report = search(x => x - spot, x => x.sub(Pair(spot)), Domain(-3.0, 3.0), Options { zeros: 0 })
  expect report.zeros_skipped == 1
}

test "a function's only zero is followed, though it has more ripples than the limit" {
  expect finds(
    2_071.3,
    Domain(0.0, 3e3),
    x => x.sub(Pair(2_071.3)).mul(Pair(2.0).add(x.sin())),
    zeros: 20,
  )
}

test "a report doesn't say that a function has zeros when it only has ripples" {
  options = Options { samples: 300, zeros: 0 }
  report = search(x => 2.0 + x.sin(), x => Pair(2.0).add(x.sin()), Domain(1.0, 32.0), options)
  expect "{report}".contains("The limit on zeros left 5 possible zeros unexplored.\n")
}

// It crosses or touches zero at each spot, and ripples without reaching zero all the way along.
fn rippled(x: Pair, spots: [F64], power: i32, ripple: F64) -> Pair {
  var product = Pair(1.0 + ripple * x.high.sin())
  for spot in spots { product = product.mul(x.sub(Pair(spot)).powi(power)) }
  product
}

test "real zeros that fit in half of the limit are followed, wherever they are among ripples" {
  (power, ripple) = (i32(each(1, 2)), each(0.1, 0.5, 0.9))
  var rng = random.new(each(0..3))
  spots = List.filled_by(3, third => (F64(third) + 0.1 + 0.8 * rng.float()) * 200.0)

  // A sparse sample of a zero that's only touched can look no deeper than the deepest ripples.
  samples: Size = if power == 2 and ripple == 0.9 { 30_000 } else { 3_000 }
  for spot in spots {
    expect finds(
      spot,
      Domain(0.0, 600.0),
      x => rippled(x, spots, power, ripple),
      zeros: 6,
      samples: samples,
    )
  }
}

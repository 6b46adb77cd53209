import random
import ./exact { agree, expect_rounds_to, unit_bits, units }
import ./model { Real, any_exponent, expect_right, pair_of_scale }

const edges = [
  0.0,
  5e-324,
  1.5e-323,
  F64.smallest_normal(),
  1e-160,
  0.5,
  0.9999999999999999,
  1.0,
  1.0000000000000002,
  3.0,
  1e160,
  F64.max_value(),
  F64.infinity(),
  F64.nan(),
]

// The processor rounds each of these correctly, so a pair that disagreed would blame it unfairly.
fn expect_rounds_as_floats_do(a: F64, b: F64) {
  expect_rounds_to(Pair(a).add(Pair(b)), a + b)
  expect_rounds_to(Pair(a).sub(Pair(b)), a - b)
  expect_rounds_to(Pair(a).mul(Pair(b)), a * b)
  expect_rounds_to(Pair(a).div(Pair(b)), a / b)
  expect_rounds_to(Pair(a).sqrt(), a.sqrt())
  expect_rounds_to(Pair(a).abs(), a.abs())
}

test "one operation rounds as a float does, on zeros, infinities and the ends of the range" {
  for a in edges {
    for b in edges {
      for (a_sign, b_sign) in [(1.0, 1.0), (1.0, -1.0), (-1.0, 1.0), (-1.0, -1.0)] {
        expect_rounds_as_floats_do(a * a_sign, b * b_sign)
      }
    }
  }
}

test "one operation rounds as a float does, at any magnitude" {
  var rng = random.new(1)
  for _ in 0..20_000 {
    expect_rounds_as_floats_do(F64.from_bits(rng.next()), F64.from_bits(rng.next()))

    // These give results on either side of the smallest normal float.
    small = (1.0 + rng.float()).ldexp(rng.between(-530, -505))
    expect_rounds_as_floats_do(small, (1.0 + rng.float()).ldexp(-512))
    expect_rounds_as_floats_do(small, (1.0 + rng.float()).ldexp(512))

    // This gives a product whose low half is subnormal.
    expect_rounds_as_floats_do(small, (1.0 + rng.float()).ldexp(-490))
  }
}

fn random_pair(edit rng: random.Rng) -> Pair {
  high = rng.normal().ldexp(rng.between(-60, 60))
  exact_sum(high, (high * rng.normal()).ldexp(-53))
}

test "each operation is right to 103 bits" {
  var rng = random.new(2)
  for _ in 0..2_000 {
    a = random_pair(edit rng)
    b = random_pair(edit rng)
    near_a = exact_sum(a.high, a.low * rng.normal())
    root = units(a.abs().sqrt())
    expect agree(units(a.add(b)), units(a).add(units(b)), 103)
    expect agree(units(a.sub(near_a)), units(a).sub(units(near_a)), 103)
    expect agree(units(a.mul(b)).shl(unit_bits), units(a).mul(units(b)), 103)
    expect agree(units(a.div(b)).mul(units(b)), units(a).shl(unit_bits), 103)
    expect agree(root.mul(root), units(a).abs().shl(unit_bits), 102)  // Squaring costs a bit.
    expect (a < near_a) == (units(a).compare(units(near_a)) < 0)
  }
}

test "each operation agrees with the model, whatever the size of its result" (seed: Int) {
  var rng = random.new(seed)
  for _ in 0..50 {
    (a_exponent, goal) = (any_exponent(edit rng), any_exponent(edit rng))
    a = pair_of_scale(a_exponent, edit rng)
    term = pair_of_scale(max(a_exponent - rng.between(0, 110), -1_074), edit rng)
    factor = pair_of_scale((goal - a_exponent).clamp(-1_074, 1_023), edit rng)
    divisor = pair_of_scale((a_exponent - goal).clamp(-1_074, 1_023), edit rng)
    expect_right(a.add(term), Real(a).add(Real(term)), 103)
    expect_right(term.sub(a), Real(term).sub(Real(a)), 103)
    expect_right(a.mul(factor), Real(a).mul(Real(factor)), 103)
    expect_right(a.div(divisor), Real(a).div(Real(divisor)), 103)
    expect_right(a.abs().sqrt(), Real(a).mul(Real(a)).sqrt().sqrt(), 103)
  }
}

test "a sum whose high halves overflow may still be finite" {
  almost_max = Pair(F64.max_value()).sub(Pair(1.0.ldexp(968)))
  expect almost_max.add(Pair(1.0.ldexp(970))).rounded() == F64.max_value()
}

test "whole powers" {
  expect agree(units(Pair(3.0).powi(60)), units(Pair(3.0)).pow(60).shr(59 * unit_bits), 106)
  expect Pair(-2.0).powi(-3) == Pair(-0.125)
  expect Pair(2.0).powi(-1_074) == Pair(5e-324)
  expect Pair(1e200).powi(1) == Pair(1e200)
  expect Pair(0.0).powi(0) == one
  expect Pair(-1.0).powi(i32.min_value()) == one
}

test "a whole power agrees with the model, whatever the size of its result" (seed: Int) {
  var rng = random.new(seed)
  for _ in 0..50 {
    power_bits = rng.between(1, if rng.below(2) == 0 { 12 } else { 31 })
    size = (1 << (power_bits - 1)) + rng.below(1 << rng.between(0, power_bits - 1))
    power = if rng.below(2) == 0 { size } else { -size }
    goal = F64(any_exponent(edit rng)) + rng.float()
    base = Pair(min(2.0.pow(goal / F64(power)), 1e308)).mul(one.add(pair_of_scale(-54, edit rng)))
    signed = if rng.below(2) == 0 { base } else { base.neg() }
    expect_right(signed.powi(i32(power)), Real(signed).powi(power), 103 - min(power_bits, 11))
  }
}

test "a whole power with a subnormal result is only rounded once" {
  expect_rounds_to(Pair(0.9145662007347028).powi(8_193), 1.720687e-318)
  expect_rounds_to(Pair(1.001384258426753).powi(-524_290), 1.065352156e-315)
  expect_rounds_to(Pair(0.250347).powi(513), 2.83300158097792e-309)
}

test "a whole power of a zero, an infinity or a NaN is what a float gives" {
  x = each(0.0, -0.0, F64.infinity(), -F64.infinity(), F64.nan())
  power: i32 = each(0, 1, -1, 2, -2, 3, -3, 2_049, -2_049, 2_050, -2_050)
  expect_rounds_to(Pair(x).powi(power), x.pow(F64(power)))
}

expect "{one.add(Pair(1e-30))}, {one.sub(Pair(1e-30))}" == "1 + 1e-30, 1 - 1e-30"

import random
import ./exact { agree, expect_near, expect_rounds_to, units }
import ./model { Real, any_exponent, expect_right, pair_of_scale }
import ./pair { Pair }

test "exp and expm1 match known values" {
  expect_near(Pair(1.0).exp(), 2.718281828459045, 1.4456468917292502e-16)
  expect_near(Pair(-0.3465).exp(), 0.7071588192872713, 2.7398169635918757e-17)
  expect_near(Pair(700.5).exp(), 1.6721859620674984e304, 1.0957735777569338e288)
  expect_near(Pair(-600.25).exp(), 2.0641309109295095e-261, -2.1403995749322006e-280)
  expect_near(Pair(1e-20).expm1(), 1e-20, 5e-41)
  expect_near(Pair(0.349).expm1(), 0.4176491903419861, 3.2185756183655524e-18)
  expect_near(Pair(-0.351).expm1(), -0.29601624614437905, -1.639238011870983e-17)
  expect_near(Pair(-50.0).expm1(), -1.0, 1.9287498479639178e-22)
}

test "ln and log1p match known values" {
  expect_near(Pair(10.0).ln(), 2.302585092994046, -2.1707562233822494e-16)
  expect_near(Pair(0.9999999999999999).ln(), -1.1102230246251565e-16, -6.162975822039155e-33)
  expect_near(Pair(1.399).ln(), 0.3357576956833441, 1.2394681370409001e-17)
  expect_near(Pair(5e-324).ln(), -744.4400719213812, -4.422444340918698e-14)
  expect_near(Pair(1.7976931348623157e308).ln(), 709.782712893384, 2.3636017071323592e-14)
  expect_near(Pair(1e-20).log1p(), 1e-20, -5e-41)
  expect_near(Pair(-0.299).log1p(), -0.35524739194754695, 8.812488247573539e-18)
  expect_near(Pair(0.301).log1p(), 0.26313319953036823, -1.8790507499026583e-17)
  expect_near(Pair(-0.9999999999999999).log1p(), -36.7368005696771, -6.739832990259606e-16)
}

test "pow matches known values" {
  expect_near(Pair(2.0).pow(Pair(0.5)), 1.4142135623730951, -9.667293313452913e-17)
  expect_near(Pair(-1.1).pow(Pair(3.0)), -1.3310000000000004, 8.260059303211162e-17)
  expect_near(Pair(10.0).pow(Pair(300.0)), 1e300, -5.250476025520442e283, bits: 93)
  expect_rounds_to(Pair(-2.0).pow(Pair(-2.0)), 0.25)
  expect_rounds_to(Pair(-2.0).pow(Pair(0.5)), F64.nan())
  expect_rounds_to(Pair(-2.0).pow(Pair(3.0).add(Pair(1e-20))), F64.nan())
  expect_rounds_to(Pair(-1.0).pow(Pair(1e20).add(Pair(1.0))), -1.0)
  expect_rounds_to(Pair(each(0.0, 7.0, F64.infinity())).pow(Pair(0.0)), 1.0)
}

test "an infinite power sees which side of 1 its base is on, even by the low half" {
  (sign, infinity) = (each(1.0, -1.0), Pair(F64.infinity()))
  above = Pair(sign).add(Pair(sign * 1e-200))
  below = Pair(sign).sub(Pair(sign * 1e-200))
  expect_rounds_to(above.pow(infinity), F64.infinity())
  expect_rounds_to(above.pow(infinity.neg()), 0.0)
  expect_rounds_to(below.pow(infinity), 0.0)
  expect_rounds_to(below.pow(infinity.neg()), F64.infinity())
  expect_rounds_to(Pair(sign).pow(infinity), 1.0)
  expect_rounds_to(above.pow(Pair(0.0)), 1.0)
  expect_rounds_to(above.pow(Pair(F64.nan())), F64.nan())
}

test "a power's low half decides the sign for an infinite base too" {
  base = Pair(-F64.infinity())
  expect_rounds_to(base.pow(Pair(1e20).add(Pair(1.0))), -F64.infinity())
  expect_rounds_to(base.pow(Pair(3.0).add(Pair(1e-20))), F64.infinity())
}

test "pow gives what a float gives for zeros, infinities and NaNs" {
  special = each(0.0, -0.0, F64.infinity(), -F64.infinity(), F64.nan())
  other = each(1.0, -1.0) * each(0.0, 0.5, 1.0, 2.0, 3.0, F64.infinity(), F64.nan())
  expect_rounds_to(Pair(special).pow(Pair(other)), special.pow(other))
  expect_rounds_to(Pair(other).pow(Pair(special)), other.pow(special))
}

test "special inputs give what a float gives" {
  x = each(0.0, -0.0, 5e-324, -1e300, F64.infinity(), -F64.infinity(), F64.nan())
  expect_rounds_to(Pair(x).exp(), x.exp())
  expect_rounds_to(Pair(x).expm1(), x.expm1())
  expect_rounds_to(Pair(x).ln(), x.ln())
  expect_rounds_to(Pair(x).log1p(), x.log1p())
}

test "exp overflows and underflows at the right float" {
  expect_rounds_to(Pair(709.782712893384).exp(), 1.7976931348622732e308)
  expect_rounds_to(Pair(709.7827128933841).exp(), F64.infinity())
  expect_rounds_to(Pair(-745.1332191019411).exp(), 5e-324)
  expect_rounds_to(Pair(-745.1332191019412).exp(), 0.0)
}

test "the logarithms undo the exponentials, low halves and all" {
  var rng = random.new(3)
  for _ in 0..1_000 {
    x = Pair(1.0 + rng.float()).div(Pair(3.0.ldexp(rng.between(0, 200))))
    expect agree(units(x.expm1().log1p()), units(x), 101)
    expect agree(units(x.ln().exp()), units(x), 95)
  }
}

test "exp and expm1 agree with the model, from where they underflow to where they overflow" (
  seed: Int,
) {
  var rng = random.new(seed)
  for _ in 0..10 {
    tiny = pair_of_scale(min(any_exponent(edit rng), 0), edit rng)
    everyday = pair_of_scale(rng.between(-3, 9), edit rng)
    for x in [tiny, everyday, Pair(-727.0).add(everyday.div(Pair(32.0))), Pair(709.0).add(tiny)] {
      expect_right(x.exp(), Real(x).exp(), 102)
      expect_right(x.expm1(), Real(x).expm1(), 101)
    }
  }
}

test "ln and log1p agree with the model, at any magnitude and on both sides of 1" (seed: Int) {
  var rng = random.new(seed)
  for _ in 0..10 {
    positive = pair_of_scale(any_exponent(edit rng), edit rng).abs()
    tiny = pair_of_scale(min(any_exponent(edit rng), -1), edit rng)
    fraction = pair_of_scale(rng.between(-3, -1), edit rng)
    for x in [positive, Pair(1.0).add(tiny), Pair(1.0).add(fraction)] {
      expect_right(x.ln(), Real(x).ln(), 101)
    }

    for x in [positive, tiny, fraction, tiny.abs().sub(Pair(1.0))] {
      expect_right(x.log1p(), Real(x).log1p(), 101)
    }
  }
}

test "pow agrees with the model, whatever the size of its base and its result" (seed: Int) {
  var rng = random.new(seed)
  for _ in 0..10 {
    near_one = Pair(1.0).add(pair_of_scale(rng.between(-100, -1), edit rng))
    for base in [pair_of_scale(any_exponent(edit rng), edit rng).abs(), near_one] {
      log_of_result = pair_of_scale(-1, edit rng).add(Pair(F64(any_exponent(edit rng)) * 0.6931))
      power = log_of_result.div(base.ln())
      expect_right(base.pow(power), Real(power).mul(Real(base).ln()).exp(), 92)
    }
  }
}

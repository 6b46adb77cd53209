import random
import ./exact { agree, expect_near, expect_rounds_to, units }
import ./model { Real, any_exponent, expect_right, pair_of_scale }
import ./pair { Pair }

test "each quadrant matches known values" {
  expect_near(Pair(1e-10).sin(), 1e-10, -1.6666666666666669e-31)
  expect_near(Pair(0.784).sin(), 0.7061174395415357, -3.586335468665433e-17)
  expect_near(Pair(2.0).sin(), 0.9092974268256817, -1.4020906557816256e-17)
  expect_near(Pair(4.0).sin(), -0.7568024953079282, -4.892224089158451e-17)
  expect_near(Pair(-5.0).sin(), 0.9589242746631385, 1.4926316946126356e-17)
  expect_near(Pair(0.784).cos(), 0.7080947405363958, 4.6043380417330394e-17)
  expect_near(Pair(-2.0).cos(), -0.4161468365471424, 1.990596398957495e-17)
  expect_near(Pair(4.0).cos(), -0.6536436208636119, 2.5846614087018284e-17)
  expect_near(Pair(5.0).cos(), 0.28366218546322625, 1.8192990004462368e-17)
  expect_near(Pair(0.5).tan(), 0.5463024898437905, 2.9096576216837176e-17)
  expect_near(Pair(-2.0).tan(), 2.185039863261519, 1.0289483692188619e-16)
  expect_near(Pair(1e-10).atan(), 1e-10, -3.3333333333333338e-31)
  expect_near(Pair(-0.5).atan(), -0.4636476090008061, -2.2698777452961687e-17)
  expect_near(Pair(3.0).atan(), 1.2490457723982544, -2.196203799612311e-18)
  expect_near(Pair(1e300).atan(), 1.5707963267948966, 6.123233995736766e-17)
  expect_near(Pair(-F64.infinity()).atan(), -1.5707963267948966, -6.123233995736766e-17)
}

test "no digits are lost at huge angles, or beside a multiple of pi / 2" {
  expect_near(Pair(3.141592653589793).sin(), 1.2246467991473532e-16, -2.99476980971834e-33)
  expect_near(Pair(1e22).sin(), -0.8522008497671888, -6.7806825896773284e-18)
  expect_near(Pair(1.7976931348623157e308).sin(), 0.004961954789184062, -2.5049377676494104e-19)
  expect_near(Pair(1.5707963267948966).tan(), 1.633123935319537e16, -0.24403226295847108)
  expect_near(Pair.pi().sin(), -2.9947698097183397e-33, 1.1124542208633653e-49)
  expect_near(Pair(1e300).add(Pair(1.0)).sin(), -0.926074201317774, -4.702476781527837e-17)

  // No float is nearer to a multiple of pi / 2 than this one.
  expect_near(Pair(5.319372648326541e255).cos(), -4.687165924254628e-19, 4.3720557429382733e-36)
}

test "special inputs give what a float gives" {
  x = each(0.0, -0.0, 5e-324, F64.infinity(), -F64.infinity(), F64.nan())
  expect_rounds_to(Pair(x).sin(), x.sin())
  expect_rounds_to(Pair(x).cos(), x.cos())
  expect_rounds_to(Pair(x).tan(), x.tan())
  expect_rounds_to(Pair(x).atan(), x.atan())
}

test "the usual identities hold, low halves and all" {
  var rng = random.new(4)
  for _ in 0..500 {
    angle = Pair(rng.normal().ldexp(rng.between(-10, 1_000))).div(Pair(3.0))
    doubled = angle.sin().mul(angle.cos()).mul(Pair(2.0))
    expect agree(units(doubled), units(angle.mul(Pair(2.0)).sin()), 101)

    small = Pair(rng.float()).div(Pair(0.7))
    expect agree(units(small.tan().atan()), units(small), 101)
  }
}

test "each function agrees with the model, at any magnitude and beside each quarter turn" (
  seed: Int,
) {
  var rng = random.new(seed)
  for _ in 0..10 {
    quarter_turns = Pair.pi().mul(Pair(F64(rng.between(1, 1_000)) / 2.0))
    for x in [
      pair_of_scale(any_exponent(edit rng), edit rng),
      pair_of_scale(rng.between(-2, 2), edit rng),
      quarter_turns.add(pair_of_scale(rng.between(-120, -1), edit rng)),
      Pair(quarter_turns.rounded()).add(pair_of_scale(rng.between(-1_074, -50), edit rng)),
    ] {
      (sin, cos) = (Real(x).sin(), Real(x).cos())
      expect_right(x.sin(), sin, 102)
      expect_right(x.cos(), cos, 102)
      expect_right(x.tan(), sin.div(cos), 102)
      expect_right(x.atan(), Real(x).atan(), 102)
    }
  }
}

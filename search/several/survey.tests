import ../domain { float_at }

fn surveyed<n>(domains: [Domain; n], count: Size = 30_000) -> List<[F64; n]> {
  var rng = random.new(0)
  (survey(domains, count, edit rng) + suspects(domains, count, edit rng)).map(
    point => per_axis<F64, n>(axis => float_at(point[axis]))
  )
}

test "the count is for the whole search, and the widest domains don't overflow it" {
  // The lines add a third, and each argument has about 200 landmarks, as do all together.
  expect 40_000 <= surveyed([Domain(1.0, 2.0); 4]).size <= 41_700
  expect has_at_most([Domain(-0.0, 0.0); 4], 16) and not has_at_most([Domain(-0.0, 0.0); 4], 15)
  expect not has_at_most([Domain.all(); 4], 1 << 56)
}

test "every corner is tried, with both zeros, however few samples there are" {
  tried = Set.of(surveyed([Domain(-3.0, 5.0); 4], 0).map(input => input.map(x => x.bits())))
  stops = [-3.0, -0.0, 0.0, 5.0].map(x => x.bits())
  for corner in 0..256 {
    expect tried.has([0, 2, 4, 6].map(at => stops[(corner >> at) % 4]))
  }
}

// Numbers the ten bands of magnitudes of each sign.
fn band(x: F64) -> Int { (x.frexp().1 + 1_074) / 210 + 10 * Int(x < 0.0) }

// Leaves out zero, the ends, and nearly all that's near a power of two.
fn is_ordinary(x: F64) -> Bool { 0.501 < x.frexp().0.abs() < 0.999 }

test "all magnitudes are tried in combination, with both signs" {
  tried = surveyed([Domain.all(); 2]).filter(input => input.all(is_ordinary))
  expect Set.of(tried.map(input => (band(input[0]), band(input[1])))).size == 400
}

test "so are the subnormal ones" {
  tried = surveyed([Domain(0.0, F64.max_value()); 2])
  expect tried.count(input => input[0] != input[1] and input.all(x => 0.0 < x < 1e-309)) >= 3
}

test "four arguments are often all of an everyday size" {
  expect surveyed([Domain.all(); 4]).count(input => input.all(x => 1e-10 < x.abs() < 1e10)) > 2_000
}

test "an argument is held at zero or an end while another goes through every magnitude" {
  tried = surveyed([Domain.all(); 2])
  for axis in 0..2 {
    for held in [F64.min_value(), -0.0, 0.0, F64.max_value()] {
      side = tried.filter(input => input[axis].bits() == held.bits())
      expect Set.of(side.map(input => input[1 - axis]).filter(is_ordinary).map(band)).size == 20
    }
  }
}

test "any two arguments are tried equal, opposite, and at every scale of distance from that" {
  tried = surveyed([Domain(-3.0, 5.0), Domain(1.1, 1.9), Domain(-7.0, 7.0)])
  for (a, b) in [(0, 1), (0, 2), (1, 2)] {
    for sign in [1.0, -1.0] {
      distances = tried
        .filter(input => is_ordinary(input[a]))
        .map(input => (i128(place_of(input[a])) - place_of(input[b] * sign)).abs())

      expect distances.count(steps => steps == 0) >= 100
      for scale in 0..52 by 4 {
        expect distances.any(steps => 1 << scale <= steps < 16 << scale)
      }
    }
  }
}

test "each argument is tried at every power of two" {
  tried = surveyed([Domain(1.0, 1e9), Domain.all(), Domain(0.0, 1.0)], 0)
  for (axis, lowest, highest) in [(0, 0, 29), (1, -1_074, 1_023), (2, -1_074, 0)] {
    values = Set.of(tried.map(input => input[axis].bits()))
    for exponent in lowest..=highest { expect values.has(1.0.ldexp(exponent).bits()) }
  }
}

import ./domain { float_at }

fn surveyed(domain: Domain, count: Size) -> List<F64> {
  var rng = random.new(0)
  survey(domain, count, edit rng).map(place => float_at(domain.nearest(place)))
}

test "the ends, both zeros, and every power of two with its neighbors are tried" {
  tried = Set.of(surveyed(Domain.all(), 0).map(x => x.bits()))
  for x in [F64.min_value(), -0.0, 0.0, F64.max_value()] { expect tried.has(x.bits()) }
  for exponent in -1_074..=1_023 {
    for power in [1.0.ldexp(exponent), -(1.0.ldexp(exponent))] {
      for x in [power.nextafter(0.0), power, power.nextafter(power * 4.0)] {
        expect tried.has(x.bits())
      }
    }
  }
}

test "samples reach every magnitude, and every part of the width" {
  tried = surveyed(Domain(0.0, 1_000.0), 9_000)
  for exponent in -1_022..9 {
    expect tried.any(
      x => 1.1.ldexp(exponent) < x < 1.9.ldexp(exponent)
        or 2.2.ldexp(exponent) < x < 3.8.ldexp(exponent)
    )
  }

  for whole in 0..1_000 { expect tried.any(x => F64(whole) < x < F64(whole + 1)) }
}

test "a domain with no more floats than samples is tried in full" {
  expect surveyed(Domain(5e-324, 1.5e-323), 3) == [5e-324, 1e-323, 1.5e-323]
}

test "a ladder has a rung at every scale on both sides" {
  var rng = random.new(0)
  rungs = ladder(0, edit rng)
  for scale in 0..=52 {
    expect rungs.count(place => 1 << scale <= place < 2 << scale) == 1
    expect rungs.count(place => 1 << scale <= -place < 2 << scale) == 1
  }
}

test "the width of the widest domain is covered too, though it's more than the largest float" {
  tried = surveyed(Domain.all(), 3_000)
  for slice in -179..179 {
    expect tried.any(x => F64(slice) * 1e306 < x < F64(slice + 1) * 1e306)
  }
}

test "everyday sizes of both signs get extra samples" {
  tried = surveyed(Domain.all(), 30_000)
  sign = each(1.0, -1.0)
  for exponent in -32..32 {
    expect tried.count(x => 1.1.ldexp(exponent) < x * sign < 1.9.ldexp(exponent)) >= 50
  }
}

test "every scale of distance is tried from each end, from zero and from the powers of two near 1" {
  domain = Domain(-3e5, 7e5)
  places = surveyed(domain, 0).map(x => place_of(x))
  (landmark, side) = each((-3e5, 1), (7e5, -1), (0.0, 1), (0.0, -1), (-1_024.0, 1), (0.5, -1))
  for scale in 0..=52 {
    expect places.any(place => 1 << scale <= (i128(place) - place_of(landmark)) * side < 2 << scale)
  }
}

import ../arithmetic/pair { Pair }
import ./domain { Domain, float_at }
import ./sample { measure }

fn bracket_at(x: F64) -> Bracket {
  sample = measure(y => y, y => y, x)
  Bracket { low: sample, high: sample }
}

test "of too many zeros, half of those followed are nearest in size to 1, and half are random" {
  found = List.filled_by(100, exponent => bracket_at(-(1.0.ldexp(99 - exponent))))
  var others = Set<Int>()
  for seed in 0..200 {
    var rng = random.new(seed)
    exponents = chosen(found, 0, 10, edit rng).map(bracket => bracket.low.input.frexp().1 - 1)
    expect exponents.size == 10 and exponents[..5] == [0, 1, 2, 3, 4]
    others.extend(exponents[5..])
  }

  expect others.size == 95
}

test "a crossing is seen even where the product of its two sides would underflow" {
  expect not is_same_sign(bracket_at(-5e-324).low, bracket_at(5e-324).low)
}

fn line_at(x: F64) -> Sample { measure(y => y - 0.7, y => y.sub(Pair(0.7)), x) }

test "every scale of distance is tried on both sides of a zero" {
  var rng = random.new(0), offsets = List<i128>()
  _ = follow_zeros([line_at(0.6), line_at(0.8)], 1, edit rng, place => {
    offsets.push(place - place_of(0.7))
    line_at(float_at(Domain.all().nearest(place)))
  })

  side = each(1, -1)
  for scale in 0..=52 {
    expect offsets.any(offset => 1 << scale <= offset * side < 2 << scale)
  }
}

fn vee_at(x: F64) -> Sample { measure(y => y, y => y.sub(Pair(0.7)).abs(), x) }

test "a dip is followed even if its two lowest samples tie" {
  var rng = random.new(0), places = List<i128>()
  samples = [0.5, 0.7 - 0.125, 0.7 + 0.125, 0.9].map(x => vee_at(x))
  expect samples[1].expected == samples[2].expected
  _ = follow_zeros(samples, 1, edit rng, place => {
    places.push(place)
    vee_at(float_at(Domain.all().nearest(place)))
  })

  expect places.has(place_of(0.7))
}

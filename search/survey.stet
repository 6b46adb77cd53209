// Chooses the first inputs to try, before anything is known about the function.
//
// The places that it proposes may repeat, or lie outside the domain. The trail deals with both.

import random { Rng }
import ./domain { Domain, place_of }

must only panic explicitly

// Formulas are mostly written for sizes from 2^-32 to 2^32, so those get extra samples.
const everyday_limit = 4_294_967_296.0

// Returns about `count` places that are spread over the domain, and then its landmarks.
internal fn survey(domain: Domain, count: Size, edit rng: Rng) -> List<i128> {
  var places = List<i128>()
  if i128(domain.last) - domain.first < count {
    for place in domain.first..=domain.last { places.push(place) }
    return places
  }

  // In a domain such as 0 to 1,000, nearly all the floats are tiny and nearly all the width isn't,
  // so neither kind of even spacing would do alone.
  places.append(spread(domain.first, domain.last, count / 3, edit rng))
  places.append(spread_by_value(domain, count / 3, edit rng))
  places.append(spread_over_everyday_sizes(domain, count / 6, edit rng))
  places.append(landmarks(domain, edit rng))
  places
}

// Returns the places at and near the domain's ends, zero and each power of two.
internal fn landmarks(domain: Domain, edit rng: Rng) -> List<i128> {
  var places = List<i128>()
  for landmark in [domain.first, domain.last, place_of(0.0)] {
    places.append(ladder(landmark, edit rng))
  }

  places.append(near_powers_of_two(edit rng))
  places
}

// Returns one random place from each of `count` equal parts of a range. A regular grid would only
// hit round numbers, on which arithmetic tends to be exact.
internal fn spread(first: i128, last: i128, count: Size, edit rng: Rng) -> List<i128> {
  require -(1 << 66) <= first <= 1 << 66, -(1 << 66) <= last <= 1 << 66

  var places = List<i128>()
  width = last - first + 1
  for index in 0..count {
    start = width * index / count
    end = width * (index + 1) / count
    if start < end {
      places.push(first + start + i128(rng.next()) % (end - start))
    }
  }

  places
}

internal fn spread_by_value(domain: Domain, count: Size, edit rng: Rng) -> List<i128> {
  var places = List<i128>()
  for index in 0..count {
    // This form can't overflow, as high - low could.
    share = (F64(index) + rng.float()) / F64(count)
    places.push(place_of(domain.low() * (1.0 - share) + domain.high() * share))
  }

  places
}

// Returns up to `count` places for each sign.
internal fn spread_over_everyday_sizes(domain: Domain, count: Size, edit rng: Rng) -> List<i128> {
  var places = List<i128>()
  for (low, high) in [
    (-everyday_limit, -1.0 / everyday_limit),
    (1.0 / everyday_limit, everyday_limit),
  ] {
    places.append(
      spread(domain.nearest(place_of(low)), domain.nearest(place_of(high)), count, edit rng)
    )
  }

  places
}

// Returns a place, and one on each side of it at every scale of distance: 1 step away, 2 or 3, 4 to
// 7, and so on. Trouble near a value often peaks at some distance from it.
internal fn ladder(center: Int, edit rng: Rng) -> List<i128> {
  var places: List<i128> = [center]
  for scale in 0..=52 { places.extend(either_side(center, scale, edit rng)) }
  places
}

internal fn either_side(center: Int, scale: Int, edit rng: Rng) -> [i128; 2] {
  require 0 <= scale <= 52

  least = 1 << scale
  [i128(center) - least - rng.below(least), i128(center) + least + rng.below(least)]
}

// The spacing of floats changes at each power of two, and code often changes its method there too.
fn near_powers_of_two(edit rng: Rng) -> List<i128> {
  var places = List<i128>()
  for exponent in -1_074..=1_023 {
    for power in [-1.0, 1.0] {
      center = place_of(power.ldexp(exponent))
      if -10 <= exponent <= 10 {
        places.append(ladder(center, edit rng))
      } else {
        places.push(center)
        places.extend(either_side(center, 0, edit rng))
        places.extend(either_side(center, rng.between(1, 52), edit rng))
      }
    }
  }

  places
}

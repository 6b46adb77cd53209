// Finds where the reference is zero, and tries the inputs around there. A result near zero is
// usually the difference of larger numbers, which is how digits get lost.

import random { Rng }
import ./domain { bisect, place_of }
import ./sample { Sample, distance }
import ./survey { ladder }

must only panic explicitly

// Two samples that may have a zero between them. Either their signs differ, which may also mean a
// pole or a jump, or the reference dips between them and may touch zero without crossing it.
data Bracket {
  low: Sample,
  high: Sample,
  // A dip's lowest sample, as a share of the higher peak beside it. It's 0 where signs differ.
  clearance: F64 = 0.0,
}

// Follows up to `limit` of the zeros that the samples hint at. They must be in order of input.
// Returns how many it had to skip.
internal fn follow_zeros(
  samples: [Sample],
  limit: Size,
  edit rng: Rng,
  visit: fn(i128) -> Sample,
) -> Size {
  found = brackets(samples)
  skipped = Size(max(found.size - limit, 0))
  for bracket in chosen(found, limit, edit rng) {
    center = if is_same_sign(bracket.low, bracket.high) {
      bottom(bracket, visit)
    } else {
      sign_change(bracket, visit)
    }

    for place in ladder(center, edit rng) { _ = visit(place) }
  }

  skipped
}

// Zero and NaN count as signs of their own, since a clamp or a square root reaches zero at the end
// of a stretch of them.
fn is_same_sign(a: Sample, b: Sample) -> Bool {
  a.expected.sign() == b.expected.sign() or (a.expected.is_nan() and b.expected.is_nan())
}

fn brackets(samples: [Sample]) -> List<Bracket> {
  var found = List<Bracket>()

  // If the reference is falling toward zero, this is the last sample above its lowest so far.
  var rim: Sample? = none
  for at in 1..samples.size {
    (before, here) = (samples[at - 1], samples[at])
    if not is_same_sign(before, here) {
      rim = none

      // The sign changes twice at a lone zero, which is one float wide, or two at -0.0 and 0.0.
      if found.last() is some(last) and distance(last.low, here) <= 3 { continue }
      found.push(Bracket { low: before, high: here })
    } else if here.expected.abs() < before.expected.abs() {
      rim = before
    } else if here.expected.abs() > before.expected.abs() and rim.take() is some(low) {
      clearance = before.expected.abs() / higher_peak(samples[..at], samples[at..])
      found.push(Bracket { low, high: here, clearance })
    }
  }

  found
}

// Climbs out of a dip in both directions, and returns the largest size that the reference reaches.
fn higher_peak(below: [Sample], above: [Sample]) -> F64 {
  var left = 0.0, right = 0.0
  for sample in reverse below {
    if sample.expected.abs() >= left { left = sample.expected.abs() } else { break }
  }

  for sample in above {
    if sample.expected.abs() >= right { right = sample.expected.abs() } else { break }
  }

  max(left, right)
}

// A periodic function has far too many zeros to follow. Half of the limit goes to those whose size
// is nearest to 1, which matter to the most callers. The rest goes to those that come nearest to
// zero, at random among equals, so that real zeros come before mere ripples.
fn chosen(take brackets: List<Bracket>, limit: Size, edit rng: Rng) -> List<Bracket> {
  if brackets.size <= limit { return brackets }
  brackets.sort_by(bracket => (i128(place_of(bracket.low.input.abs())) - place_of(1.0)).abs())
  rng.shuffle(edit brackets[limit / 2..])
  brackets[limit / 2..].sort_by(bracket => bracket.clearance)
  brackets.truncate(limit)
  brackets
}

fn sign_change(bracket: Bracket, visit: fn(i128) -> Sample) -> Int {
  bisect(
    bracket.low.place(),
    bracket.high.place(),
    place => is_same_sign(bracket.low, visit(place)),
  )
}

// Finds where the reference is nearest to zero, by dropping a third of the bracket at a time.
fn bottom(bracket: Bracket, visit: fn(i128) -> Sample) -> Int {
  var low = bracket.low.place(), high = bracket.high.place()
  while i128(high) - low > 2 {
    decreases i128(high) - low

    third = Int((i128(high) - low) / 3)
    if visit(low + third).expected.abs() < visit(high - third).expected.abs() {
      high -= third
    } else {
      low += third
    }
  }

  low
}

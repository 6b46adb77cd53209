// Finds where the reference is zero, and tries the inputs around there. A result near zero is
// usually the difference of larger numbers, which is how digits get lost.

import random { Rng }
import ./domain { bisect, place_of }
import ./input { Input }
import ./sample { Sample }
import ./survey { ladder }

must only panic explicitly

// Two samples that may have a zero between them. Either their signs differ, which may also mean a
// pole or a jump, or the reference dips between them and may touch zero without crossing it.
internal data Bracket<In: Plain = F64> {
  low: Sample<In>,
  high: Sample<In>,
  // A dip's lowest sample, as a share of the higher peak beside it. It's 0 where signs differ.
  clearance: F64 = 0.0,
}

// Follows up to `limit` of the zeros that the samples hint at. They must be in order of input.
// Returns how many it had to skip.
internal fn follow_zeros(
  samples: [Sample],
  limit: Size,
  edit rng: Rng,
  visit: fn(i128) -> Sample,
) -> Size {
  found = brackets(samples, 0)
  skipped = Size(max(found.size - limit, 0))
  for bracket in chosen(found, 0, limit, edit rng) { follow(bracket, 0, edit rng, visit) }
  skipped
}

// Finds a zero along one argument, and tries the inputs around it. `visit` takes that one's place.
// Returns the place of the zero.
internal fn follow<In: Input>(
  bracket: Bracket<In>,
  axis: Size,
  edit rng: Rng,
  visit: fn(i128) -> Sample<In>,
) -> ignorable Int {
  require axis < In.arity

  (low, high) = (bracket.low.place(axis), bracket.high.place(axis))
  center = if is_same_sign(bracket.low, bracket.high) {
    bottom(low, high, visit)
  } else {
    bisect(low, high, place => is_same_sign(bracket.low, visit(place)))
  }

  for place in ladder(center, edit rng) { _ = visit(place) }
  center
}

// Zero and NaN count as signs of their own, since a clamp or a square root reaches zero at the end
// of a stretch of them.
fn is_same_sign<In: Plain>(a: Sample<In>, b: Sample<In>) -> Bool {
  a.expected.sign() == b.expected.sign() or (a.expected.is_nan() and b.expected.is_nan())
}

// The samples must differ only in one argument, and be in order of it.
internal fn brackets<In: Input>(samples: [Sample<In>], axis: Size) -> List<Bracket<In>> {
  require axis < In.arity

  var found = List<Bracket<In>>()

  // If the reference is falling toward zero, this is the last sample above its lowest so far.
  var rim: Sample<In>? = none
  for at in 1..samples.size {
    (before, here) = (samples[at - 1], samples[at])
    if not is_same_sign(before, here) {
      rim = none

      // The sign changes twice at a lone zero, which is one float wide, or two at -0.0 and 0.0.
      if found.last() is some(last) and last.low.distance_to(here, axis) <= 3 { continue }
      found.push(Bracket { low: before, high: here })
    } else if here.expected.abs() < before.expected.abs() {
      rim = before
    } else if here.expected.abs() > before.expected.abs() and rim.take() is some(low) {
      clearance = before.expected.abs() / higher_peak(samples[..at], samples[at..])
      found.push(Bracket { low, high: here, clearance })
    }
  }

  found
}

// Climbs out of a dip in both directions, and returns the largest size that the reference reaches.
fn higher_peak<In: Plain>(below: [Sample<In>], above: [Sample<In>]) -> F64 {
  var left = 0.0, right = 0.0
  for sample in reverse below {
    if sample.expected.abs() >= left { left = sample.expected.abs() } else { break }
  }

  for sample in above {
    if sample.expected.abs() >= right { right = sample.expected.abs() } else { break }
  }

  max(left, right)
}

// A periodic function has far too many zeros to follow. Half of the limit goes to those whose size
// is nearest to 1, which matter to the most callers. The rest goes to those that come nearest to
// zero, at random among equals, so that real zeros come before mere ripples.
internal fn chosen<In: Input>(
  take brackets: List<Bracket<In>>,
  axis: Size,
  limit: Size,
  edit rng: Rng,
) -> List<Bracket<In>> {
  require axis < In.arity

  if brackets.size <= limit { return brackets }
  brackets.sort_by(
    bracket => (i128(place_of(bracket.low.input.argument(axis).abs())) - place_of(1.0)).abs()
  )
  rng.shuffle(edit brackets[limit / 2..])
  brackets[limit / 2..].sort_by(bracket => bracket.clearance)
  brackets.truncate(limit)
  brackets
}

// Finds where the reference is nearest to zero, by dropping a third of the bracket at a time.
fn bottom<In: Plain>(first: Int, last: Int, visit: fn(i128) -> Sample<In>) -> Int {
  var low = first, high = last
  while i128(high) - low > 2 {
    decreases i128(high) - low

    third = Int((i128(high) - low) / 3)
    if visit(low + third).expected.abs() < visit(high - third).expected.abs() {
      high -= third
    } else {
      low += third
    }
  }

  low
}

// Finds where the reference is zero, and tries the inputs around there. A result near zero is
// usually the difference of larger numbers, which is how digits get lost.

import random { Rng }
import ./domain { bisect, place_of }
import ./sample { Sample }
import ./survey { ladder }

must only panic explicitly

// Two samples that may have a zero between them. Either their signs differ, which may also mean a
// pole, or the reference dips between them and may touch zero without crossing it.
data Bracket { low: Sample, high: Sample }

// Follows up to `limit` of the zeros that the samples hint at. They must be in order of input.
// Returns how many it had to skip.
internal fn follow_zeros(
  samples: [Sample],
  limit: Size,
  edit rng: Rng,
  visit: fn(i128) -> Sample,
) -> Size {
  found = brackets(samples)
  skipped = Size(max(found.size - limit, 0))
  for bracket in chosen(found, limit, edit rng) {
    center = if is_crossing(bracket.low, bracket.high) {
      crossing(bracket, visit)
    } else {
      bottom(bracket, visit)
    }

    for place in ladder(center, edit rng) { _ = visit(place) }
  }

  skipped
}

fn is_crossing(a: Sample, b: Sample) -> Bool { a.expected.sign() * b.expected.sign() < 0.0 }

fn brackets(samples: [Sample]) -> List<Bracket> {
  var found = List<Bracket>()
  for at in 1..samples.size {
    (before, here) = (samples[at - 1], samples[at])
    if is_crossing(before, here) {
      found.push(Bracket { low: before, high: here })
    } else if samples.get(at + 1) is some(after) and not is_crossing(here, after) {
      is_dip =
        before.expected.abs() > here.expected.abs() and here.expected.abs() < after.expected.abs()
      if is_dip { found.push(Bracket { low: before, high: after }) }
    }
  }

  found
}

// A periodic function has far too many zeros to follow. Half of the limit goes to those whose size
// is nearest to 1, which matter to the most callers, and half to a random choice of the others.
fn chosen(take brackets: List<Bracket>, limit: Size, edit rng: Rng) -> List<Bracket> {
  if brackets.size <= limit { return brackets }
  brackets.sort_by(bracket => (i128(place_of(bracket.low.input.abs())) - place_of(1.0)).abs())
  rng.shuffle(edit brackets[limit / 2..])
  brackets.truncate(limit)
  brackets
}

fn crossing(bracket: Bracket, visit: fn(i128) -> Sample) -> Int {
  sign = bracket.low.expected.sign()
  bisect(bracket.low.place(), bracket.high.place(), place => visit(place).expected.sign() == sign)
}

// Finds where the reference is nearest to zero, by dropping a third of the bracket at a time.
fn bottom(bracket: Bracket, visit: fn(i128) -> Sample) -> Int {
  var low = bracket.low.place(), high = bracket.high.place()
  while i128(high) - low > 2 {
    decreases i128(high) - low

    third = Int((i128(high) - low) / 3)
    if visit(low + third).expected.abs() < visit(high - third).expected.abs() {
      high -= third
    } else {
      low += third
    }
  }

  low
}

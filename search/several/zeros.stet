// Finds where the reference is zero along each argument, while the others are held.

import random { Rng }
import ../domain { Domain }
import ../input { Input }
import ../sample { Sample }
import ../zeros { Bracket, brackets, chosen, follow }
import ./points { Point, moved, per_axis, point_of }

must only panic explicitly

// Fewer samples than this only share their other arguments by accident, as corners do.
const shortest_line = 32

// A list of brackets for each argument.
type Brackets<n> = [List<Bracket<[F64; n]>>; n]

// For each argument, the brackets that haven't been followed, and the places of the zeros that the
// rest led to.
type Progress<n> { unfollowed: Brackets<n>, found: [List<Int>; n] }

// Follows up to `limit` of the zeros that the samples hint at. Returns how many different ones it
// had to skip.
internal fn follow_zeros<n>(
  domains: [Domain; n],
  samples: [Sample<[F64; n]>],
  limit: Size,
  edit rng: Rng,
  visit: fn(Point<n>) -> Sample<[F64; n]>,
) -> Size {
  unfollowed: Brackets<n> = per_axis(axis => brackets_along(samples, axis))
  var progress = Progress { unfollowed, found: [List<Int>(); n] }, left = limit

  // Every different zero comes first. Brackets that overlap may yet hold different zeros, so those
  // left out of a round get another.
  loop {
    decreases left

    different: Brackets<n> =
      per_axis(axis => different_zeros(progress.unfollowed[axis], progress.found[axis], axis))
    count = different.sum(along_axis => along_axis.size)
    if count == 0 { break }
    progress.follow_some(domains, different, left, edit rng, visit)
    if count > left { return count - left }
    left -= count
  }

  // What's left goes to repeats on other lines, where a zero may do more harm, or may have moved.
  progress.follow_some(domains, progress.unfollowed, left, edit rng, visit)
  0
}

// Follows up to `limit` of the candidates, with a fair share for each argument.
fn Progress.follow_some(
  edit self,
  domains: [Domain; n],
  candidates: Brackets<n>,
  limit: Size,
  edit rng: Rng,
  visit: fn(Point<n>) -> Sample<[F64; n]>,
) {
  shares = fair_shares(per_axis<Size, n>(axis => Size(candidates[axis].size)), limit)
  for axis in 0..n {
    var followed = Set<[Int; n]>()
    for bracket in chosen(candidates[axis], axis, shares[axis], edit rng) {
      through = point_of(bracket.low.input)
      zero = follow(bracket, axis, edit rng, place => {
        visit(moved(through, axis, domains[axis].nearest(place)))
      })

      @found[axis].push(zero)
      followed.add(bracket.low.input.places())
    }

    @unfollowed[axis].retain(bracket => not followed.has(bracket.low.input.places()))
  }
}

// Returns one bracket for each zero that has yet to be found. Brackets have the
// same zero if they overlap in this argument, whatever the others are.
fn different_zeros<n>(
  unfollowed: [Bracket<[F64; n]>],
  found: [Int],
  axis: Size,
) -> List<Bracket<[F64; n]>> {
  require axis < n

  // A dip may be a mere ripple, and a wide bracket is likelier to overlap those of other zeros.
  best_first = unfollowed.sorted_by(bracket => {
    (bracket.clearance > 0.0, bracket.low.distance_to(bracket.high, axis))
  })

  // `taken` has the first and last place of each zero so far, in order.
  var taken = found.sorted().map(place => (place, place)), kept = List<Bracket<[F64; n]>>()
  for bracket in best_first {
    (low, high) = (bracket.low.place(axis), bracket.high.place(axis))
    at = taken.partition_point(((_, last)) => last < low)
    if taken.get(at) is some((first, _)) and first <= high { continue }
    taken.insert(at, (low, high))
    kept.push(bracket)
  }

  kept
}

// Looks along each line of samples that differ only in this argument.
fn brackets_along<n>(samples: [Sample<[F64; n]>], axis: Size) -> List<Bracket<[F64; n]>> {
  require axis < n

  lines = samples.group_by(sample => {
    var others = sample.input.places()
    others[axis] = 0
    others
  })

  var found = List<Bracket<[F64; n]>>()
  for _, line in lines {
    if line.size < shortest_line { continue }
    found.append(brackets(line.sorted_by(sample => sample.place(axis)), axis))
  }

  found
}

// Divides the limit evenly, so that an argument with endless zeros can't crowd out another's. What
// one argument doesn't need goes to the rest.
fn fair_shares<n>(needs: [Size; n], limit: Size) -> [Size; n] {
  var shares = [Size(0); n], left = limit
  for round in 0..(needs.max() else 0) {
    for axis in 0..n {
      if round < needs[axis] and left > 0 { (shares[axis], left) = (round + 1, left - 1) }
    }
  }

  shares
}

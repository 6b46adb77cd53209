// Finds where the reference is zero along each argument, while the others are held.

import random { Rng }
import ../domain { Domain }
import ../input { Input }
import ../sample { Sample }
import ../zeros { Bracket, brackets, chosen, follow }
import ./points { Point, moved, per_axis, point_of }

must only panic explicitly

// Fewer samples than this only share their other arguments by accident, as corners do.
const shortest_line = 32

// Follows up to `limit` of the zeros that the samples hint at. Returns how many it had to skip.
internal fn follow_zeros<n>(
  domains: [Domain; n],
  samples: [Sample<[F64; n]>],
  limit: Size,
  edit rng: Rng,
  visit: fn(Point<n>) -> Sample<[F64; n]>,
) -> Size {
  found: [List<Bracket<[F64; n]>>; n] = per_axis(axis => brackets_along(samples, axis))
  shares = fair_shares(per_axis<Size, n>(axis => Size(found[axis].size)), limit)
  var skipped: Size = 0
  for axis in 0..n {
    skipped += max(found[axis].size - shares[axis], 0)
    for bracket in chosen(found[axis], axis, shares[axis], edit rng) {
      through = point_of(bracket.low.input)
      follow(bracket, axis, edit rng, place => {
        visit(moved(through, axis, domains[axis].nearest(place)))
      })
    }
  }

  skipped
}

// Looks along each line of samples that differ only in this argument.
fn brackets_along<n>(samples: [Sample<[F64; n]>], axis: Size) -> List<Bracket<[F64; n]>> {
  require axis < n

  lines = samples.group_by(sample => {
    var others = sample.input.places()
    others[axis] = 0
    others
  })

  var found = List<Bracket<[F64; n]>>()
  for _, line in lines {
    if line.size < shortest_line { continue }
    found.append(brackets(line.sorted_by(sample => sample.place(axis)), axis))
  }

  found
}

// Divides the limit evenly, so that an argument with endless zeros can't crowd out another's. What
// one argument doesn't need goes to the rest.
fn fair_shares<n>(needs: [Size; n], limit: Size) -> [Size; n] {
  var shares = [Size(0); n], left = limit
  for round in 0..(needs.max() else 0) {
    for axis in 0..n {
      if round < needs[axis] and left > 0 { (shares[axis], left) = (round + 1, left - 1) }
    }
  }

  shares
}

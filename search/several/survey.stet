// Chooses the first inputs of several arguments to try, before anything is known about the
// function.
//
// The points that it proposes may repeat. The trail deals with that.

import arrays
import random { Rng }
import ../domain { Domain, Place }
import ../survey { spread, spread_by_value, spread_over_everyday_sizes }
import ./points { Point, combinations }

must only panic explicitly

// The three ways in which one argument's samples are spread.
type Spacing = by_place | by_value | everyday

// Returns about `count` points that are spread over the domains.
internal fn survey<n>(domains: [Domain; n], count: Size, edit rng: Rng) -> List<Point<n>> {
  if has_at_most(domains, count) { return combinations(arrays.map(domains, every_place), 0) }
  scatter(domains, count, edit rng)
}

// Says whether there are no more than `count` possible inputs, whose number may not fit any
// integer.
fn has_at_most<n>(domains: [Domain; n], count: Size) -> Bool {
  var room = i128(count)
  for domain in domains { room /= i128(domain.last) - domain.first + 1 }
  room > 0
}

fn every_place(domain: Domain) -> List<Place> {
  var places = List<Place>()
  for place in domain.first..=domain.last { places.push(place) }
  places
}

// Returns `count` points in a random order. In three quarters of them, all the arguments have the
// same spacing, or too few would have four of an everyday size. The rest mix the spacings.
fn scatter<n>(domains: [Domain; n], count: Size, edit rng: Rng) -> List<Point<n>> {
  claim result.size == count

  var points = List.filled(count, [Place(0); n])
  alike = count / 4 * 3
  for axis, domain in domains {
    var places = column(domain, count - alike, edit rng)
    rng.shuffle(edit places)
    places.append(column(domain, alike, edit rng))
    for at in 0..count { points[at][axis] = places[at] }
  }

  rng.shuffle(edit points)
  points
}

// Returns `count` places, with a third for each spacing in turn, and each third in a random order.
fn column(domain: Domain, count: Size, edit rng: Rng) -> List<Place> {
  claim result.size == count

  var places = spaced(domain, :by_place, count - count / 3 * 2, edit rng)
  places.append(spaced(domain, :by_value, count / 3, edit rng))
  places.append(spaced(domain, :everyday, count / 3, edit rng))
  places
}

fn spaced(domain: Domain, spacing: Spacing, count: Size, edit rng: Rng) -> List<Place> {
  claim result.size == count

  var found = match spacing {
    :by_place => spread(domain.first, domain.last, count, edit rng)
    :by_value => spread_by_value(domain, count, edit rng)
    :everyday => spread_over_everyday_sizes(domain, count, edit rng)
  }

  // A domain may have few floats, or few of an everyday size.
  while found.size < count {
    found.append(spread(domain.first, domain.last, count - found.size, edit rng))
  }

  rng.shuffle(edit found)
  found[..count].map(place => domain.nearest(place))
}

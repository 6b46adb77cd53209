// Chooses the first inputs of several arguments to try, before anything is known about the
// function.
//
// The points that it proposes may repeat. The trail deals with that.

import random { Rng }
import ../domain { Domain, Place, opposite, place_of }
import ../survey { either_side, landmarks, spread, spread_by_value, spread_over_everyday_sizes }
import ./points { Point, combinations, moved, per_axis }

must only panic explicitly

const line_size = 64

// The three ways in which one argument's samples are spread.
type Spacing = by_place | by_value | everyday

// Returns points that give all of each argument's domain a like chance: five sixths of `count`, and
// another third along lines.
internal fn survey<n>(domains: [Domain; n], count: Size, edit rng: Rng) -> List<Point<n>> {
  if has_at_most(domains, count) {
    return combinations(per_axis<List<Place>, n>(axis => every_place(domains[axis])), 0)
  }

  var points = on_sides(domains, count / 6, edit rng)
  points.append(scatter(domains, count / 3 * 2, edit rng))
  points.append(along_lines(domains, count / 3, edit rng))
  points
}

// Returns points that crowd where faults are likeliest: the last sixth of `count`, and the
// landmarks.
internal fn suspects<n>(domains: [Domain; n], count: Size, edit rng: Rng) -> List<Point<n>> {
  on_diagonals(domains, count / 6, edit rng) + at_landmarks(domains, edit rng)
}

// Says whether there are no more than `count` possible inputs, whose number may not fit any
// integer.
fn has_at_most<n>(domains: [Domain; n], count: Size) -> Bool {
  var room = i128(count)
  for domain in domains { room /= i128(domain.last) - domain.first + 1 }
  room > 0
}

fn every_place(domain: Domain) -> List<Place> {
  var places = List<Place>()
  for place in domain.first..=domain.last { places.push(place) }
  places
}

// Returns `count` points in a random order. In three quarters of them, all the arguments have the
// same spacing, or too few would have four of an everyday size. The rest mix the spacings.
fn scatter<n>(domains: [Domain; n], count: Size, edit rng: Rng) -> List<Point<n>> {
  claim result.size == count

  var points = List.filled(count, [Place(0); n])
  alike = count / 4 * 3
  for axis, domain in domains {
    var places = column(domain, count - alike, edit rng)
    rng.shuffle(edit places)
    places.append(column(domain, alike, edit rng))
    for at in 0..count { points[at][axis] = places[at] }
  }

  rng.shuffle(edit points)
  points
}

// Returns `count` places, with a third for each spacing in turn, and each third in a random order.
fn column(domain: Domain, count: Size, edit rng: Rng) -> List<Place> {
  claim result.size == count

  var places = spaced(domain, :by_place, count - count / 3 * 2, edit rng)
  places.append(spaced(domain, :by_value, count / 3, edit rng))
  places.append(spaced(domain, :everyday, count / 3, edit rng))
  places
}

fn spaced(domain: Domain, spacing: Spacing, count: Size, edit rng: Rng) -> List<Place> {
  claim result.size == count

  var found = match spacing {
    :by_place => spread(domain.first, domain.last, count, edit rng)
    :by_value => spread_by_value(domain, count, edit rng)
    :everyday => spread_over_everyday_sizes(domain, count, edit rng)
  }

  // A domain may have few floats of an everyday size, or so few in all that they have to repeat.
  found.append(spread(domain.first, domain.last, max(count - found.size, 0), edit rng))
  if count > 0 and found.is_empty() { panic("a domain has a float") }
  rng.shuffle(edit found)
  var places = List.filled_by(count, at => domain.nearest(found[at % found.size]))
  rng.shuffle(edit places)
  places
}

// Holds arguments at an end or at zero, in every combination, while the others vary. That takes in
// every corner.
fn on_sides<n>(domains: [Domain; n], count: Size, edit rng: Rng) -> List<Point<n>> {
  sides = combinations(per_axis<List<Place?>, n>(axis => ways_to_hold(domains[axis])), none)
  var points = List<Point<n>>()

  // The sides that hold one argument are few and wide, so they get as many as those that hold more.
  for varying in 0..n {
    alike = sides.filter(side => side.count(held => held is none) == varying)
    for side in alike {
      share = if varying == 0 { 1 } else { (count / (n - 1)).ceil_div(alike.size) }
      for point in scatter(domains, share, edit rng) {
        points.push(per_axis(axis => side[axis] else point[axis]))
      }
    }
  }

  points
}

// Returns the places at which to hold an argument, and none for letting it vary.
fn ways_to_hold(domain: Domain) -> List<Place?> {
  var ways: List<Place?> = [domain.first]
  for place in [place_of(-0.0), place_of(0.0), domain.last] {
    ways.push_unique(domain.nearest(place))
  }

  if domain.first < domain.last { ways.push(none) }
  ways
}

// The inputs where one argument follows another, or its opposite, through the values they share.
data Diagonal { leader: Size, follower: Size, is_opposite: Bool, shared: Domain }

// Makes two arguments equal, opposite or nearly so, which is where a difference or a sum cancels.
fn on_diagonals<n>(domains: [Domain; n], count: Size, edit rng: Rng) -> List<Point<n>> {
  found = diagonals(domains)
  var points = List<Point<n>>()
  for Diagonal { leader, follower, is_opposite, shared } in found {
    var narrowed = domains
    narrowed[leader] = shared
    for index, point in scatter(narrowed, count.ceil_div(found.size), edit rng) {
      center = if is_opposite { opposite(point[leader]) } else { point[leader] }

      // A quarter are exact, a quarter are a few steps off, and the rest are off by any amount.
      place = match index % 4 {
        0 => i128(center)
        1 => either_side(center, rng.below(3), edit rng)[rng.below(2)]
        else => either_side(center, rng.between(0, 52), edit rng)[rng.below(2)]
      }

      points.push(moved(point, follower, domains[follower].nearest(place)))
    }
  }

  points
}

fn diagonals<n>(domains: [Domain; n]) -> List<Diagonal> {
  claim every found in result { found.leader < n and found.follower < n }

  var found = List<Diagonal>()
  for leader in 0..n {
    for follower in 0..n {
      if follower == leader { continue }
      for is_opposite in [false, true] {
        reach = if is_opposite { domains[follower].negated() } else { domains[follower] }
        shared = domains[leader].overlap(reach) else continue
        found.push(Diagonal { leader, follower, is_opposite, shared })
      }
    }
  }

  found
}

// Takes one argument from end to end while the others are held, to show the reference's zeros.
fn along_lines<n>(domains: [Domain; n], count: Size, edit rng: Rng) -> List<Point<n>> {
  varying = domains.count(domain => domain.first < domain.last)
  var points = List<Point<n>>()
  for axis, domain in domains {
    if domain.first == domain.last { continue }
    for through in scatter(domains, count.ceil_div(line_size * varying), edit rng) {
      for place in column(domain, line_size - 2, edit rng) + [domain.first, domain.last] {
        points.push(moved(through, axis, place))
      }
    }
  }

  points
}

// Takes each argument to each of its landmarks twice: while the others are scattered, and while
// they are at landmarks too. The subnormal magnitudes have so few floats that only the second pairs
// them.
fn at_landmarks<n>(domains: [Domain; n], edit rng: Rng) -> List<Point<n>> {
  var alone = List<Point<n>>(), together = List<Point<n>>()
  for axis, domain in domains {
    places = Set.of(landmarks(domain, edit rng).map(place => domain.nearest(place))).keys()
    others = scatter(domains, places.size, edit rng)
    together.extend(others[min(together.size, others.size)..])
    rng.shuffle(edit together)
    for at, place in places {
      alone.push(moved(others[at], axis, place))
      together[at][axis] = place
    }
  }

  alone + together
}

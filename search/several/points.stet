// A point is an input of several arguments, as the place of each.

import ../domain { Domain, Place, place_of }
import ../input { Input }

must only panic explicitly

internal type Point<n> = [Place; n]

// Makes an item for each argument, in order.
internal inline fn per_axis<T: Copy + Owned, n>(make: fn(Int) -> T) -> [T; n] {
  var items = [make(0); n]
  for axis in 1..n { items[axis] = make(axis) }
  items
}

internal fn is_inside<n>(input: [F64; n], domains: [Domain; n]) -> Bool {
  claim result == input.is_within(domains)

  for axis in 0..n {
    if not domains[axis].has(input[axis]) { return false }
  }

  true
}

internal fn point_of<n>(input: [F64; n]) -> Point<n> {
  claim every axis in 0..n { result[axis] == place_of(input[axis]) }

  per_axis(axis => place_of_finite(input[axis]))
}

internal fn place_of_finite(x: F64) -> Place {
  Place.of(place_of(x)) else panic("a search only tries finite floats")
}

// Returns the point with one argument changed.
internal fn moved<n>(take point: Point<n>, axis: Size, place: Place) -> Point<n> {
  require axis < n

  point[axis] = place
  point
}

// Returns every way to pick one of the choices for each argument.
internal fn combinations<T: Plain, n>(choices: [List<T>; n], filler: T) -> List<[T; n]> {
  var found: List<[T; n]> = [[filler; n]]
  for axis in 0..n {
    var longer = List<[T; n]>()
    for picked in found {
      for choice in choices[axis] {
        var next = picked
        next[axis] = choice
        longer.push(next)
      }
    }

    found = longer
  }

  found
}

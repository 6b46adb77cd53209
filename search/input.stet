// What a function is run on, which is one float or an array of them, with one for each argument.

import type_parts { Array }
import ../arithmetic/pair { Pair }
import ./domain { Domain, Place, float_at, place_of }

must only panic explicitly

pub trait Input: Plain {
  type Pairs
  type Places: Key + Ordered + Plain

  // A domain for each argument.
  type Domains: Plain + Equal

  // Where a search asks to look, which is a place for each argument. It may be outside the domains.
  type Point: Plain
  const arity: Size

  // Says that each argument is in its own domain.
  spec is_within(self, domains: Self.Domains) -> Bool

  // Returns the input at a point, with any argument that's outside its domain at the nearer end.
  nearest_to(point: Self.Point, domains: Self.Domains) -> Self uses nothing

  // An axis is an argument's position, from 0.
  argument(self, axis: Size) -> F64 uses nothing
    require axis < Self.arity

  // What the reference is given.
  pairs(self) -> Self.Pairs uses nothing

  // The place of each argument. Inputs are ordered by these.
  places(self) -> Self.Places uses nothing

  // The largest argument, ignoring signs.
  magnitude(self) -> F64 uses nothing

  // Each float in the text is the same one when it's pasted into a program.
  literal(self) -> Text uses nothing
}

pub F64 is Input {
  Pairs = Pair
  Places = Int
  Domains = Domain
  Point = i128
  arity = 1

  spec fn is_within(self, domain: Domain) -> Bool { domain.has(self) }

  fn nearest_to(place: i128, domain: Domain) -> F64 { float_at(domain.nearest(place)) }

  fn argument(self, _axis: Size) -> F64 { self }

  fn pairs(self) -> Pair { Pair(self) }

  fn places(self) -> Int { place_of(self) }

  fn magnitude(self) -> F64 { @abs() }

  // Plain interpolation writes a whole number as an integer, which has no -0, and is refused unless
  // a float equals it exactly.
  fn literal(self) -> Text {
    if place_of(self) == -1 { return "-0.0" }
    text = "{self}"
    if @is_finite() and not text.has('.') and not text.has('e') { text + ".0" } else { text }
  }
}

// Only arrays of F64 are used, but a line can't name the type of an array's items.
pub Array<T: Number + Float, n> is Input {
  Pairs = [Pair; n]
  Places = [Int; n]
  Domains = [Domain; n]
  Point = [Place; n]
  arity = n

  spec fn is_within(self, domains: [Domain; n]) -> Bool {
    every axis in 0..n { domains[axis].has(F64(self[axis])) }
  }

  fn nearest_to(point: [Place; n], domains: [Domain; n]) -> [T; n] {
    claim result.is_within(domains)
    claim every axis in 0..n {
      place_of(F64(result[axis])) == domains[axis].nearest(point[axis])
    }

    var input = [T(0.0); n]
    for axis in 0..n {
      input[axis] = T(float_at(domains[axis].nearest(point[axis])))
    }

    input
  }

  fn argument(self, axis: Size) -> F64 { F64(self[axis]) }

  fn pairs(self) -> [Pair; n] {
    claim every axis in 0..n { identical(result[axis], Pair(F64(self[axis]))) }

    var pairs = [Pair(0.0); n]
    for axis in 0..n { pairs[axis] = Pair(F64(self[axis])) }
    pairs
  }

  fn places(self) -> [Int; n] {
    claim every axis in 0..n { result[axis] == place_of(F64(self[axis])) }

    var places = [0; n]
    for axis in 0..n { places[axis] = place_of(F64(self[axis])) }
    places
  }

  fn magnitude(self) -> F64 {
    claim every x in self { not (F64(x).abs() > result) }
    claim result == 0.0 or any x in self { F64(x).abs() == result }

    var largest = 0.0
    for x in self {
      if F64(x).abs() > largest { largest = F64(x).abs() }
    }

    largest
  }

  fn literal(self) -> Text { "({@map(x => F64(x).literal()).join(", ")})" }
}

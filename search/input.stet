// What a function is run on, which is one float or an array of them, with one for each argument.

import type_parts { Array }
import ../arithmetic/pair { Pair }
import ./domain { place_of }

must only panic explicitly

pub trait Input: Plain {
  type Pairs
  type Places: Key + Ordered + Plain
  const arity: Size

  // An axis is an argument's position, from 0.
  argument(self, axis: Size) -> F64 uses nothing
    require axis < Self.arity

  // What the reference is given.
  pairs(self) -> Self.Pairs uses nothing

  // The place of each argument. Inputs are ordered by these.
  places(self) -> Self.Places uses nothing

  // The largest argument, ignoring signs.
  magnitude(self) -> F64 uses nothing

  // Each float in the text is the same one when it's pasted into a program.
  literal(self) -> Text uses nothing
}

pub F64 is Input {
  Pairs = Pair
  Places = Int
  arity = 1

  fn argument(self, _axis: Size) -> F64 { self }

  fn pairs(self) -> Pair { Pair(self) }

  fn places(self) -> Int { place_of(self) }

  fn magnitude(self) -> F64 { @abs() }

  // Plain interpolation writes a whole number as an integer, which has no -0, and is refused unless
  // a float equals it exactly.
  fn literal(self) -> Text {
    if place_of(self) == -1 { return "-0.0" }
    text = "{self}"
    if @is_finite() and not text.has('.') and not text.has('e') { text + ".0" } else { text }
  }
}

// Only arrays of F64 are used, but a line can't name the type of an array's items.
pub Array<T: Number, n> is Input {
  Pairs = [Pair; n]
  Places = [Int; n]
  arity = n

  fn argument(self, axis: Size) -> F64 { F64(self[axis]) }

  fn pairs(self) -> [Pair; n] {
    claim every axis in 0..n { identical(result[axis], Pair(F64(self[axis]))) }

    var pairs = [Pair(0.0); n]
    for axis in 0..n { pairs[axis] = Pair(F64(self[axis])) }
    pairs
  }

  fn places(self) -> [Int; n] {
    claim every axis in 0..n { result[axis] == place_of(F64(self[axis])) }

    var places = [0; n]
    for axis in 0..n { places[axis] = place_of(F64(self[axis])) }
    places
  }

  fn magnitude(self) -> F64 {
    claim every x in self { not (F64(x).abs() > result) }
    claim result == 0.0 or any x in self { F64(x).abs() == result }

    var largest = 0.0
    for x in self {
      if F64(x).abs() > largest { largest = F64(x).abs() }
    }

    largest
  }

  fn literal(self) -> Text { "({@map(x => F64(x).literal()).join(", ")})" }
}

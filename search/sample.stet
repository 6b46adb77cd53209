// Runs a function and its reference at one input.

import ../arithmetic/pair { Pair }
import ./domain { place_of }
import ./steps { Error, error_between }

must only panic explicitly

// What the function gave for one input, beside the rounded reference.
pub type Sample { pub readonly input: F64, pub readonly actual: F64, pub readonly expected: F64 }

pub Sample is Shown {
  fn text(self) -> Text {
    verdict = if @error() is some(error) { "{error}" } else { "unjudged" }
    "at {exact_text(@input)}, got {exact_text(@actual)} for {exact_text(@expected)} ({verdict})"
  }
}

// Both functions have to be pure, so that the same input always gives the same sample.
pub fn measure(
  function: pure fn(F64) -> F64 uses nothing,
  reference: pure fn(Pair) -> Pair uses nothing,
  input: F64,
) -> Sample {
  claim identical(result.input, input) and identical(result.actual, function(input))
  claim identical(result.expected, reference(Pair(input)).high)

  Sample { input, actual: function(input), expected: reference(Pair(input)).rounded() }
}

// Says that running both functions at the sample's input gives its two floats again, bit for bit.
pub spec fn Sample.is_reproduced_by(
  self,
  function: pure fn(F64) -> F64 uses nothing,
  reference: pure fn(Pair) -> Pair uses nothing,
) -> Bool {
  identical(@actual, function(@input)) and identical(@expected, reference(Pair(@input)).high)
}

internal spec fn Sample.is_among(self, samples: [Sample]) -> Bool {
  any sample in samples { identical(sample, self) }
}

// Says that the samples are in order of their inputs, and that no two have the same one.
internal spec fn is_in_order(samples: [Sample]) -> Bool {
  every later in 0..samples.size {
    every earlier in 0..later { samples[earlier].place() < samples[later].place() }
  }
}

// Returns none if the reference was NaN.
pub fn Sample.error(self) -> Error? {
  claim result == error_between(@actual, @expected)

  error_between(@actual, @expected)
}

// Orders samples by their errors. One that's unjudged ranks below all others.
pub fn Sample.rank(self) -> i128 {
  claim if @error() is some(error) { result == error.rank() } else { result < 0 }

  if @error() is some(error) { error.rank() } else { -1 }
}

internal fn Sample.place(self) -> Int { place_of(@input) }

// How many places apart the two inputs are.
internal fn Sample.distance_to(self, other: Sample) -> u64 {
  u64((i128(@place()) - other.place()).abs())
}

// Returns text that's the same float when it's pasted into a program. Plain interpolation writes a
// whole number as an integer, which has no -0, and is refused unless a float equals it exactly.
internal fn exact_text(x: F64) -> Text {
  if place_of(x) == -1 { return "-0.0" }
  text = "{x}"
  if x.is_finite() and not text.has('.') and not text.has('e') { text + ".0" } else { text }
}

// Runs a function and its reference at one input.

import ../arithmetic/pair { Pair }
import ./domain { place_of }
import ./input { Input }
import ./steps { Error, error_between }

must only panic explicitly

// What the function gave for one input, beside the rounded reference.
pub type Sample<In: Plain = F64> {
  pub readonly input: In,
  pub readonly actual: F64,
  pub readonly expected: F64,
}

pub Sample<In: Input> is Shown {
  fn text(self) -> Text {
    verdict = if @error() is some(error) { "{error}" } else { "unjudged" }
    "at {@input.literal()}, got {@actual.literal()} for {@expected.literal()} ({verdict})"
  }
}

// Both functions have to be pure, so that the same input always gives the same sample.
pub fn measure<In: Input>(
  function: pure fn(In) -> F64 uses nothing,
  reference: pure fn(In.Pairs) -> Pair uses nothing,
  input: In,
) -> Sample<In> {
  claim identical(result.input, input) and identical(result.actual, function(input))
  claim identical(result.expected, reference(input.pairs()).high)

  Sample { input, actual: function(input), expected: reference(input.pairs()).rounded() }
}

// Says that running both functions at the sample's input gives its two floats again, bit for bit.
pub spec fn Sample.is_reproduced_by<In: Input>(
  self,
  function: pure fn(In) -> F64 uses nothing,
  reference: pure fn(In.Pairs) -> Pair uses nothing,
) -> Bool {
  identical(@actual, function(@input)) and identical(@expected, reference(@input.pairs()).high)
}

internal spec fn Sample.is_among(self, samples: [Sample<In>]) -> Bool {
  any sample in samples { identical(sample, self) }
}

// Says that the samples are in order of their inputs, and that no two have the same one.
internal spec fn is_in_order<In: Input>(samples: [Sample<In>]) -> Bool {
  every later in 0..samples.size {
    every earlier in 0..later {
      samples[earlier].input.places() < samples[later].input.places()
    }
  }
}

// Says that the first sample has the larger error, or the same error and the lower input.
internal spec fn is_listed_before<In: Input>(a: Sample<In>, b: Sample<In>) -> Bool {
  a.rank() > b.rank() or (a.rank() == b.rank() and a.input.places() < b.input.places())
}

// Returns none if the reference was NaN.
pub fn Sample.error(self) -> Error? {
  claim result == error_between(@actual, @expected)

  error_between(@actual, @expected)
}

// Orders samples by their errors. One that's unjudged ranks below all others.
pub fn Sample.rank(self) -> i128 {
  claim if @error() is some(error) { result == error.rank() } else { result < 0 }

  if @error() is some(error) { error.rank() } else { -1 }
}

// The reverse of `rank`, for sorting the worst first.
internal fn Sample.mildness(self) -> i128 { -1 - @rank() }

// The place of one argument, which is the first unless another is named.
internal fn Sample.place<In: Input>(self, axis: Size = 0) -> Int {
  require axis < In.arity

  place_of(@input.argument(axis))
}

// How many places apart the two inputs are, in one argument.
internal fn Sample.distance_to<In: Input>(self, other: Sample<In>, axis: Size = 0) -> u64 {
  require axis < In.arity

  u64((i128(@place(axis)) - other.place(axis)).abs())
}

// Measures errors in steps from one representable float to the next, and ranks them.

must only panic explicitly

const sign_bit: u64 = 1 << 63

// How far a result is from its rounded reference. The cases go from the mildest to the worst.
pub type Error =
  | steps(u64)
  | nan_for_infinity  // The result is NaN, and the reference is infinite.
  | non_finite        // The result is NaN or infinite, and the reference is finite.

pub Error is Shown {
  fn text(self) -> Text {
    match self {
      :steps(1) => "1 step"
      :steps(count) => "{"{count}".with_commas()} steps"
      :nan_for_infinity => "NaN for infinity"
      :non_finite => "non-finite"
    }
  }
}

// Returns the error of a result, or none if the reference is NaN and so can't judge it.
pub fn error_between(actual: F64, reference: F64) -> Error? {
  claim (result is none) == reference.is_nan()
  claim (result == :non_finite) == (reference.is_finite() and not actual.is_finite())
  claim (result == :nan_for_infinity)
    == (actual.is_nan() and not reference.is_finite() and not reference.is_nan())

  claim (result == :steps(0)) == (actual == reference)
  claim if actual.is_finite() and reference.is_finite() {
    result is some(:steps(count))
      and count == (steps_from_zero(actual) - steps_from_zero(reference)).abs()
  }

  // An infinite reference is one step past the largest float.
  claim if not reference.is_finite() and not reference.is_nan() and not actual.is_nan() {
    result is some(:steps(count))
      and count == (steps_from_zero(actual) - steps_from_zero(reference)).abs()
  }

  if reference.is_nan() { return none }
  if reference.is_finite() and not actual.is_finite() { return :non_finite }
  if actual.is_nan() { return :nan_for_infinity }
  :steps(steps_between(actual, reference))
}

// Apart from the sign, a float's bits count the floats between it and zero.
fn steps_between(a: F64, b: F64) -> u64 {
  a_size = a.bits() & ~sign_bit
  b_size = b.bits() & ~sign_bit
  if (a.bits() < sign_bit) != (b.bits() < sign_bit) { return a_size + b_size }
  if a_size > b_size { a_size - b_size } else { b_size - a_size }
}

// The standard library's numbering of the floats in order, with its two zeros made into one.
spec fn steps_from_zero(x: F64) -> Int {
  if x.ordered_bits() >= 1 << 63 {
    x.ordered_bits() - (1 << 63)
  } else {
    x.ordered_bits() + 1 - (1 << 63)
  }
}

// Returns a number that's larger for a worse error, to sort or compare by.
pub fn Error.rank(self) -> i128 {
  claim result >= 0

  match self {
    :steps(count) => i128(count)
    :nan_for_infinity => 1 << 64
    :non_finite => (1 << 64) + 1
  }
}

pub proof fn non_finite_outranks_all(other: Error) {
  claim other == :non_finite or Error.non_finite.rank() > other.rank()
}

pub proof fn nan_for_infinity_outranks_steps(count: u64) {
  claim Error.nan_for_infinity.rank() > Error.steps(count).rank()
}

pub proof fn more_steps_rank_higher(a: u64, b: u64) {
  claim (Error.steps(a).rank() > Error.steps(b).rank()) == (a > b)
}

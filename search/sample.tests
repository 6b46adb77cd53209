fn plus_one_minus_one(input: F64) -> Sample { measure(x => (x + 1.0) - 1.0, x => x, input) }

expect plus_one_minus_one(0.5).error() == :steps(0)
expect "{plus_one_minus_one(0.1)}" == "at 0.1, got 0.10000000000000009 for 0.1 (6 steps)"

test "an input that the reference can't judge ranks below an exact result" {
  unjudged = measure(x => x, x => x.sqrt(), -1.0)
  expect "{unjudged}" == "at -1.0, got -1.0 for NaN (unjudged)"
  expect unjudged.rank() < plus_one_minus_one(0.5).rank()
}

test "a printed input reads back as the same float" (bits: u64) {
  input = each(F64.from_bits(bits), -0.0)
  if input.is_finite() { expect input.literal().to_float()?.bits() == input.bits() }
}

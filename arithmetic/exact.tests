// Helpers that judge a pair by exact arithmetic on big integers.

import big { Integer }
import ./pair { Pair }

// Every finite float is a whole number of units of 2^-1074.
pub const unit_bits = 1_074

pub fn units(x: Pair) -> Integer { float_units(x.high).add(float_units(x.low)) }

fn float_units(x: F64) -> Integer {
  (fraction, exponent) = x.frexp()
  digits = Integer.from_float(fraction.ldexp(53)) else panic("{x} isn't finite")
  digits.shl(exponent + unit_bits).shr(53)
}

// Says whether the two agree to this many bits.
pub fn agree(found: Integer, exact: Integer, bits: Size) -> Bool {
  found.sub(exact).abs().shl(bits).compare(exact.abs()) <= 0
}

pub fn is_same_float(a: F64, b: F64) -> Bool { a.bits() == b.bits() or (a.is_nan() and b.is_nan()) }

pub fn is_well_formed(x: Pair) -> Bool {
  if x.high.is_finite() { x.high + x.low == x.high } else { x.low == 0.0 }
}

// The expected halves that the tests give this were worked out to 3,000 bits by Python's mpmath.
pub fn expect_near(found: Pair, high: F64, low: F64, bits: Size = 102) {
  expect is_well_formed(found)
  expect agree(units(found), float_units(high).add(float_units(low)), bits)
}

pub fn expect_rounds_to(found: Pair, expected: F64) {
  expect is_same_float(found.rounded(), expected) and is_well_formed(found)
}

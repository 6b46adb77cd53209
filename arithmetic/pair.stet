// Arithmetic on pairs of floats ("double-double"), with about 32 significant digits.
//
// A pair has the range of an F64, and treats infinities, NaNs and the sign of zero as an F64 does.
// Below about 1e-292 the low half runs out of room, and the extra digits fade away.

import big { Integer }

part exponential, trigonometry

must only panic explicitly

// The number high + low, where high is that sum rounded to the nearest F64. If high isn't finite,
// low is 0. That makes the order of the fields the order of the numbers.
//
// This isn't a `vector`, because `+` would then add the halves separately and drop the carry.
pub type Pair { pub readonly high: F64, pub readonly low: F64 }

pub Pair is Equal, Ordered

pub Pair is Shown {
  fn text(self) -> Text {
    if @low < 0.0 { "{@high} - {-@low}" } else { "{@high} + {@low.abs()}" }
  }
}

// Wide enough for the product or the quotient of any two floats.
type Exponent = Int where -4_000 <= it <= 4_000

const one = Pair(1.0)

// Holds exactly this float. For a tenth, write `Pair(1.0).div(Pair(10.0))` and not `Pair(0.1)`.
pub fn Pair.new(x: F64) -> Pair { Pair { high: x, low: 0.0 } }

// Returns the nearest F64.
pub fn Pair.rounded(self) -> F64 { @high }

pub fn Pair.neg(self) -> Pair { Pair { high: -@high, low: -@low } }

pub fn Pair.abs(self) -> Pair {
  if @high < 0.0 { @neg() } else { Pair { high: @high.abs(), low: @low } }
}

pub fn Pair.add(self, other: Pair) -> Pair {
  sum = unscaled_sum(self, other)
  if is_finite_nonzero(sum.high) { return sum }
  if not @high.is_finite() or not other.high.is_finite() { return Pair(@high + other.high) }

  // Only the sum of two negative zeros is a negative zero.
  if sum.high == 0.0 {
    return Pair(if @high == 0.0 { @high + other.high } else { 0.0 })
  }

  // The high halves overflowed, but the low ones may bring the sum back in range.
  unscaled_sum(@scaled(-2), other.scaled(-2)).scaled(2)
}

pub fn Pair.sub(self, other: Pair) -> Pair { @add(other.neg()) }

pub fn Pair.mul(self, other: Pair) -> Pair {
  estimate = @high * other.high
  if 1e-270 < estimate.abs() < 1e300 { return unscaled_product(self, other) }
  if not is_finite_nonzero(@high) or not is_finite_nonzero(other.high) { return Pair(estimate) }

  // Near either end of the range, the work is done near 1, so that it's only rounded once.
  (a, a_exponent) = @split()
  (b, b_exponent) = other.split()
  unscaled_product(a, b).scaled(a_exponent + b_exponent)
}

pub fn Pair.div(self, divisor: Pair) -> Pair {
  if not is_finite_nonzero(@high) or not is_finite_nonzero(divisor.high) {
    return Pair(@high / divisor.high)
  }

  // This is long division, in which each digit is a float.
  (a, a_exponent) = @split()
  (b, b_exponent) = divisor.split()
  first = a.high / b.high
  remainder = a.sub(b.mul(Pair(first)))
  second = remainder.high / b.high
  third = remainder.sub(b.mul(Pair(second))).high / b.high
  exact_sum(first, second).add(Pair(third)).scaled(a_exponent - b_exponent)
}

pub fn Pair.sqrt(self) -> Pair {
  if @high < 0.0 or not is_finite_nonzero(@high) { return Pair(@high.sqrt()) }
  half_exponent = @high.frexp().1 / 2
  square = @scaled(-2 * half_exponent)
  estimate = square.high.sqrt()
  correction = square.sub(exact_product(estimate, estimate)).high / (2.0 * estimate)

  // A float's root is already rounded correctly, even where it's too near a tie for a pair to tell.
  root = if @low == 0.0 {
    rounding_to(estimate, correction)
  } else {
    exact_sum(estimate, correction)
  }

  root.scaled(half_exponent)
}

// Raises this to a whole power. It loses about as many digits as the power has, up to three.
pub fn Pair.powi(self, power: i32) -> Pair {
  // Each squaring doubles the error so far, so past this size logarithms are more accurate.
  size = Int(power).abs()
  if size > 2_048 { return @pow(Pair(F64(power))) }

  // The base goes in before the squaring, so that only the last product can be too small to have a
  // low half. Otherwise a result near the bottom of the range would be rounded twice.
  base = if power < 0 { one.div(self) } else { self }
  var product = one
  for bit in reverse 0..64 - Int(u64(size).leading_zeros()) {
    product = product.mul(if (size >> bit) % 2 == 1 { product.mul(base) } else { product })
  }

  product
}

fn is_finite_nonzero(x: F64) -> Bool { x.is_finite() and x != 0.0 }

// Dekker's sum, which is exact unless it overflows.
fn exact_sum(a: F64, b: F64) -> Pair {
  high = a + b
  Pair { high, low: if a.abs() >= b.abs() { b - (high - a) } else { a - (high - b) } }
}

// This is exact unless it overflows, or its low half underflows.
fn exact_product(a: F64, b: F64) -> Pair {
  high = a * b
  Pair { high, low: a.mul_add(b, -high) }
}

// The low halves get an exact sum too, so the result stays accurate when the high halves cancel.
fn unscaled_sum(a: Pair, b: Pair) -> Pair {
  highs = exact_sum(a.high, b.high)
  lows = exact_sum(a.low, b.low)
  partial = exact_sum(highs.high, highs.low + lows.high)
  exact_sum(partial.high, partial.low + lows.low)
}

fn unscaled_product(a: Pair, b: Pair) -> Pair {
  highs = exact_product(a.high, b.high)
  crossed = a.low.mul_add(b.high, a.high.mul_add(b.low, a.low * b.low))
  exact_sum(highs.high, highs.low + crossed)
}

// Makes a pair whose high half is known to be right, though its low half may have been rounded up
// to a tie that would go the other way.
fn rounding_to(high: F64, low: F64) -> Pair {
  Pair { high, low: if high + low == high { low } else { low.nextafter(0.0) } }
}

// Returns a fraction whose size is from 0.5 to 1, and the power of two that it's multiplied by.
fn Pair.split(self) -> (Pair, Int) {
  claim -1_100 <= result.1 <= 1_100

  exponent = @high.frexp().1
  (@scaled(-exponent), exponent)
}

// Multiplies by 2^exponent.
fn Pair.scaled(self, exponent: Exponent) -> Pair {
  high = @high.ldexp(exponent)
  if not high.is_finite() { return Pair(high) }
  lost = @high - high.ldexp(-exponent)
  if lost == 0.0 { return rounding_to(high, @low.ldexp(exponent)) }

  // The result is subnormal. If the high half fell on a tie, then the low half decides it.
  is_tie = lost.abs().ldexp(exponent + 1_075) == 1.0
  if is_tie and lost.sign() == @low.sign() { return Pair(high + 5e-324.copysign(lost)) }
  Pair(high)
}

// Exponentials, logarithms and powers of pairs.

part of pair

// ln 2 has a third part, since it's multiplied by as much as 1,075.
const ln_2_parts = [0.6931471805599453, 2.3190468138462996e-17, 5.707708438416212e-34]

// 1/0!, 1/1!, 1/2! and so on, as far as any of the series needs.
const inverse_factorials: List<Pair> = List.filled_by(30, inverse_factorial)

fn inverse_factorial(n: Int) -> Pair {
  var factorial = one
  for factor in 2..=n { factorial = factorial.mul(Pair(F64(factor))) }
  one.div(factorial)
}

pub fn Pair.exp(self) -> Pair {
  // With any more doublings than this, the result is 0 or infinite.
  doublings = (@high / ln_2_parts[0]).round().to_int(-1_100, 1_100) else return Pair(@high.exp())
  one.add(expm1_near_zero(@add_ln_2_times(-F64(doublings)))).scaled(doublings)
}

// Returns e^x - 1, with all its digits even when x is near 0.
pub fn Pair.expm1(self) -> Pair {
  if @high.abs() < 0.35 { expm1_near_zero(self) } else { @exp().sub(one) }
}

pub fn Pair.ln(self) -> Pair {
  if @high < 0.0 or not is_finite_nonzero(@high) { return Pair(@high.ln()) }

  // The fraction is kept around 1, so that nothing cancels when the number itself is near 1.
  (fraction, exponent) = @high.frexp()
  doublings = if fraction < 0.7 { exponent - 1 } else { exponent }
  log1p_near_zero(@scaled(-doublings).sub(one)).add_ln_2_times(F64(doublings))
}

// Returns ln(1 + x), with all its digits even when x is near 0.
pub fn Pair.log1p(self) -> Pair {
  if @high.abs() < 0.3 { log1p_near_zero(self) } else { one.add(self).ln() }
}

// Raises this to any power. A very large or small result has up to three fewer correct digits.
pub fn Pair.pow(self, power: Pair) -> Pair {
  is_whole = power.high % 1.0 == 0.0 and power.low % 1.0 == 0.0
  size = if is_finite_nonzero(@high) and is_finite_nonzero(power.high) {
    if @high < 0.0 and not is_whole { return Pair(F64.nan()) }
    power.mul(@abs().ln()).exp()
  } else {
    // An infinite power depends on which side of 1 the base is on, which the low half may decide.
    base = if @high.abs() == 1.0 { @high.nextafter(@high + @low.sign()) } else { @high }
    Pair(base.pow(power.high).abs())
  }

  is_odd = is_whole and (power.high % 2.0 != 0.0) != (power.low % 2.0 != 0.0)
  if is_odd and 1.0.copysign(@high) < 0.0 { size.neg() } else { size }
}

fn Pair.add_ln_2_times(self, count: F64) -> Pair {
  var sum = self
  for ln_2_part in ln_2_parts { sum = sum.add(exact_product(count, ln_2_part)) }
  sum
}

// The Taylor series, for sizes up to 0.36.
fn expm1_near_zero(x: Pair) -> Pair {
  if x.high == 0.0 { return x }
  var sum = Pair(0.0)
  for n in reverse 2..24 { sum = sum.mul(x).add(inverse_factorials[n]) }
  x.add(x.mul(x).mul(sum))
}

// One step of Newton's method doubles the digits of a float's estimate.
fn log1p_near_zero(x: Pair) -> Pair {
  if x.high == 0.0 { return x }
  estimate = Pair(x.high.log1p())
  reached = expm1_near_zero(estimate)
  estimate.add(x.sub(reached).div(one.add(reached)))
}

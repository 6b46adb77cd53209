// Trigonometry on pairs, for angles of any size.

part of pair

// An angle is reduced in fixed point, and keeps this many bits after the point. That leaves a full
// pair of digits even where the angle is as near to a multiple of pi / 2 as a pair can be.
const reduced_bits = 320

// This covers the bits before the point in the largest angle, and then the ones above.
const half_pi_bits = 1_500

// Machin's formula, times 2^half_pi_bits. Only its last dozen bits are spoiled by rounding.
const fixed_half_pi = fixed_arccot(5).mul_int(8).sub(fixed_arccot(239).mul_int(2))

type QuarterTurns = Int where 0 <= it <= 3

pub fn Pair.pi() -> Pair {
  Pair { high: 3.141592653589793, low: 1.2246467991473532e-16 }
}

pub fn Pair.sin(self) -> Pair {
  (quarter_turns, rest) = @reduced()
  sin_after(quarter_turns, rest)
}

pub fn Pair.cos(self) -> Pair {
  (quarter_turns, rest) = @reduced()
  sin_after(quarter_turns + 1, rest)
}

pub fn Pair.tan(self) -> Pair {
  (quarter_turns, rest) = @reduced()
  sin_after(quarter_turns, rest).div(sin_after(quarter_turns + 1, rest))
}

pub fn Pair.atan(self) -> Pair {
  if @high == 0.0 or @high.is_nan() { return self }
  if not @high.is_finite() { return Pair.pi().mul(Pair(0.5.copysign(@high))) }

  // A float's estimate is off by an angle so small that it equals its own tangent.
  estimate = Pair(@high.atan())
  (sin, cos) = (estimate.sin(), estimate.cos())
  estimate.add(@mul(cos).sub(sin).div(@mul(sin).add(cos)))
}

// Returns the sine of an angle of at most pi / 4, plus some quarter turns.
fn sin_after(quarter_turns: Int, angle: Pair) -> Pair {
  value = if quarter_turns % 2 == 0 {
    angle.mul(taylor_sum(angle, 1))
  } else {
    taylor_sum(angle, 0)
  }

  if quarter_turns % 4 < 2 { value } else { value.neg() }
}

// Returns cos(x) if the first factorial is 0!, and sin(x) / x if it's 1!.
fn taylor_sum(x: Pair, first_factorial: Int) -> Pair {
  require 0 <= first_factorial <= 1

  square = x.mul(x)
  var sum = Pair(0.0)
  for n in reverse 0..15 {
    sum = inverse_factorials[2 * n + first_factorial].sub(sum.mul(square))
  }

  sum
}

// Splits an angle into 0 to 3 quarter turns and a rest of at most pi / 4, and drops whole turns.
fn Pair.reduced(self) -> (QuarterTurns, Pair) {
  if not @high.is_finite() { return (0, Pair(F64.nan())) }
  if @high.abs() < 0.785 { return (0, self) }

  // Taking away many quarter turns multiplies the error in pi, so a larger angle needs more bits.
  whole_bits = max(@high.frexp().1, 0)
  bits = whole_bits + reduced_bits
  quarter = fixed_half_pi.shr(half_pi_bits - bits)
  angle = to_fixed_point(@high, bits).add(to_fixed_point(@low, bits))
  count = angle.div_rounded(quarter, :half_even) else panic("pi isn't 0")
  rest = angle.sub(count.mul(quarter)).shr(whole_bits)
  low_bits = count.bit_and(Integer.from_int(3)).to_int() else panic("two bits fit in an Int")
  quarter_turns = QuarterTurns.of(low_bits) else panic("two bits are at most 3")
  (quarter_turns, nearest_pair(rest).scaled(-reduced_bits))
}

// Returns x * 2^bits, rounded down.
fn to_fixed_point(x: F64, bits: Int) -> Integer {
  require 0 <= bits <= half_pi_bits

  (fraction, exponent) = x.frexp()
  digits = Integer.from_float(fraction.ldexp(53)) else panic("the angle is finite")
  shift = exponent - 53 + bits
  if shift >= 0 { digits.shl(shift) } else { digits.shr(-shift) }
}

fn nearest_pair(n: Integer) -> Pair {
  high = n.to_float() else panic("a reduced angle fits in a float")
  low = n.sub(to_fixed_point(high, 0)).to_float() else panic("so does what's left of it")
  exact_sum(high, low)
}

// Returns atan(1 / n) * 2^half_pi_bits, by its series. Each term is at least 4 bits shorter.
fn fixed_arccot(n: u8) -> Integer {
  require n >= 4

  var sum = Integer.from_int(0), power = divided(Integer.from_int(1).shl(half_pi_bits), n)
  for term in 0..half_pi_bits / 4 {
    sum = sum.add(divided(power, 2 * term + 1))
    power = divided(power, -Int(n) * n)
  }

  sum
}

fn divided(n: Integer, divisor: Int) -> Integer {
  n.div_rounded(Integer.from_int(divisor), :half_even) else panic("the divisor isn't 0")
}

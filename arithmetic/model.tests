// A slow and plain model of the real numbers, to judge the pair functions by. It shares no code or
// constant with them, and never overflows or underflows.

import big { Integer }
import random { Rng }
import ./exact { is_same_float, is_well_formed, unit_bits, units }
import ./pair { Pair }

const precision = 320

// The number digits * 2^exponent.
pub data Real { digits: Integer, exponent: Int }

pub fn Real.new(x: Pair) -> Real { Real { digits: units(x), exponent: -unit_bits } }

pub fn whole(n: Int) -> Real { Real { digits: Integer.from_int(n), exponent: 0 } }

// Only results are cut short, so a sum of two pairs is right even if nearly all of it cancels.
fn shortened(digits: Integer, exponent: Int) -> Real {
  if digits.is_zero() { return whole(0) }
  extra = max(digits.magnitude.bit_length() - precision, 0)
  Real { digits: digits.shr(extra), exponent: exponent + extra }
}

// The number's size is below 2 to this power.
fn Real.scale(self) -> Int { @digits.magnitude.bit_length() + @exponent }

fn Real.is_below(self, scale: Int) -> Bool { @digits.is_zero() or @scale() <= scale }

fn Real.doubled(self, times: Int) -> Real { Real { digits: @digits, exponent: @exponent + times } }

fn Real.digits_at(self, exponent: Int) -> Integer { @digits.shl(@exponent - exponent) }

pub fn Real.neg(self) -> Real { Real { digits: @digits.neg(), exponent: @exponent } }

pub fn Real.add(self, other: Real) -> Real {
  exponent = min(@exponent, other.exponent)
  shortened(@digits_at(exponent).add(other.digits_at(exponent)), exponent)
}

pub fn Real.sub(self, other: Real) -> Real { @add(other.neg()) }

pub fn Real.mul(self, other: Real) -> Real {
  shortened(@digits.mul(other.digits), @exponent + other.exponent)
}

pub fn Real.div(self, divisor: Real) -> Real {
  extra = precision + divisor.digits.magnitude.bit_length()
  quotient = @digits.shl(extra).div_rounded(divisor.digits, :half_even) else panic("divided by 0")
  shortened(quotient, @exponent - extra - divisor.exponent)
}

pub fn Real.sqrt(self) -> Real {
  half = @exponent / 2 - precision
  shortened(@digits_at(2 * half).magnitude.sqrt().to_integer(), half)
}

pub fn Real.powi(self, power: Int) -> Real {
  if power < 0 { return whole(1).div(@powi(-power)) }
  if power == 0 { return whole(1) }
  root = @powi(power / 2)
  if power % 2 == 0 { root.mul(root) } else { root.mul(root).mul(self) }
}

// Adds up a series, given how its nth term leads to the next, until the terms don't matter.
fn series(first: Real, next: fn(Real, Int) -> Real) -> Real {
  var sum = first, term = first, n = 1
  while not term.is_below(first.scale() - precision) {
    term = next(term, n)
    sum = sum.add(term)
    n += 1
  }

  sum
}

pub fn Real.expm1(self) -> Real {
  if @is_below(-8) {
    return series(self, (term, n) => term.mul(self).div(whole(n + 1)))
  }

  half = @doubled(-1).expm1()
  half.mul(half.add(whole(2)))
}

pub fn Real.exp(self) -> Real {
  if @digits.negative { whole(1).div(@neg().exp()) } else { @expm1().add(whole(1)) }
}

pub fn Real.log1p(self) -> Real {
  if @is_below(-8) {
    return series(self, (term, n) => term.mul(self).mul(whole(-n)).div(whole(n + 1)))
  }

  if @digits.negative { return @add(whole(1)).ln() }
  @div(@add(whole(1)).sqrt().add(whole(1))).log1p().doubled(1)
}

pub fn Real.ln(self) -> Real {
  excess = @sub(whole(1))
  if excess.digits.negative { excess.neg().div(self).log1p().neg() } else { excess.log1p() }
}

// The largest angle has over 1,000 bits before the point, and all of those cancel.
const turn_bits = 1_600

// 2 pi, by Euler's series pi / 2 = 1 + 1/3 + (1 * 2)/(3 * 5) + ...
const turn = fixed_turn()

fn fixed_turn() -> Integer {
  var sum = Integer.from_int(0), term = Integer.from_int(4).shl(turn_bits)
  for n in 1..=turn_bits {
    sum = sum.add(term)
    term = term.mul_int(n).div_rounded(Integer.from_int(2 * n + 1), :half_even) else panic("odd")
  }

  sum
}

fn Real.without_whole_turns(self) -> Real {
  angle = @digits_at(-turn_bits)
  turns = angle.div_rounded(turn, :half_even) else panic("a turn isn't 0")
  shortened(angle.sub(turns.mul(turn)), -turn_bits)
}

pub fn Real.sin(self) -> Real {
  x = @without_whole_turns()
  series(x, (term, n) => term.mul(x).mul(x).div(whole(-2 * n * (2 * n + 1))))
}

pub fn Real.cos(self) -> Real {
  x = @without_whole_turns()
  series(whole(1), (term, n) => term.mul(x).mul(x).div(whole(-2 * n * (2 * n - 1))))
}

pub fn Real.atan(self) -> Real {
  square = @mul(self)
  if @is_below(-8) {
    return series(self, (term, n) => term.mul(square).mul(whole(1 - 2 * n)).div(whole(1 + 2 * n)))
  }

  @div(square.add(whole(1)).sqrt().add(whole(1))).atan().doubled(1)
}

// Returns the nearest float.
fn Real.rounded(self) -> F64 {
  sign = if @digits.negative { -1.0 } else { 1.0 }
  if @is_below(-1_100) { return sign * 0.0 }
  if @scale() > 1_100 { return sign * F64.infinity() }
  exponent = min(@exponent, 0)
  nearest = @digits_at(exponent).divide_to_float(Integer.from_int(1).shl(-exponent))
  nearest else sign * F64.infinity()
}

// Expects a pair to round to the right float, unless the truth is within `bits` of a tie. It also
// has to have that many right bits, as far as its low half has room for them.
pub fn expect_right(found: Pair, truth: Real, bits: Int) {
  margin = truth.doubled(-bits)
  expect is_well_formed(found)
  expect [truth.sub(margin), truth.add(margin)].any(x => is_same_float(found.high, x.rounded()))
  if found.high.is_finite() and found.high != 0.0 {
    expect Real(found).sub(truth).is_below(max(truth.scale() - bits, 2 - unit_bits))
  }
}

// Returns a pair of either sign whose size is about 2^exponent. Most have a low half.
pub fn pair_of_scale(exponent: Int, edit rng: Rng) -> Pair {
  high = (1.0 + rng.float()).ldexp(exponent) * if rng.below(2) == 0 { 1.0 } else { -1.0 }
  if rng.below(4) == 0 { return Pair(high) }
  Pair(high).add(Pair(high.ldexp(-54) * (rng.float() - 0.5)))
}

// Returns an exponent from anywhere in a float's range, and often one near an end of it or near 0.
pub fn any_exponent(edit rng: Rng) -> Int {
  match rng.below(4) {
    0 => rng.between(-1_074, -960)
    1 => rng.between(990, 1_023)
    2 => rng.between(-60, 10)
    else => rng.between(-1_074, 1_023)
  }
}

test "the model rounds to the nearest float, at both ends of the range" {
  tiniest = Real(Pair(5e-324))
  largest = Real(Pair(F64.max_value()))
  expect whole(1).div(whole(10)).rounded() == 0.1 and whole(2).sqrt().rounded() == 2.0.sqrt()
  expect tiniest.doubled(-1).rounded() == 0.0
  expect tiniest.mul(whole(3)).doubled(-2).rounded() == 5e-324
  expect tiniest.mul(whole(3)).doubled(-1).rounded() == 1e-323
  expect largest.add(whole(1).doubled(969)).rounded() == F64.max_value()
  expect largest.add(whole(1).doubled(970)).rounded() == F64.infinity()
}

// The float that's nearest to the number, and the one that's nearest to what's left.
fn halves(x: Real) -> (F64, F64) { (x.rounded(), x.sub(Real(Pair(x.rounded()))).rounded()) }

// These were worked out by Python's mpmath.
test "the model's exponentials and logarithms match known values" {
  expect halves(Real(Pair(-600.25)).exp()) == (2.0641309109295095e-261, -2.1403995749322006e-280)
  expect halves(Real(Pair(0.349)).expm1()) == (0.4176491903419861, 3.2185756183655524e-18)
  expect halves(Real(Pair(5e-324)).ln()) == (-744.4400719213812, -4.422444340918698e-14)
  expect halves(Real(Pair(-0.299)).log1p()) == (-0.35524739194754695, 8.812488247573539e-18)
}

test "so does its trigonometry" {
  expect halves(Real(Pair(F64.max_value())).sin())
    == (0.004961954789184062, -2.5049377676494104e-19)
  expect halves(Real(Pair(5.319372648326541e255)).cos())
    == (-4.687165924254628e-19, 4.3720557429382733e-36)
  expect halves(Real(Pair(3.0)).atan()) == (1.2490457723982544, -2.196203799612311e-18)
}

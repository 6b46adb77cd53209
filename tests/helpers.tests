// What the tests of several subjects share.

import lostdigits { Domain, Grade, MultiReport, Options, Pair, search2 }
import ../search/regions { Region }

// Each row's two ends, and its grade.
pub fn spans<In: Plain>(table: [Region<In>]) -> List<(F64, F64, Grade)> {
  table.map(row => (row.domain.low(), row.domain.high(), row.grade()))
}

// The grades of all the rows, or of those that have any value from low to high.
pub fn grades<In: Plain>(
  table: [Region<In>],
  low: F64 = F64.min_value(),
  high: F64 = F64.max_value(),
) -> List<Grade> {
  table.filter(row => row.domain.low() <= high and low <= row.domain.high()).map(row => row.grade())
}

pub fn grade_at<In: Plain>(table: [Region<In>], x: F64) -> Grade? {
  table.first_where(row => row.domain.has(x))?.grade()
}

// Returns x, or panics if it's outside. It compares by bits, so that -0.0 is outside a range that
// starts at 0.0.
pub fn only_within(x: F64, low: F64, high: F64) -> F64 {
  is_inside = low.ordered_bits() <= x.ordered_bits() <= high.ordered_bits()
  if is_inside { x } else { panic("{x} is outside") }
}

// The floats from 0.0 up, in steps.
pub fn first_floats(count: Int) -> Domain { Domain(0.0, F64.from_bits(u64(count - 1))) }

// The error, in steps, of `planted_result` against `planted_reference` for a code of up to 500.
// It's none if they leave the input unjudged.
pub fn planted_error(code: u64) -> u64? {
  if code % 5 == 1 { none } else { code.pow(7) }
}

pub fn planted_result(code: u64) -> F64 { F64.from_bits(planted_error(code) else 0) }

pub fn planted_reference(code: u64) -> Pair {
  Pair(if planted_error(code) is none { F64.nan() } else { 0.0 })
}

// Searches a function that loses all its digits at the bad inputs, and is exact at the rest.
pub fn search_bad_where(
  is_bad: pure fn(F64, F64) -> Bool uses nothing,
  domains: [Domain; 2],
  options: Options = Options { neighborhoods: 20 },
) -> MultiReport<2> {
  search2((x, y) => if is_bad(x, y) { 2.0 } else { 1.0 }, (_, _) => Pair(1.0), domains, options)
}

// The slope of ln from 7.3 to x.
pub fn precise_slope(x: Pair) -> Pair {
  start = Pair(7.3)
  if x == start { Pair(1.0).div(x) } else { x.div(start).ln().div(x.sub(start)) }
}

pub fn determinant(a: F64, b: F64, c: F64, d: F64) -> F64 { a * d - b * c }

pub fn determinant_in_pairs(a: Pair, b: Pair, c: Pair, d: Pair) -> Pair { a.mul(d).sub(b.mul(c)) }

// This is 1 - cos x, in a form that doesn't cancel.
pub fn versine_in_pairs(x: Pair) -> Pair { x.div(Pair(2.0)).sin().powi(2).mul(Pair(2.0)) }

// This collapses where x is a multiple of 2π, whatever a is, and is accurate halfway between those.
pub fn search_scaled_versine(options: Options) -> MultiReport<2> {
  search2(
    (x, a) => a * (1.0 - x.cos()),
    (x, a) => versine_in_pairs(x).mul(a),
    [Domain(0.0, 100.0), Domain(1.0, 2.0)],
    options,
  )
}

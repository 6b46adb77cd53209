// Hunts for the lost digits in formulas of two, three and four arguments.

import lostdigits { Domain, Pair }

fn hypotenuse(x: F64, y: F64) -> F64 { (x * x + y * y).sqrt() }

// Scaling by the larger side keeps the squares from underflowing.
fn hypotenuse_in_pairs(x: Pair, y: Pair) -> Pair {
  larger = max(x, y)
  if larger == Pair(0.0) { return larger }
  x.div(larger).powi(2).add(y.div(larger).powi(2)).sqrt().mul(larger)
}

fn multiply_add(x: F64, y: F64, z: F64) -> F64 { x * y + z }

fn multiply_add_in_pairs(x: Pair, y: Pair, z: Pair) -> Pair { x.mul(y).add(z) }

fn determinant(a: F64, b: F64, c: F64, d: F64) -> F64 { a * d - b * c }

fn determinant_in_pairs(a: Pair, b: Pair, c: Pair, d: Pair) -> Pair { a.mul(d).sub(b.mul(c)) }

fn main() {
  two = lostdigits.search2(hypotenuse, hypotenuse_in_pairs, [Domain(0.0, 1.0); 2], known: [
    [3e-200, 4e-200],
  ])
  Console.print("sqrt(x^2 + y^2)\n\n{two}\n")
  Console.print(
    "Again: {lostdigits.measure2(hypotenuse, hypotenuse_in_pairs, two.worst_found.input)}\n"
  )

  sides = [Domain(1.0, 2.0), Domain(1.0, 2.0), Domain(-10.0, 10.0)]
  three = lostdigits.search3(multiply_add, multiply_add_in_pairs, sides, known: [[1.1, 1.1, -1.21]])
  Console.print("x y + z\n\n{three}\n")
  Console.print(
    "Again: {lostdigits.measure3(multiply_add, multiply_add_in_pairs, three.worst_found.input)}\n"
  )

  entries = [Domain(1.0, 2.0), Domain(3.0, 4.0), Domain(5.0, 6.0), Domain(10.0, 20.0)]
  four =
    lostdigits.search4(determinant, determinant_in_pairs, entries, known: [[1.1, 3.3, 5.5, 16.5]])
  Console.print("a d - b c\n\n{four}\n")
  Console.print(
    "Again: {lostdigits.measure4(determinant, determinant_in_pairs, four.worst_found.input)}"
  )
}

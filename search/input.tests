expect [1.0, -0.0].literal() == "(1.0, -0.0)"
expect [5e-324, 1e300, 0.1].literal() == "(5e-324, 1e+300, 0.1)"

expect [1.0, -3.0, 2.0].magnitude() == 3.0

test "inputs are ordered by their first argument and then their second, with -0.0 before 0.0" {
  rising = [[-1.0, 9.0], [-0.0, 5.0], [0.0, -0.0], [0.0, 0.0], [0.0, 1.0], [1.0, -9.0]]
  for at in 1..rising.size { expect rising[at - 1].places() < rising[at].places() }
}

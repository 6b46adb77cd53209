// Searches of functions that have two, three or four arguments.

import lostdigits {
  Domain, NothingJudged, Options, Pair, measure2, measure3, measure4, search2, search4,
}
import ./helpers { determinant, determinant_in_pairs, first_floats }

test "a report shows whole inputs, and has a table for each argument" {
  report =
    search2((x, y) => x / y, (x, y) => x.div(y), [Domain(-5e-324, 5e-324), Domain(-0.0, 0.0)])
  expect "{report}" == """
    Worst error: at least 0 steps
    That's only a lower bound, from 8 of the inputs.
    The reference was NaN for 4 of those, which are unjudged.
    Both gave the same infinity for 4 of those, such as (-5e-324, -0.0), so the reference may have overflowed too.

    Worst inputs found:
      at (-5e-324, -0.0), got Infinity for Infinity (0 steps)
      at (-5e-324, 0.0), got -Infinity for -Infinity (0 steps)
      at (5e-324, -0.0), got -Infinity for -Infinity (0 steps)
      at (5e-324, 0.0), got Infinity for Infinity (0 steps)

    By argument 1:
    from     to      worst found     error at least  at               tried  unjudged
    -5e-324  5e-324  under 10 steps         0 steps  (-5e-324, -0.0)      8         4

    By argument 2:
    from  to   worst found     error at least  at               tried  unjudged
    -0.0  0.0  under 10 steps         0 steps  (-5e-324, -0.0)      8         4
    """
}

test "a search fails if nothing could be judged" {
  domains = [Domain(1.0, 2.0), Domain(-2.0, -1.0)]
  expect search2(
    (x, y) => (x * y).sqrt(),
    (x, y) => x.mul(y).sqrt(),
    domains,
  ) fails NothingJudged {}
}

test "if there are no more inputs than samples, all are tried" {
  domains = [first_floats(3), first_floats(50), first_floats(1), first_floats(20)]
  options = Options { samples: 3_000, zeros: 0, neighborhoods: 0 }
  expect search4((_, _, _, _) => 0.0, (_, _, _, _) => Pair(0.0), domains, options).tried == 3_000
}

test "of equal errors, the lowest whole input is shown, in every table" {
  report = search2(
    (x, y) => if x.bits() + y.bits() == 2 { 1.0 } else { 0.0 },
    (_, _) => Pair(0.0),
    [first_floats(3), first_floats(3)],
    Options { worst_count: 3 },
  )

  expect report.worst_inputs.map(sample => sample.input)
    == [[0.0, 1e-323], [5e-324, 5e-324], [1e-323, 0.0]]

  expect report.worst_found.input == [0.0, 1e-323]
  for table in report.tables {
    expect table.map(row => row.worst_found.input) == [[0.0, 1e-323]]
  }
}

test "the infinity that's named has the smallest largest argument, and then the lowest input" {
  infinite = [[-1.5e-323, 0.0], [-1e-323, 1e-323], [5e-324, -1e-323], [1e-323, 0.0]]
  report = search2(
    (x, y) => if infinite.has([x, y]) { F64.infinity() } else { 0.0 },
    (x, y) => Pair(if infinite.has([x.rounded(), y.rounded()]) { F64.infinity() } else { 0.0 }),
    [Domain(-2e-323, 2e-323), Domain(-2e-323, 2e-323)],
  )

  expect report.same_infinity == 6  // Each 0.0 above stands for both zeros.
  expect report.nearest_same_infinity?.input == [-1e-323, 1e-323]
}

test "an input is run with its arguments in order, and -0.0 keeps its sign" {
  expect "{measure2((x, y) => x / y, (x, y) => y.div(x), [1.0, -0.0])}"
    == "at (1.0, -0.0), got -Infinity for -0.0 (non-finite)"

  three = measure3((a, b, c) => a / b - c, (a, b, c) => a.sub(b).div(c), [8.0, 4.0, 0.5])
  expect three.actual == 1.5 and three.expected == 8.0

  input = [9.0, 2.0, 4.0, 0.5]
  four = measure4((a, b, c, d) => a / b - c / d, (a, b, c, d) => a.sub(b).div(c.sub(d)), input)
  expect four.input == input and four.actual == -3.5 and four.expected == 2.0
}

test "each sample in a report can be run again, and only another seed gives another report" {
  domains = [Domain(1.0, 2.0), Domain(3.0, 4.0), Domain(5.0, 6.0), Domain(10.0, 20.0)]
  found = [7, 7, 8].map(seed => {
    options = Options { samples: 1_000, zeros: 5, neighborhoods: 2, seed }
    search4(determinant, determinant_in_pairs, domains, options)
  })

  expect "{found[0]}" == "{found[1]}" and "{found[0]}" != "{found[2]}"
  in_rows = found[0].tables.flat_map(table => table.map(row => row.worst_found))
  for sample in found[0].worst_inputs + in_rows {
    again = measure4(determinant, determinant_in_pairs, sample.input)
    expect again.actual.bits() == sample.actual.bits()
    expect again.expected.bits() == sample.expected.bits()
  }
}

// How a report prints.

import lostdigits { Domain, NothingJudged, Options, Pair, search, search2 }

test "a printed report calls its errors lower bounds, and owns up to what it couldn't judge" {
  report = search(x => x * 1_000.0, x => x.sqrt().mul(x.sqrt()), Domain(-5e-324, 1e-323))
  expect "{report}" == """
    Worst error: at least 1,998 steps
    That's only a lower bound, from 5 of the inputs.
    The reference was NaN for 1 of those, which are unjudged.

    Worst inputs found:
      at 1e-323, got 9.88e-321 for 1e-323 (1,998 steps)
      at 5e-324, got 4.94e-321 for 5e-324 (999 steps)
      at -0.0, got -0.0 for 0.0 (0 steps)
      at 0.0, got 0.0 for 0.0 (0 steps)

    from     to       worst found     error at least  at      tried  unjudged
    -5e-324  -5e-324  unjudged                     -  -           1         1
    -0.0     0.0      under 10 steps         0 steps  -0.0        2         0
    5e-324   1e-323   1+ digits lost     1,998 steps  1e-323      2         0
    """
}

test "finding no error isn't presented as there being none" {
  report = search(x => x, x => x, Domain(1.0, 2.0))
  expect "{report}".starts_with("Worst error: at least 0 steps\nThat's only a lower bound")
}

test "a non-finite result is named as one" {
  report = search(_ => F64.nan(), _ => Pair(1.0), Domain(1.0, 1.0))
  expect "{report}".starts_with(
    "Worst error: at least a non-finite result where the reference is finite\n"
  )
}

// Each count of steps from zero gives the next kind of error: the largest of each grade of steps, a
// NaN for an infinity, and an infinity for a finite answer.
fn each_kind_of_error(x: F64) -> F64 {
  [4.4e-323, 4.9406564e-316, 4.94065645841246e-309, 1.0, F64.nan(), F64.infinity()][Int(x.bits())]
}

test "every kind of error is printed with its own grade, and none is made to look mild" {
  report = search(
    each_kind_of_error,
    x => Pair(if x.rounded().bits() == 4 { F64.infinity() } else { 0.0 }),
    Domain(0.0, 2.5e-323),
    Options { worst_count: 2 },
  )

  expect "{report}" == """
    Worst error: at least a non-finite result where the reference is finite
    That's only a lower bound, from 6 of the inputs.

    Worst inputs found:
      at 2.5e-323, got Infinity for 0.0 (non-finite)
      at 2e-323, got NaN for Infinity (NaN for infinity)

    from      to        worst found                 error at least  at        tried  unjudged
    0.0       0.0       under 10 steps                     9 steps  0.0           1         0
    5e-324    5e-324    1+ digits lost            99,999,999 steps  5e-324        1         0
    1e-323    1e-323    8+ digits lost   999,999,999,999,999 steps  1e-323        1         0
    1.5e-323  2e-323    15+ digits lost           NaN for infinity  2e-323        2         0
    2.5e-323  2.5e-323  non-finite                      non-finite  2.5e-323      1         0
    """
}

test "a NaN where the reference is infinite is named as one, and graded as all digits lost" {
  infinity = each(F64.infinity(), -F64.infinity())
  report = search(_ => F64.nan(), _ => Pair(infinity), Domain(1.0, 2.0))
  expect "{report}".starts_with("Worst error: at least a NaN where the reference is infinite\n")
  expect report.regions.map(region => region.grade()) == [:all_lost]
}

expect "{NothingJudged {}}" == "the reference gave NaN for every input that was tried"

test "-0.0 keeps its sign wherever it's printed, so that it can be run again" {
  text = "{search(x => x, x => x, Domain(-0.0, -0.0))}"
  expect text.contains("  at -0.0, got -0.0 for -0.0 (0 steps)\n")
  expect text.ends_with("\n-0.0  -0.0  under 10 steps         0 steps  -0.0      1         0")
}

test "an input is printed as a float, since as an integer it would lose its sign or not compile" {
  (input, literal) = each((-0.0, "-0.0"), (18014398509481992.0, "18014398509481990.0"))
  expect "{search(x => x, x => x, Domain(input, input))}".contains("  at {literal}, got")
}

test "a report that lists no worst inputs still has its worst error, and their heading" {
  report = search(x => 3.0 * x, x => x, Domain(5e-324, 2.5e-323), Options { worst_count: 0 })
  expect report.lower_bound == :steps(10) and report.worst_found.input == 2.5e-323
  expect report.worst_inputs.is_empty()
  expect "{report}".contains("\nWorst inputs found:\n\nfrom ")
}

test "with several arguments, a report shows whole inputs, and has a table for each argument" {
  report =
    search2((x, y) => x / y, (x, y) => x.div(y), [Domain(-5e-324, 5e-324), Domain(-0.0, 0.0)])
  expect "{report}" == """
    Worst error: at least 0 steps
    That's only a lower bound, from 8 of the inputs.
    The reference was NaN for 4 of those, which are unjudged.
    Both gave the same infinity for 4 of those, such as (-5e-324, -0.0), so the reference may have overflowed too.

    Worst inputs found:
      at (-5e-324, -0.0), got Infinity for Infinity (0 steps)
      at (-5e-324, 0.0), got -Infinity for -Infinity (0 steps)
      at (5e-324, -0.0), got -Infinity for -Infinity (0 steps)
      at (5e-324, 0.0), got Infinity for Infinity (0 steps)

    By argument 1:
    from     to      worst found     error at least  at               tried  unjudged
    -5e-324  5e-324  under 10 steps         0 steps  (-5e-324, -0.0)      8         4

    By argument 2:
    from  to   worst found     error at least  at               tried  unjudged
    -0.0  0.0  under 10 steps         0 steps  (-5e-324, -0.0)      8         4
    """
}

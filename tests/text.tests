import lostdigits { Domain, Pair, search }

test "a printed report calls its errors lower bounds, and owns up to what it couldn't judge" {
  report = search(x => x * 1_000.0, x => x.sqrt().mul(x.sqrt()), Domain(-5e-324, 1e-323))
  expect "{report}" == """
    Worst error: at least 1,998 steps
    That's only a lower bound, from 5 of the inputs.
    The reference was NaN for 1 of those, which are unjudged.

    Worst inputs found:
      at 1e-323, got 9.88e-321 for 1e-323 (1,998 steps)
      at 5e-324, got 4.94e-321 for 5e-324 (999 steps)
      at -0, got -0 for 0 (0 steps)
      at 0, got 0 for 0 (0 steps)

    from     to       worst found     error at least  at      tried  unjudged
    -5e-324  -5e-324  unjudged                     -  -           1         1
    -0       0        under 10 steps         0 steps  -0          2         0
    5e-324   1e-323   1+ digits lost     1,998 steps  1e-323      2         0
    """
}

test "finding no error isn't presented as there being none" {
  report = search(x => x, x => x, Domain(1.0, 2.0))
  expect "{report}".starts_with("Worst error: at least 0 steps\nThat's only a lower bound")
}

test "a non-finite result is named as one" {
  report = search(_ => F64.nan(), _ => Pair(1.0), Domain(1.0, 1.0))
  expect "{report}".starts_with(
    "Worst error: at least a non-finite result where the reference is finite\n"
  )
}

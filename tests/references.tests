// Turns the search on the pair functions themselves. The standard library's functions were written
// independently, and are within a step or so of the truth.

import lostdigits { Domain, Options, Pair, search }

fn expect_agreement(
  function: pure fn(F64) -> F64 uses nothing,
  reference: pure fn(Pair) -> Pair uses nothing,
  low: F64 = F64.min_value(),
) {
  options = Options { samples: 3_000, zeros: 10, neighborhoods: 10 }
  report = search(function, reference, Domain(low, F64.max_value()), options)
  expect report.unjudged == 0 and report.lower_bound.rank() <= 1
}

test "exponentials and logarithms agree with std's to a step, over all floats" {
  expect_agreement(x => x.exp(), x => x.exp())
  expect_agreement(x => x.expm1(), x => x.expm1())
  expect_agreement(x => x.ln(), x => x.ln(), low: 0.0)
  expect_agreement(x => x.log1p(), x => x.log1p(), low: -1.0)
  expect_agreement(x => x.pow(1.7), x => x.pow(Pair(1.7)), low: 0.0)
  expect_agreement(x => (-1.5).pow(x.round()), x => Pair(-1.5).pow(Pair(x.rounded().round())))
}

test "trigonometry agrees with std's to a step, over all floats" {
  expect_agreement(x => x.sin_full_range(), x => x.sin())
  expect_agreement(x => x.cos_full_range(), x => x.cos())
  expect_agreement(x => x.tan(), x => x.tan())
  expect_agreement(x => x.atan(), x => x.atan())
}

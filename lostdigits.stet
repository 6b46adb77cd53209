// Searches a floating-point function's domain for its largest errors against a more precise
// reference, and maps the regions where its accuracy collapses.

pub module

import ./arithmetic/pair
import ./search/domain { is_tiled }
import ./search/findings
import ./search/grade
import ./search/known { lists_known }
import ./search/options
import ./search/phases { hides_nothing, judged_nothing }
import ./search/regions
import ./search/report
import ./search/rows
import ./search/sample
import ./search/several/multi_report
import ./search/several/phases as several
import ./search/steps

must only panic explicitly

pub type BadDomain = domain.BadDomain
pub type Domain = domain.Domain
pub type Error = steps.Error
pub type Grade = grade.Grade
pub type MultiRegion<n> = regions.Region<[F64; n]>
pub type MultiReport<n> = multi_report.MultiReport<n>
pub type MultiSample<n> = sample.Sample<[F64; n]>
pub type NothingJudged = findings.NothingJudged
pub type Options = options.Options
pub type Pair = pair.Pair
pub type Region = regions.Region<F64>
pub type RegionLimit = rows.RegionLimit
pub type Report = report.Report
pub type Sample = sample.Sample<F64>

// Looks for the inputs at which `function` is furthest from `reference`. The reference is given
// each input as a pair, and its answer is rounded to the nearest float. The `known` inputs are
// tried as well, and listed in the report, apart from any that are outside the domain.
pub fn search(
  function: pure fn(F64) -> F64 uses nothing,
  reference: pure fn(Pair) -> Pair uses nothing,
  domain: Domain,
  options: Options = Options {},
  known: [F64] = [],
) -> Report fails NothingJudged {
  // It only takes samples in one call of `explore`, which keeps them all, repeats no input, and
  // stays in the domain that it's given.
  claim never uses sample.measure except [phases.explore]
  claim phases.explore.calls.size == 1
  claim before phases.explore(trail, _, _, _, _, _) { trail.is_for(domain) }

  // Whatever it reports can be run again.
  claim if succeeds {
    domain.has(result.worst_found.input)
      and result.worst_found.is_reproduced_by(function, reference)
  }

  claim if succeeds {
    every listed in result.worst_inputs {
      domain.has(listed.input) and listed.is_reproduced_by(function, reference)
    }
  }

  claim if succeeds {
    every region in result.regions {
      region.domain.has(region.worst_found.input)
        and region.worst_found.is_reproduced_by(function, reference)
    }
  }

  // No error that it saw is hidden, whether by the bound, the list, the table or a failure.
  claim if succeeds { hides_nothing(result, options.worst_count) } else { judged_nothing() }

  claim if succeeds {
    is_tiled(domain, result.regions.map(region => region.domain))
  }

  claim if succeeds { result.regions.size <= options.regions }

  claim if succeeds {
    lists_known(result.known_inputs, result.known_outside, known, input => domain.has(input))
      and every listed in result.known_inputs { listed.is_reproduced_by(function, reference) }
  }

  // No known input looks better than it is, whether by the bound, its row or a failure.
  claim if succeeds {
    every listed in result.known_inputs {
      listed.rank() <= result.lower_bound.rank() and every region in result.regions {
        if region.domain.has(listed.input) { listed.rank() <= region.worst_found.rank() }
      }
    }
  } else {
    every input in known {
      if domain.has(input) { reference(Pair(input)).high.is_nan() }
    }
  }

  phases.search(function, reference, domain, options, known)
}

// Runs both functions at one input, as a search does. Use it to reproduce what a search found.
pub fn measure(
  function: pure fn(F64) -> F64 uses nothing,
  reference: pure fn(Pair) -> Pair uses nothing,
  input: F64,
) -> Sample {
  claim identical(result.input, input) and result.is_reproduced_by(function, reference)

  sample.measure(function, reference, input)
}

// Searches a function of two arguments, with a domain for each. An input is an array of two floats.
pub fn search2(
  function: pure fn(F64, F64) -> F64 uses nothing,
  reference: pure fn(Pair, Pair) -> Pair uses nothing,
  domains: [Domain; 2],
  options: Options = Options {},
  known: [[F64; 2]] = [],
) -> MultiReport<2> fails NothingJudged {
  // It only takes samples in one call of `explore`, which keeps them all, repeats no input, and
  // stays in the domains that it's given.
  claim never uses sample.measure except [several.explore]
  claim several.explore.calls.size == 1
  claim before several.explore<2>(held, _, _, _, _, _) { held.trail.is_for(domains) }

  claim if succeeds {
    result.is_reproduced_by(x => function(x[0], x[1]), x => reference(x[0], x[1]), domains)
  }

  claim if succeeds {
    several.hides_nothing(result, options.worst_count)
  } else {
    several.judged_nothing<2>()
  }

  claim if succeeds { result.maps(domains, options.regions) and result.adds_up() }

  claim if succeeds {
    result.answers_for(known, domains)
  } else {
    several.judges_none(x => reference(x[0], x[1]), known, domains)
  }

  several.search2(function, reference, domains, options, known)
}

// The same, for three arguments.
pub fn search3(
  function: pure fn(F64, F64, F64) -> F64 uses nothing,
  reference: pure fn(Pair, Pair, Pair) -> Pair uses nothing,
  domains: [Domain; 3],
  options: Options = Options {},
  known: [[F64; 3]] = [],
) -> MultiReport<3> fails NothingJudged {
  claim never uses sample.measure except [several.explore]
  claim several.explore.calls.size == 1
  claim before several.explore<3>(held, _, _, _, _, _) { held.trail.is_for(domains) }

  claim if succeeds {
    result.is_reproduced_by(
      x => function(x[0], x[1], x[2]),
      x => reference(x[0], x[1], x[2]),
      domains,
    )
  }

  claim if succeeds {
    several.hides_nothing(result, options.worst_count)
  } else {
    several.judged_nothing<3>()
  }

  claim if succeeds { result.maps(domains, options.regions) and result.adds_up() }

  claim if succeeds {
    result.answers_for(known, domains)
  } else {
    several.judges_none(x => reference(x[0], x[1], x[2]), known, domains)
  }

  several.search3(function, reference, domains, options, known)
}

// The same, for four arguments.
pub fn search4(
  function: pure fn(F64, F64, F64, F64) -> F64 uses nothing,
  reference: pure fn(Pair, Pair, Pair, Pair) -> Pair uses nothing,
  domains: [Domain; 4],
  options: Options = Options {},
  known: [[F64; 4]] = [],
) -> MultiReport<4> fails NothingJudged {
  claim never uses sample.measure except [several.explore]
  claim several.explore.calls.size == 1
  claim before several.explore<4>(held, _, _, _, _, _) { held.trail.is_for(domains) }

  claim if succeeds {
    result.is_reproduced_by(
      x => function(x[0], x[1], x[2], x[3]),
      x => reference(x[0], x[1], x[2], x[3]),
      domains,
    )
  }

  claim if succeeds {
    several.hides_nothing(result, options.worst_count)
  } else {
    several.judged_nothing<4>()
  }

  claim if succeeds { result.maps(domains, options.regions) and result.adds_up() }

  claim if succeeds {
    result.answers_for(known, domains)
  } else {
    several.judges_none(x => reference(x[0], x[1], x[2], x[3]), known, domains)
  }

  several.search4(function, reference, domains, options, known)
}

// Runs both functions at one input, as `search2` does.
pub fn measure2(
  function: pure fn(F64, F64) -> F64 uses nothing,
  reference: pure fn(Pair, Pair) -> Pair uses nothing,
  input: [F64; 2],
) -> MultiSample<2> {
  claim identical(result.input, input)
  claim result.is_reproduced_by(x => function(x[0], x[1]), x => reference(x[0], x[1]))

  sample.measure(x => function(x[0], x[1]), x => reference(x[0], x[1]), input)
}

// The same, for three arguments.
pub fn measure3(
  function: pure fn(F64, F64, F64) -> F64 uses nothing,
  reference: pure fn(Pair, Pair, Pair) -> Pair uses nothing,
  input: [F64; 3],
) -> MultiSample<3> {
  claim identical(result.input, input)
  claim result.is_reproduced_by(x => function(x[0], x[1], x[2]), x => reference(x[0], x[1], x[2]))

  sample.measure(x => function(x[0], x[1], x[2]), x => reference(x[0], x[1], x[2]), input)
}

// The same, for four arguments.
pub fn measure4(
  function: pure fn(F64, F64, F64, F64) -> F64 uses nothing,
  reference: pure fn(Pair, Pair, Pair, Pair) -> Pair uses nothing,
  input: [F64; 4],
) -> MultiSample<4> {
  claim identical(result.input, input)
  claim result.is_reproduced_by(
    x => function(x[0], x[1], x[2], x[3]),
    x => reference(x[0], x[1], x[2], x[3]),
  )

  sample.measure(
    x => function(x[0], x[1], x[2], x[3]),
    x => reference(x[0], x[1], x[2], x[3]),
    input,
  )
}

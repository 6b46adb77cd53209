// What a search of several arguments found.

import ../../arithmetic/pair { Pair }
import ../domain { Domain, is_tiled }
import ../findings { Findings, NothingJudged }
import ../input { Input }
import ../known { lists_known }
import ../printing { findings_text, table_text }
import ../regions { Region, rows_add_up, tabulate }
import ../sample { Sample, is_in_order }
import ../steps { Error }

must only panic explicitly

// The report on a function of n arguments. Its fields mean what a Report's do, with whole inputs.
pub type MultiReport<n> {
  pub readonly lower_bound: Error,
  pub readonly worst_found: Sample<[F64; n]>,
  pub readonly worst_inputs: List<Sample<[F64; n]>>,
  pub readonly known_inputs: List<Sample<[F64; n]>>,
  // A table for each argument, which covers its domain and accounts for every input that was tried.
  pub readonly tables: [List<Region<[F64; n]>>; n],
  pub readonly tried: Size,
  pub readonly unjudged: Size,
  pub readonly same_infinity: Size,
  // The one whose largest argument, ignoring signs, is smallest. Of several, it's the lowest input.
  pub readonly nearest_same_infinity: Sample<[F64; n]>?,
  pub readonly zeros_skipped: Size,
  // An input is outside if any of its arguments is.
  pub readonly known_outside: Size,
}
  claim @worst_found.error() == @lower_bound
  claim (@nearest_same_infinity is none) == (@same_infinity == 0)

pub MultiReport<n> is Shown {
  fn text(self) -> Text {
    var text = findings_text(@findings())
    for axis, table in @tables { text.add("\nBy argument {axis + 1}:\n{table_text(table)}\n") }
    text.trim_end()
  }
}

fn MultiReport.findings(self) -> Findings<[F64; n]> {
  Findings {
    lower_bound: @lower_bound,
    worst_found: @worst_found,
    worst_inputs: @worst_inputs,
    known_inputs: @known_inputs,
    tried: @tried,
    unjudged: @unjudged,
    same_infinity: @same_infinity,
    nearest_same_infinity: @nearest_same_infinity,
    zeros_skipped: @zeros_skipped,
    known_outside: @known_outside,
  }
}

// Says that each sample that it shows is from inside the domains, and can be run again.
pub spec fn MultiReport.is_reproduced_by(
  self,
  function: pure fn([F64; n]) -> F64 uses nothing,
  reference: pure fn([Pair; n]) -> Pair uses nothing,
  domains: [Domain; n],
) -> Bool {
  @shows_only(
    sample => sample.input.is_within(domains) and sample.is_reproduced_by(function, reference)
  )
}

spec fn MultiReport.shows_only(self, is_allowed: fn(Sample<[F64; n]>) -> Bool) -> Bool {
  is_allowed(@worst_found)
    and (every listed in @worst_inputs { is_allowed(listed) })
    and (every listed in @known_inputs { is_allowed(listed) })
    and (every table in @tables {
      every region in table { is_allowed(region.worst_found) }
    })
    and if @nearest_same_infinity is some(nearest) { is_allowed(nearest) }
}

// Says that each table covers its argument's domain, in no more rows than the limit.
pub spec fn MultiReport.maps(self, domains: [Domain; n], limit: Int) -> Bool {
  every axis, table in @tables {
    table.size <= limit and is_tiled(domains[axis], table.map(region => region.domain))
  }
}

// Says that each table's counts add up to the report's, and its worst row shows the worst error.
pub spec fn MultiReport.adds_up(self) -> Bool {
  every table in @tables {
    table.sum(region => region.tried) == @tried
      and table.sum(region => region.unjudged) == @unjudged
      and (any region in table { region.worst_found.error() == @lower_bound })
      and every region in table { region.worst_found.rank() <= @lower_bound.rank() }
  }
}

// Says that it lists the known inputs, and that none is worse than the bound or its rows.
pub spec fn MultiReport.answers_for(self, known: [[F64; n]], domains: [Domain; n]) -> Bool {
  lists_known(@known_inputs, @known_outside, known, input => input.is_within(domains))
    and @bounds_known()
}

spec fn MultiReport.bounds_known(self) -> Bool {
  every listed in @known_inputs {
    listed.rank() <= @lower_bound.rank() and every axis in 0..n {
      every region in @tables[axis] {
        if region.domain.has(listed.input[axis]) { listed.rank() <= region.worst_found.rank() }
      }
    }
  }
}

// Says that the findings and each table's rows are right for these samples.
internal spec fn MultiReport.sums_up(self, samples: [Sample<[F64; n]>], worst_count: Size) -> Bool {
  @findings().sums_up(samples, worst_count) and every axis in 0..n {
    every region in @tables[axis] { region.sums_up(samples, axis) }
  }
}

internal fn MultiReport.new(
  samples: [Sample<[F64; n]>],
  domains: ProofOnly<[Domain; n]>,
  parts: [List<Domain>; n],
  worst_count: Size,
  zeros_skipped: Size,
  take known_inputs: List<Sample<[F64; n]>>,
  known_outside: Size,
) -> MultiReport<n> fails NothingJudged {
  proved require is_in_order(samples)
  proved require every axis in 0..n { is_tiled(domains[axis], parts[axis]) }
  proved require every sample in samples { sample.input.is_within(domains) }
  proved require every listed in known_inputs { listed.is_among(samples) }

  claim fails == samples.all(sample => sample.error() is none)
  claim if succeeds { result.shows_only(sample => sample.is_among(samples)) }
  claim if succeeds {
    every axis in 0..n {
      result.tables[axis].map(region => region.domain) == parts[axis]
    }
  }

  claim if succeeds {
    identical(result.known_inputs, old known_inputs) and result.known_outside == known_outside
  }

  claim if succeeds { result.sums_up(samples, worst_count) }
  claim if succeeds { result.adds_up() }
  claim if succeeds { result.bounds_known() }

  found = Findings(samples, worst_count, zeros_skipped, known_inputs, known_outside)
  var tables = [List<Region<[F64; n]>>(); n]
  for axis in 0..n {
    invariant every done in 0..axis {
      tables[done].map(region => region.domain) == parts[done] and every region in tables[done] {
        region.sums_up(samples, done) and region.worst_found.is_among(samples)
      }
    }

    tables[axis] = tabulate(samples, axis, parts[axis])
  }

  prove every axis in 0..n {
    tables[axis].sum(region => region.tried) == samples.size
      and tables[axis].sum(region => region.unjudged)
        == samples.count(sample => sample.expected.is_nan())
      and any region in tables[axis] { region.worst_found.rank() == found.worst_found.rank() }
  } by {
    rows_add_up(tables[axis], samples, axis, domains[axis])
  }

  MultiReport {
    lower_bound: found.lower_bound,
    worst_found: found.worst_found,
    worst_inputs: found.worst_inputs,
    known_inputs: found.known_inputs,
    tables,
    tried: found.tried,
    unjudged: found.unjudged,
    same_infinity: found.same_infinity,
    nearest_same_infinity: found.nearest_same_infinity,
    zeros_skipped: found.zeros_skipped,
    known_outside: found.known_outside,
  }
}

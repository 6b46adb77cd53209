// What a search of several arguments found.

import arrays
import ../domain { Domain }
import ../regions { Region, tabulate_along }
import ../report { NothingJudged, findings_text, same_infinities, table_text, worst_of }
import ../sample { Sample, is_in_order }
import ../steps { Error }

must only panic explicitly

// The report on a function of n arguments. Its fields mean what a Report's do, with whole inputs.
pub type MultiReport<n> {
  pub readonly lower_bound: Error,
  pub readonly worst_found: Sample<[F64; n]>,
  pub readonly worst_inputs: List<Sample<[F64; n]>>,
  // A table for each argument, which covers its domain and accounts for every input that was tried.
  pub readonly tables: [List<Region<[F64; n]>>; n],
  pub readonly tried: Size,
  pub readonly unjudged: Size,
  pub readonly same_infinity: Size,
  // The one whose largest argument, ignoring signs, is smallest. Of several, it's the lowest input.
  pub readonly nearest_same_infinity: Sample<[F64; n]>?,
  pub readonly zeros_skipped: Size,
}
  claim @worst_found.error() == @lower_bound
  claim (@nearest_same_infinity is none) == (@same_infinity == 0)

pub MultiReport<n> is Shown {
  fn text(self) -> Text {
    var text = findings_text(
      @lower_bound, @worst_inputs, @tried, @unjudged, @same_infinity, @nearest_same_infinity,
      @zeros_skipped,
    )

    for axis, table in @tables { text.add("\nBy argument {axis + 1}:\n{table_text(table)}\n") }
    text.trim_end()
  }
}

internal fn MultiReport.new(
  samples: [Sample<[F64; n]>],
  parts: [List<Domain>; n],
  worst_count: Size,
  zeros_skipped: Size,
) -> MultiReport<n> fails NothingJudged {
  proved require is_in_order(samples)

  worst_found = samples.max_by(sample => sample.rank()) else fail NothingJudged {}
  lower_bound = worst_found.error() else fail NothingJudged {}
  (same_infinity, nearest_same_infinity) = same_infinities(samples)
  MultiReport {
    lower_bound,
    worst_found,
    worst_inputs: worst_of(samples, worst_count),
    tables: arrays.filled_by(axis => tabulate_along(samples, axis, parts[axis])),
    tried: samples.size,
    unjudged: samples.count(sample => sample.error() is none),
    same_infinity,
    nearest_same_infinity,
    zeros_skipped,
  }
}

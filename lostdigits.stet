// Searches a floating-point function's domain for its largest errors against a more precise
// reference, and maps the regions where its accuracy collapses.

pub module

import ./arithmetic/pair
import ./search/borders
import ./search/domain
import ./search/phases
import ./search/regions
import ./search/report
import ./search/sample
import ./search/steps

must only panic explicitly

pub type BadDomain = domain.BadDomain
pub type Domain = domain.Domain
pub type Error = steps.Error
pub type Grade = borders.Grade
pub type NothingJudged = report.NothingJudged
pub type Options = phases.Options
pub type Pair = pair.Pair
pub type Region = regions.Region
pub type RegionLimit = borders.RegionLimit
pub type Report = report.Report
pub type Sample = sample.Sample

// Looks for the inputs at which `function` is furthest from `reference`. The reference is given
// each input as a pair, and its answer is rounded to the nearest float.
pub fn search(
  function: pure fn(F64) -> F64 uses nothing,
  reference: pure fn(Pair) -> Pair uses nothing,
  domain: Domain,
  options: Options = Options {},
) -> Report fails NothingJudged {
  phases.search(function, reference, domain, options)
}

// Runs both functions at one input, as a search does. Use it to reproduce what a search found.
pub fn measure(
  function: pure fn(F64) -> F64 uses nothing,
  reference: pure fn(Pair) -> Pair uses nothing,
  input: F64,
) -> Sample {
  sample.measure(function, reference, input)
}

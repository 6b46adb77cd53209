// What a search of one argument found.

import ./domain { Domain }
import ./findings { Findings, NothingJudged }
import ./printing { findings_text, table_text }
import ./regions { Region, tabulate }
import ./sample { Sample, is_in_order }
import ./steps { Error }

must only panic explicitly

// Users read these fields straight from the report, so it can't just hold a Findings.
pub type Report {
  // The worst error that was found. An input that wasn't tried may have a larger one.
  pub readonly lower_bound: Error,
  // The sample that had that error. If several did, it's the one with the lowest input.
  pub readonly worst_found: Sample,
  // The worst few samples, beginning with that one.
  pub readonly worst_inputs: List<Sample>,
  // What happened at each known input in the domain, in the order in which they were first given.
  pub readonly known_inputs: List<Sample>,
  // The table of errors, which covers the domain from its low end to its high end.
  pub readonly regions: List<Region>,
  // The number of different inputs that were tried, and of those whose reference was NaN.
  pub readonly tried: Size,
  pub readonly unjudged: Size,
  // The number of tried inputs where both functions gave the same infinity. Those are 0 steps off,
  // but the reference may have overflowed too.
  pub readonly same_infinity: Size,
  // The one of those whose input is nearest to zero. Of two, it's the negative one.
  pub readonly nearest_same_infinity: Sample?,
  // How many possible zeros of the reference were seen but not followed, because of
  // `Options.zeros`.
  pub readonly zeros_skipped: Size,
  // How many different known inputs were outside the domain, and so weren't tried or listed.
  pub readonly known_outside: Size,
}
  claim @worst_found.error() == @lower_bound
  claim (@nearest_same_infinity is none) == (@same_infinity == 0)

pub Report is Shown {
  fn text(self) -> Text { findings_text(@findings()) + "\n" + table_text(@regions) }
}

fn Report.findings(self) -> Findings<F64> {
  Findings {
    lower_bound: @lower_bound,
    worst_found: @worst_found,
    worst_inputs: @worst_inputs,
    known_inputs: @known_inputs,
    tried: @tried,
    unjudged: @unjudged,
    same_infinity: @same_infinity,
    nearest_same_infinity: @nearest_same_infinity,
    zeros_skipped: @zeros_skipped,
    known_outside: @known_outside,
  }
}

// Says that the findings and each row are right for these samples.
internal spec fn Report.sums_up(self, samples: [Sample], worst_count: Size) -> Bool {
  @findings().sums_up(samples, worst_count)
    and every region in @regions { region.sums_up(samples, 0) }
}

internal fn Report.new(
  samples: [Sample],
  parts: [Domain],
  worst_count: Size,
  zeros_skipped: Size,
  take known_inputs: List<Sample>,
  known_outside: Size,
) -> Report fails NothingJudged {
  proved require is_in_order(samples)
  proved require every listed in known_inputs { listed.is_among(samples) }

  claim fails == samples.all(sample => sample.error() is none)
  claim if succeeds { result.worst_found.is_among(samples) }
  claim if succeeds {
    every sample in result.worst_inputs { sample.is_among(samples) }
  }

  claim if succeeds {
    every region in result.regions { region.worst_found.is_among(samples) }
  }

  claim if succeeds { result.regions.map(region => region.domain) == parts }
  claim if succeeds {
    identical(result.known_inputs, old known_inputs) and result.known_outside == known_outside
  }

  claim if succeeds { result.sums_up(samples, worst_count) }
  claim if succeeds and worst_count > 0 {
    result.worst_inputs.size > 0 and identical(result.worst_inputs[0], result.worst_found)
  }

  found = Findings(samples, worst_count, zeros_skipped, known_inputs, known_outside)
  Report {
    lower_bound: found.lower_bound,
    worst_found: found.worst_found,
    worst_inputs: found.worst_inputs,
    known_inputs: found.known_inputs,
    regions: tabulate(samples, 0, parts),
    tried: found.tried,
    unjudged: found.unjudged,
    same_infinity: found.same_infinity,
    nearest_same_infinity: found.nearest_same_infinity,
    zeros_skipped: found.zeros_skipped,
    known_outside: found.known_outside,
  }
}

// Sums up a search's samples, in the same way for any number of arguments.

import ./input { Input }
import ./sample { Sample, is_in_order, is_listed_before }
import ./steps { Error }

must only panic explicitly

// All of a report but its tables. Report says what each field means.
internal data Findings<In: Plain> {
  lower_bound: Error,
  worst_found: Sample<In>,
  worst_inputs: List<Sample<In>>,
  known_inputs: List<Sample<In>>,
  tried: Size,
  unjudged: Size,
  same_infinity: Size,
  nearest_same_infinity: Sample<In>?,
  zeros_skipped: Size,
  known_outside: Size,
}

// The reference was NaN at every input, so there's no error to report, not even 0.
pub data NothingJudged {}

pub NothingJudged is Shown {
  fn text(self) -> Text { "the reference gave NaN for every input that was tried" }
}

// Says that the bound, the lists and the counts are right for these samples.
internal spec fn Findings.sums_up<In: Input>(
  self,
  samples: [Sample<In>],
  worst_count: Size,
) -> Bool {
  (every sample in samples { not is_listed_before(sample, @worst_found) })
    and lists_worst(@worst_inputs, samples, worst_count)
    and (every listed in @known_inputs { listed.is_among(samples) })
    and @tried == samples.size
    and @unjudged == samples.count(sample => sample.expected.is_nan())
    and @same_infinity == samples.count(sample => gave_same_infinity(sample))
    and if @nearest_same_infinity is some(nearest) { is_nearest_same_infinity(nearest, samples) }
}

// Says that the list has the worst `count` of the samples that could be judged, from the worst
// down.
spec fn lists_worst<In: Input>(list: [Sample<In>], samples: [Sample<In>], count: Size) -> Bool {
  list.size == min(count, samples.count(sample => not sample.expected.is_nan()))
    and (every listed in list { not listed.expected.is_nan() })
    and (every at in 1..list.size { is_listed_before(list[at - 1], list[at]) })
    and every sample in samples {
      sample.is_among(list) or every listed in list { is_listed_before(listed, sample) }
    }
}

spec fn gave_same_infinity<In: Plain>(sample: Sample<In>) -> Bool {
  (sample.actual == F64.infinity() and sample.expected == F64.infinity())
    or (sample.actual == -F64.infinity() and sample.expected == -F64.infinity())
}

// Says that of the samples where both functions gave the same infinity, this is the nearest to
// zero, and the lowest of those that are equally near.
spec fn is_nearest_same_infinity<In: Input>(nearest: Sample<In>, samples: [Sample<In>]) -> Bool {
  nearest.is_among(samples) and gave_same_infinity(nearest) and every sample in samples {
    if gave_same_infinity(sample) {
      not (sample.input.magnitude() < nearest.input.magnitude())
        and not (sample.input.magnitude() == nearest.input.magnitude()
          and sample.input.places() < nearest.input.places())
    }
  }
}

internal fn Findings.new<In: Input>(
  samples: [Sample<In>],
  worst_count: Size,
  zeros_skipped: Size,
  take known_inputs: List<Sample<In>>,
  known_outside: Size,
) -> Findings<In> fails NothingJudged {
  proved require is_in_order(samples)
  proved require every listed in known_inputs { listed.is_among(samples) }

  claim fails == samples.all(sample => sample.error() is none)
  claim if succeeds { result.sums_up(samples, worst_count) }
  claim if succeeds {
    result.worst_found.is_among(samples) and result.worst_found.error() == result.lower_bound
  }

  claim if succeeds {
    every listed in result.worst_inputs { listed.is_among(samples) }
  }

  claim if succeeds {
    (result.nearest_same_infinity is none) == (result.same_infinity == 0)
  }

  claim if succeeds {
    identical(result.known_inputs, old known_inputs) and result.known_outside == known_outside
  }

  worst_found = samples.max_by(sample => sample.rank()) else fail NothingJudged {}
  lower_bound = worst_found.error() else fail NothingJudged {}
  (same_infinity, nearest_same_infinity) = same_infinities(samples)
  Findings {
    lower_bound,
    worst_found,
    worst_inputs: worst_of(samples, worst_count),
    known_inputs,
    tried: samples.size,
    unjudged: samples.count(sample => sample.error() is none),
    same_infinity,
    nearest_same_infinity,
    zeros_skipped,
    known_outside,
  }
}

// Counts the samples where both functions gave the same infinity, and finds the nearest to zero.
fn same_infinities<In: Input>(samples: [Sample<In>]) -> (Size, Sample<In>?) {
  proved require is_in_order(samples)

  claim result.0 == samples.count(sample => gave_same_infinity(sample))
  claim (result.1 is none) == (result.0 == 0)
  claim if result.1 is some(nearest) { is_nearest_same_infinity(nearest, samples) }

  found =
    samples.filter(sample => sample.actual == sample.expected and not sample.actual.is_finite())
  (found.size, found.min_by(sample => sample.input.magnitude()))
}

fn worst_of<In: Input>(samples: [Sample<In>], count: Size) -> List<Sample<In>> {
  proved require is_in_order(samples)

  claim every listed in result { listed.is_among(samples) }
  claim lists_worst(result, samples, count)

  var judged = samples.filter(sample => sample.error() is not none)
  prove is_in_order(judged)
  judged.sort_by(sample => sample.mildness())
  prove every later in 0..judged.size {
    every earlier in 0..later { is_listed_before(judged[earlier], judged[later]) }
  }

  copy judged.first_items(count)
}

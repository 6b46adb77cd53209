// What a search found.

import unicode
import ./domain { Domain }
import ./input { Input }
import ./regions { Region, tabulate }
import ./sample { Sample, is_in_order, is_listed_before }
import ./steps { Error }

must only panic explicitly

pub type Report {
  // The worst error that was found. An input that wasn't tried may have a larger one.
  pub readonly lower_bound: Error,
  // The sample that had that error. If several did, it's the one with the lowest input.
  pub readonly worst_found: Sample,
  // The worst few samples, beginning with that one.
  pub readonly worst_inputs: List<Sample>,
  // What happened at each known input in the domain, in the order in which they were first given.
  pub readonly known_inputs: List<Sample>,
  // The table of errors, which covers the domain from its low end to its high end.
  pub readonly regions: List<Region>,
  // The number of different inputs that were tried, and of those whose reference was NaN.
  pub readonly tried: Size,
  pub readonly unjudged: Size,
  // The number of tried inputs where both functions gave the same infinity. Those are 0 steps off,
  // but the reference may have overflowed too.
  pub readonly same_infinity: Size,
  // The one of those whose input is nearest to zero. Of two, it's the negative one.
  pub readonly nearest_same_infinity: Sample?,
  // How many possible zeros of the reference were seen but not followed, because of
  // `Options.zeros`.
  pub readonly zeros_skipped: Size,
  // How many different known inputs were outside the domain, and so weren't tried or listed.
  pub readonly known_outside: Size,
}
  claim @worst_found.error() == @lower_bound
  claim (@nearest_same_infinity is none) == (@same_infinity == 0)

pub Report is Shown {
  fn text(self) -> Text {
    findings = findings_text(
      @lower_bound, @worst_inputs, @tried, @unjudged, @same_infinity, @nearest_same_infinity,
      @zeros_skipped, @known_outside,
    )

    findings + known_text(@known_inputs) + "\n" + table_text(@regions)
  }
}

// A report's text, down to the end of its worst inputs.
internal fn findings_text<In: Input>(
  lower_bound: Error,
  worst_inputs: [Sample<In>],
  tried: Size,
  unjudged: Size,
  same_infinity: Size,
  nearest_same_infinity: Sample<In>?,
  zeros_skipped: Size,
  known_outside: Size,
) -> Text {
  var text = "Worst error: at least {as_bound(lower_bound)}\n"
  text.add("That's only a lower bound, from {tried.with_commas()} of the inputs.\n")
  if unjudged > 0 {
    text.add("The reference was NaN for {unjudged.with_commas()} of those, which are unjudged.\n")
  }

  if nearest_same_infinity is some(sample) {
    text.add("Both gave the same infinity for {same_infinity.with_commas()} of those, ")
    text.add("such as {sample.input.literal()}, so the reference may have overflowed too.\n")
  }

  if zeros_skipped > 0 {
    text.add("The limit on zeros left {zeros_skipped.with_noun("possible zero")} unexplored.\n")
  }

  if known_outside > 0 {
    text.add("The search skipped {known_outside.with_noun("known input")} outside the domain.\n")
  }

  text.add("\nWorst inputs found:\n")
  for sample in worst_inputs { text.add("  {sample}\n") }
  text
}

internal fn known_text<In: Input>(known_inputs: [Sample<In>]) -> Text {
  if known_inputs.is_empty() { return "" }
  var text = "\nKnown inputs:\n"
  for sample in known_inputs { text.add("  {sample}\n") }
  text
}

fn as_bound(error: Error) -> Text {
  match error {
    :steps(_) => "{error}"
    :nan_for_infinity => "a NaN where the reference is infinite"
    :non_finite => "a non-finite result where the reference is finite"
  }
}

internal fn table_text<In: Input>(regions: [Region<In>]) -> Text {
  var rows: List<List<Text>> = [
    ["from", "to", "worst found", "error at least", "at", "tried", "unjudged"],
  ]
  for region in regions {
    error = region.worst_found.error()
    rows.push([
      region.domain.low().literal(),
      region.domain.high().literal(),
      region.grade().label,
      if error is some(found) { "{found}" } else { "-" },
      if error is none { "-" } else { region.worst_found.input.literal() },
      region.tried.with_commas(),
      region.unjudged.with_commas(),
    ])
  }

  unicode.format_table(rows, [:left, :left, :left, :right, :left, :right, :right]).trim_end()
}

// The reference was NaN at every input, so there's no error to report, not even 0.
pub data NothingJudged {}

pub NothingJudged is Shown {
  fn text(self) -> Text { "the reference gave NaN for every input that was tried" }
}

// Says that the list has the worst `count` of the samples that could be judged, from the worst
// down.
internal spec fn lists_worst<In: Input>(
  list: [Sample<In>],
  samples: [Sample<In>],
  count: Size,
) -> Bool {
  list.size == min(count, samples.count(sample => not sample.expected.is_nan()))
    and (every listed in list { not listed.expected.is_nan() })
    and (every at in 1..list.size { is_listed_before(list[at - 1], list[at]) })
    and every sample in samples {
      sample.is_among(list) or every listed in list { is_listed_before(listed, sample) }
    }
}

internal spec fn gave_same_infinity<In: Plain>(sample: Sample<In>) -> Bool {
  (sample.actual == F64.infinity() and sample.expected == F64.infinity())
    or (sample.actual == -F64.infinity() and sample.expected == -F64.infinity())
}

// Says that of the samples where both functions gave the same infinity, this is the nearest to
// zero, and the lowest of those that are equally near.
internal spec fn is_nearest_same_infinity<In: Input>(
  nearest: Sample<In>,
  samples: [Sample<In>],
) -> Bool {
  nearest.is_among(samples) and gave_same_infinity(nearest) and every sample in samples {
    if gave_same_infinity(sample) {
      not (sample.input.magnitude() < nearest.input.magnitude())
        and not (sample.input.magnitude() == nearest.input.magnitude()
          and sample.input.places() < nearest.input.places())
    }
  }
}

// Says that the bound, the lists, the counts and each row are right for these samples.
internal spec fn Report.sums_up(self, samples: [Sample], worst_count: Size) -> Bool {
  (every sample in samples { not is_listed_before(sample, @worst_found) })
    and lists_worst(@worst_inputs, samples, worst_count)
    and (every listed in @known_inputs { listed.is_among(samples) })
    and (every region in @regions { region.sums_up(samples, 0) })
    and @tried == samples.size
    and @unjudged == samples.count(sample => sample.expected.is_nan())
    and @same_infinity == samples.count(sample => gave_same_infinity(sample))
    and if @nearest_same_infinity is some(nearest) { is_nearest_same_infinity(nearest, samples) }
}

internal fn Report.new(
  samples: [Sample],
  parts: [Domain],
  worst_count: Size,
  zeros_skipped: Size,
  take known_inputs: List<Sample>,
  known_outside: Size,
) -> Report fails NothingJudged {
  proved require is_in_order(samples)
  proved require every listed in known_inputs { listed.is_among(samples) }

  claim fails == samples.all(sample => sample.error() is none)
  claim if succeeds {
    every sample in samples {
      if sample.error() is some(error) { error.rank() <= result.lower_bound.rank() }
    }
  }

  claim if succeeds { result.worst_found.is_among(samples) }
  claim if succeeds {
    every sample in result.worst_inputs { sample.is_among(samples) }
  }

  claim if succeeds {
    every region in result.regions { region.worst_found.is_among(samples) }
  }

  claim if succeeds { result.regions.map(region => region.domain) == parts }
  claim if succeeds {
    identical(result.known_inputs, old known_inputs) and result.known_outside == known_outside
  }

  claim if succeeds { result.sums_up(samples, worst_count) }
  claim if succeeds and worst_count > 0 {
    result.worst_inputs.size > 0 and identical(result.worst_inputs[0], result.worst_found)
  }

  worst_found = samples.max_by(sample => sample.rank()) else fail NothingJudged {}
  lower_bound = worst_found.error() else fail NothingJudged {}
  (same_infinity, nearest_same_infinity) = same_infinities(samples)
  Report {
    lower_bound,
    worst_found,
    worst_inputs: worst_of(samples, worst_count),
    known_inputs,
    regions: tabulate(samples, 0, parts),
    tried: samples.size,
    unjudged: samples.count(sample => sample.error() is none),
    same_infinity,
    nearest_same_infinity,
    zeros_skipped,
    known_outside,
  }
}

// Counts the samples where both functions gave the same infinity, and finds the nearest to zero.
internal fn same_infinities<In: Input>(samples: [Sample<In>]) -> (Size, Sample<In>?) {
  proved require is_in_order(samples)

  claim result.0 == samples.count(sample => gave_same_infinity(sample))
  claim (result.1 is none) == (result.0 == 0)
  claim if result.1 is some(nearest) { is_nearest_same_infinity(nearest, samples) }

  found =
    samples.filter(sample => sample.actual == sample.expected and not sample.actual.is_finite())
  (found.size, found.min_by(sample => sample.input.magnitude()))
}

internal fn worst_of<In: Input>(samples: [Sample<In>], count: Size) -> List<Sample<In>> {
  proved require is_in_order(samples)

  claim every listed in result { listed.is_among(samples) }
  claim lists_worst(result, samples, count)

  var judged = samples.filter(sample => sample.error() is not none)
  prove is_in_order(judged)
  judged.sort_by(sample => sample.mildness())
  prove every later in 0..judged.size {
    every earlier in 0..later { is_listed_before(judged[earlier], judged[later]) }
  }

  copy judged.first_items(count)
}

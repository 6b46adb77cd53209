// Sums up the samples in each region of the domain.

import ./borders { Grade, grade_of }
import ./domain { Domain }
import ./input { Input }
import ./sample { Sample, is_in_order, is_listed_before }

must only panic explicitly

// A row of a table of errors. It stands for each tried input whose argument lies in its domain.
pub type Region<In: Plain = F64> {
  // Search this by itself for a closer look.
  pub readonly domain: Domain,
  // Its error is a lower bound for the region, or none if nothing there could be judged.
  pub readonly worst_found: Sample<In>,
  pub readonly tried: Size,
  pub readonly unjudged: Size,
}

// The grade of the worst error that was found. Other inputs in the region may be better or worse.
pub fn Region.grade(self) -> Grade { grade_of(@worst_found) }

// Says that the row shows the worst of the samples whose argument is in its domain, or the lowest
// input of a tie, and counts just those.
internal spec fn Region.sums_up<In: Input>(self, samples: [Sample<In>], axis: Size) -> Bool {
  require axis < In.arity

  @domain.has(@worst_found.input.argument(axis))
    and @tried == samples.count(sample => @domain.has(sample.input.argument(axis)))
    and @unjudged == samples.count(
      sample => @domain.has(sample.input.argument(axis)) and sample.expected.is_nan()
    )
    and every sample in samples {
      if @domain.has(sample.input.argument(axis)) { not is_listed_before(sample, @worst_found) }
    }
}

spec fn is_sorted_along<In: Input>(samples: [Sample<In>], axis: Size) -> Bool {
  require axis < In.arity

  every later in 0..samples.size {
    every earlier in 0..later { samples[earlier].place(axis) <= samples[later].place(axis) }
  }
}

// There must be a sample in each part.
internal fn tabulate(samples: [Sample], parts: [Domain]) -> List<Region> {
  proved require is_in_order(samples)

  parts.map(domain => region_of(samples, 0, domain))
}

// Makes the table for one of several arguments.
internal fn tabulate_along<In: Input>(
  take samples: List<Sample<In>>,
  axis: Size,
  parts: [Domain],
) -> List<Region<In>> {
  require axis < In.arity

  samples.sort_by_int(sample => sample.place(axis))
  parts.map(domain => region_of(samples, axis, domain))
}

fn region_of<In: Input>(samples: [Sample<In>], axis: Size, domain: Domain) -> Region<In> {
  require axis < In.arity
  proved require is_sorted_along(samples, axis)

  claim result.domain == domain and result.worst_found.is_among(samples)
  claim result.sums_up(samples, axis)

  onward = samples[samples.partition_point(sample => sample.place(axis) < domain.first)..]
  inside = onward[..onward.partition_point(sample => sample.place(axis) <= domain.last)]
  worst_found = inside.min_by(sample => (-sample.rank(), sample.input.places()))
    else panic("each region has a sample")

  Region {
    domain,
    worst_found,
    tried: inside.size,
    unjudged: inside.count(sample => sample.error() is none),
  }
}

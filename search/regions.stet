// Sums up the samples in each region of the domain.

import ./borders { Grade, grade_of }
import ./domain { Domain }
import ./sample { Sample, is_in_order }

must only panic explicitly

// A row of the table of errors.
pub type Region {
  // Search this by itself for a closer look.
  pub readonly domain: Domain,
  // Its error is a lower bound for the region, or none if nothing there could be judged.
  pub readonly worst_found: Sample,
  pub readonly tried: Size,
  pub readonly unjudged: Size,
}

// The grade of the worst error that was found. Other inputs in the region may be better or worse.
pub fn Region.grade(self) -> Grade { grade_of(@worst_found) }

// Says that the row shows the worst of the samples that are in its domain, and counts just those.
internal spec fn Region.sums_up(self, samples: [Sample]) -> Bool {
  @domain.has(@worst_found.input)
    and @tried == samples.count(sample => @domain.has(sample.input))
    and @unjudged == samples.count(sample => @domain.has(sample.input) and sample.expected.is_nan())
    and every sample in samples {
      if @domain.has(sample.input) { sample.rank() <= @worst_found.rank() }
    }
}

// There must be a sample in each part.
internal fn tabulate(samples: [Sample], parts: [Domain]) -> List<Region> {
  proved require is_in_order(samples)

  parts.map(domain => region_of(samples, domain))
}

fn region_of(samples: [Sample], domain: Domain) -> Region {
  proved require is_in_order(samples)

  claim result.domain == domain and result.worst_found.is_among(samples)
  claim result.sums_up(samples)

  onward = samples[samples.partition_point(sample => sample.place() < domain.first)..]
  inside = onward[..onward.partition_point(sample => sample.place() <= domain.last)]
  Region {
    domain,
    worst_found: inside.max_by(sample => sample.rank()) else panic("each region has a sample"),
    tried: inside.size,
    unjudged: inside.count(sample => sample.error() is none),
  }
}

// Sums up the samples in each region of the domain.

import ./borders { Grade, grade_of }
import ./domain { Domain }
import ./sample { Sample }

must only panic explicitly

// A row of the table of errors.
pub type Region {
  // Search this by itself for a closer look.
  pub readonly domain: Domain,
  // Its error is a lower bound for the region, or none if nothing there could be judged.
  pub readonly worst_found: Sample,
  pub readonly tried: Size,
  pub readonly unjudged: Size,
}

// The grade of the worst error that was found. Other inputs in the region may be better or worse.
pub fn Region.grade(self) -> Grade { grade_of(@worst_found) }

// The samples must be in order of input, and there must be one in each part.
internal fn tabulate(samples: [Sample], parts: [Domain]) -> List<Region> {
  parts.map(domain => region_of(samples, domain))
}

fn region_of(samples: [Sample], domain: Domain) -> Region {
  claim result.domain == domain and result.worst_found.is_among(samples)

  onward = samples[samples.partition_point(sample => sample.place() < domain.first)..]
  inside = onward[..onward.partition_point(sample => sample.place() <= domain.last)]
  Region {
    domain,
    worst_found: inside.max_by(sample => sample.rank()) else panic("each region has a sample"),
    tried: inside.size,
    unjudged: inside.count(sample => sample.error() is none),
  }
}

// Sums up the samples in each region of the domain.

import ./domain { Domain, is_tiled }
import ./grade { Grade, grade_of }
import ./input { Input }
import ./sample { Sample, is_in_order, is_listed_before }

must only panic explicitly

// A row of a table of errors. It stands for each tried input whose argument lies in its domain.
pub type Region<In: Plain = F64> {
  // Search this by itself for a closer look.
  pub readonly domain: Domain,
  // Its error is a lower bound for the region, or none if nothing there could be judged.
  pub readonly worst_found: Sample<In>,
  pub readonly tried: Size,
  pub readonly unjudged: Size,
}

// The grade of the worst error that was found. Other inputs in the region may be better or worse.
pub fn Region.grade(self) -> Grade { grade_of(@worst_found) }

// Says that the row shows the worst of the samples whose argument is in its domain, or the lowest
// input of a tie, and counts just those.
internal spec fn Region.sums_up<In: Input>(self, samples: [Sample<In>], axis: Size) -> Bool {
  require axis < In.arity

  @domain.has(@worst_found.input.argument(axis))
    and @tried == samples.count(sample => @domain.has(sample.input.argument(axis)))
    and @unjudged == samples.count(
      sample => @domain.has(sample.input.argument(axis)) and sample.expected.is_nan()
    )
    and every sample in samples {
      if @domain.has(sample.input.argument(axis)) { not is_listed_before(sample, @worst_found) }
    }
}

spec fn is_sorted_along<In: Input>(samples: [Sample<In>], axis: Size) -> Bool {
  require axis < In.arity

  every later in 0..samples.size {
    every earlier in 0..later { samples[earlier].place(axis) <= samples[later].place(axis) }
  }
}

// Makes the table for one argument. There must be a sample in each part.
internal fn tabulate<In: Input>(
  samples: [Sample<In>],
  axis: Size,
  parts: [Domain],
) -> List<Region<In>> {
  require axis < In.arity
  proved require is_in_order(samples)

  claim result.map(region => region.domain) == parts
  claim every region in result {
    region.sums_up(samples, axis) and region.worst_found.is_among(samples)
  }

  // The samples are in order of their first argument already.
  if axis == 0 { return parts.map(domain => region_of(samples, axis, domain)) }
  var sorted = copy samples
  sorted.sort_by_int(sample => sample.place(axis))
  parts.map(domain => region_of(sorted, axis, domain))
}

fn region_of<In: Input>(samples: [Sample<In>], axis: Size, domain: Domain) -> Region<In> {
  require axis < In.arity
  proved require is_sorted_along(samples, axis)

  claim result.domain == domain and result.worst_found.is_among(samples)
  claim result.sums_up(samples, axis)

  inside = samples_in(samples, axis, domain)
  worst_found = inside.min_by(sample => (sample.mildness(), sample.input.places()))
    else panic("each region has a sample")

  Region {
    domain,
    worst_found,
    tried: inside.size,
    unjudged: inside.count(sample => sample.error() is none),
  }
}

fn samples_in<In: Input>(samples: [Sample<In>], axis: Size, domain: Domain) -> [Sample<In>] {
  require axis < In.arity
  proved require is_sorted_along(samples, axis)

  claim result.size == samples.count(sample => domain.has(sample.input.argument(axis)))
  claim result.count(sample => sample.expected.is_nan())
    == samples.count(sample => domain.has(sample.input.argument(axis)) and sample.expected.is_nan())

  claim every sample in result {
    domain.has(sample.input.argument(axis)) and sample.is_among(samples)
  }

  claim every sample in samples {
    if domain.has(sample.input.argument(axis)) { sample.is_among(result) }
  }

  start = samples.partition_point(sample => sample.place(axis) < domain.first)
  end = start + samples[start..].partition_point(sample => sample.place(axis) <= domain.last)
  prove every at in 0..samples.size {
    domain.has(samples[at].input.argument(axis)) == (start <= at < end)
  }

  prove samples[..start].count(sample => domain.has(sample.input.argument(axis))) == 0
  prove samples[end..].count(sample => domain.has(sample.input.argument(axis))) == 0
  prove samples[..start].count(
    sample => domain.has(sample.input.argument(axis)) and sample.expected.is_nan()
  ) == 0
  prove samples[end..].count(
    sample => domain.has(sample.input.argument(axis)) and sample.expected.is_nan()
  ) == 0
  samples[start..end]
}

// Rows that cover the domain account for each sample once.
internal proof fn rows_add_up<In: Input>(
  table: [Region<In>],
  samples: [Sample<In>],
  axis: Size,
  whole: Domain,
) {
  require axis < In.arity, is_tiled(whole, table.map(region => region.domain))
  require every region in table { region.sums_up(samples, axis) }
  require every sample in samples { whole.has(sample.input.argument(axis)) }

  claim table.sum(region => region.tried) == samples.size
  claim table.sum(region => region.unjudged) == samples.count(sample => sample.expected.is_nan())
  claim every sample in samples {
    any region in table { not is_listed_before(sample, region.worst_found) }
  }

  first_rows_add_up(table, samples, axis, whole, table.size)
}

proof fn first_rows_add_up<In: Input>(
  table: [Region<In>],
  samples: [Sample<In>],
  axis: Size,
  whole: Domain,
  count: Int,
) {
  require axis < In.arity, is_tiled(whole, table.map(region => region.domain))
  require every region in table { region.sums_up(samples, axis) }
  require every sample in samples { whole.has(sample.input.argument(axis)) }
  require 1 <= count <= table.size

  spec last = table[count - 1].domain.last

  claim table[..count].sum(region => region.tried)
    == samples.count(sample => sample.place(axis) <= last)
  claim table[..count].sum(region => region.unjudged)
    == samples.count(sample => sample.place(axis) <= last and sample.expected.is_nan())

  claim every sample in samples {
    if sample.place(axis) <= last {
      any region in table { not is_listed_before(sample, region.worst_found) }
    }
  }

  decreases count

  if count > 1 { first_rows_add_up(table, samples, axis, whole, count - 1) }
}

// Keeps every sample that a search has taken.

import ../arithmetic/pair { Pair }
import ./domain { Domain, float_at }
import ./sample { Sample, measure }

must only panic explicitly

internal type Trail {
  internal readonly domain: Domain,
  internal readonly by_place: Map<Int, Sample>,
}

internal fn Trail.new(domain: Domain) -> Trail { Trail { domain, by_place: Map() } }

// Samples the domain's nearest input to a place. A search runs the user's code only through this,
// and only once for each input.
internal fn Trail.visit(
  edit self,
  function: pure fn(F64) -> F64 uses nothing,
  reference: pure fn(Pair) -> Pair uses nothing,
  place: i128,
) -> ignorable Sample {
  inside = @domain.nearest(place)
  if @by_place.get(inside) is some(known) { return known }
  sample = measure(function, reference, float_at(inside))
  @by_place[inside] = sample
  sample
}

// Returns the samples in order of their inputs.
internal fn Trail.in_order(self) -> List<Sample> {
  var samples = @by_place.values()
  samples.sort_by_int(sample => sample.place())
  samples
}

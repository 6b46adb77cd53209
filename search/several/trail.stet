// Keeps every sample that a search of several arguments has taken.

import ../../arithmetic/pair { Pair }
import ../domain { Domain }
import ../input { Input }
import ../sample { Sample, is_in_order, measure }
import ./points { Point, is_within, nearest_input }

must only panic explicitly

internal type Trail<n> {
  internal readonly domains: [Domain; n],
  internal readonly by_places: Map<[Int; n], Sample<[F64; n]>>,
}

internal fn Trail.new(domains: [Domain; n]) -> Trail<n> { Trail { domains, by_places: Map() } }

// Samples the domains' nearest input to a point. A search runs the user's code only through this,
// and only once for each input.
internal fn Trail.visit(
  edit self,
  function: pure fn([F64; n]) -> F64 uses nothing,
  reference: pure fn([Pair; n]) -> Pair uses nothing,
  point: Point<n>,
) -> ignorable Sample<[F64; n]> {
  input = nearest_input(@domains, point)
  places = input.places()
  if @by_places.get(places) is some(known) { return known }
  sample = measure(function, reference, input)
  @by_places[places] = sample
  sample
}

// Returns the samples in order of their inputs.
internal fn Trail.in_order(self) -> List<Sample<[F64; n]>> {
  var samples = @by_places.values()
  samples.sort_by(sample => sample.input.places())
  samples
}

// Keeps every sample that a search of several arguments has taken.

import ../../arithmetic/pair { Pair }
import ../domain { Domain }
import ../input { Input }
import ../sample { Sample, is_in_order, measure }
import ./points { Point, is_within, nearest_input }

must only panic explicitly

// It's unique, so that no sample can be taken on a copy and then forgotten.
pub unique type Trail<n> {
  internal readonly domains: [Domain; n],
  internal readonly by_places: Map<[Int; n], Sample<[F64; n]>>,
}
  claim every places, sample in @by_places { sample.input.places() == places }
  claim every method {
    @domains == old @domains
      and every key, kept in old @by_places { identical(@by_places.get(key), some(kept)) }
  }

pub spec fn Trail.is_for(self, domains: [Domain; n]) -> Bool { @domains == domains }

// Says that every sample is a true one, from inside the domains.
internal spec fn Trail.is_faithful(
  self,
  domains: [Domain; n],
  function: pure fn([F64; n]) -> F64 uses nothing,
  reference: pure fn([Pair; n]) -> Pair uses nothing,
) -> Bool {
  @is_for(domains) and every _, sample in @by_places {
    is_within(sample.input, domains) and sample.is_reproduced_by(function, reference)
  }
}

// It's opaque so that a search's loops can carry it from `visit`'s claim, without looking inside.
internal spec fn Trail.has_tried(self, inputs: [[F64; n]]) -> Bool {
  opaque
  every input in inputs { @by_places.has(input.places()) }
}

internal fn Trail.new(domains: [Domain; n]) -> Trail<n> { Trail { domains, by_places: Map() } }

// Samples the domains' nearest input to a point. A search runs the user's code only through this,
// and only once for each input.
internal fn Trail.visit(
  edit self,
  function: pure fn([F64; n]) -> F64 uses nothing,
  reference: pure fn([Pair; n]) -> Pair uses nothing,
  point: Point<n>,
) -> ignorable Sample<[F64; n]> {
  claim before measure<[F64; n]>(_, _, input) { is_within(input, old @domains) }
  claim before measure<[F64; n]>(_, _, input) { not (old @by_places).has(input.places()) }
  claim @by_places.size == old @by_places.size + measure.calls.size
  claim every measure<[F64; n]>(_, _, _) returned sample { identical(sample, result) }
  claim any _, kept in @by_places { identical(kept, result) }
  claim @by_places.has(nearest_input(old @domains, point).places())
  claim every key, kept in old @by_places { identical(@by_places.get(key), some(kept)) }
  claim every inputs: List<[F64; n]> {
    if (old self).has_tried(inputs) { @has_tried(inputs) }
  }

  claim if (old self).is_faithful(old @domains, function, reference) {
    @is_faithful(old @domains, function, reference)
  }

  nearest = nearest_input(@domains, point)
  places = nearest.places()
  if @by_places.get(places) is some(known) { return known }
  sample = measure(function, reference, nearest)
  @by_places[places] = sample
  sample
}

internal fn Trail.samples_at(self, inputs: [[F64; n]]) -> List<Sample<[F64; n]>> {
  proved require @has_tried(inputs)

  claim result.size == inputs.size
  claim every at in 0..inputs.size { identical(result[at].input, inputs[at]) }
  claim every sample in result {
    any _, kept in @by_places { identical(sample, kept) }
  }

  inputs.map(input => @by_places.get(input.places()) else panic("callers prove that it was tried"))
}

// Returns the samples in order of their inputs.
internal fn Trail.in_order(self) -> List<Sample<[F64; n]>> {
  claim is_permutation(result, @by_places.values())
  claim result.size == @by_places.size and is_in_order(result)
  claim every _, kept in @by_places { kept.is_among(result) }
  claim every sample in result {
    any _, kept in @by_places { identical(sample, kept) }
  }

  var samples = @by_places.values()
  samples.sort_by(sample => sample.input.places())
  samples
}

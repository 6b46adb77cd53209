// Keeps every sample that a search has taken.

import ../arithmetic/pair { Pair }
import ./domain { Domain, float_at, place_of }
import ./sample { Sample, is_in_order, measure }

must only panic explicitly

// It's unique, so that no sample can be taken on a copy and then forgotten.
pub unique type Trail {
  internal readonly domain: Domain,
  internal readonly by_place: Map<Int, Sample>,
}
  claim every place, sample in @by_place { sample.place() == place }
  claim every method {
    @domain == old @domain
      and every key, kept in old @by_place { identical(@by_place.get(key), some(kept)) }
  }

pub spec fn Trail.is_for(self, domain: Domain) -> Bool { @domain == domain }

// Says that every sample is a true one, from inside the domain.
internal spec fn Trail.is_faithful(
  self,
  domain: Domain,
  function: pure fn(F64) -> F64 uses nothing,
  reference: pure fn(Pair) -> Pair uses nothing,
) -> Bool {
  @is_for(domain) and every _, sample in @by_place {
    domain.has(sample.input) and sample.is_reproduced_by(function, reference)
  }
}

// It's opaque so that a search's loops can carry it from `visit`'s claim, without looking inside.
internal spec fn Trail.has_tried(self, inputs: [F64]) -> Bool {
  opaque
  every input in inputs { @by_place.has(place_of(input)) }
}

internal fn Trail.new(domain: Domain) -> Trail { Trail { domain, by_place: Map() } }

// Samples the domain's nearest input to a place. A search runs the user's code only through this,
// and only once for each input.
internal fn Trail.visit(
  edit self,
  function: pure fn(F64) -> F64 uses nothing,
  reference: pure fn(Pair) -> Pair uses nothing,
  place: i128,
) -> ignorable Sample {
  claim before measure<F64>(_, _, input) { (old @domain).has(input) }
  claim before measure<F64>(_, _, input) { not (old @by_place).has(place_of(input)) }
  claim @by_place.size == old @by_place.size + measure.calls.size
  claim every measure<F64>(_, _, _) returned sample { identical(sample, result) }
  claim any _, kept in @by_place { identical(kept, result) }
  claim @by_place.has((old @domain).nearest(place))
  claim every key, kept in old @by_place { identical(@by_place.get(key), some(kept)) }
  claim every inputs: List<F64> {
    if (old self).has_tried(inputs) { @has_tried(inputs) }
  }

  claim if (old self).is_faithful(old @domain, function, reference) {
    @is_faithful(old @domain, function, reference)
  }

  inside = @domain.nearest(place)
  if @by_place.get(inside) is some(known) { return known }
  sample = measure(function, reference, float_at(inside))
  @by_place[inside] = sample
  sample
}

internal fn Trail.samples_at(self, inputs: [F64]) -> List<Sample> {
  proved require @has_tried(inputs)

  claim result.size == inputs.size
  claim every at in 0..inputs.size { identical(result[at].input, inputs[at]) }
  claim every sample in result {
    any _, kept in @by_place { identical(sample, kept) }
  }

  inputs.map(input => @by_place[place_of(input)])
}

// Returns the samples in order of their inputs.
internal fn Trail.in_order(self) -> List<Sample> {
  claim is_permutation(result, @by_place.values())
  claim result.size == @by_place.size and is_in_order(result)
  claim every _, kept in @by_place { kept.is_among(result) }
  claim every sample in result {
    any _, kept in @by_place { identical(sample, kept) }
  }

  var samples = @by_place.values()
  samples.sort_by_int(sample => sample.place())
  samples
}

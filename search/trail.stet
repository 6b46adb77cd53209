// Keeps every sample that a search has taken.

import ../arithmetic/pair { Pair }
import ./input { Input }
import ./sample { Sample, is_in_order, measure }

must only panic explicitly

// It's unique, so that no sample can be taken on a copy and then forgotten.
pub unique type Trail<In: Input> {
  internal readonly domains: In.Domains,
  internal readonly by_places: Map<In.Places, Sample<In>>,
}
  claim every places, sample in @by_places { sample.input.places() == places }
  claim every method {
    @domains == old @domains
      and every key, kept in old @by_places { identical(@by_places.get(key), some(kept)) }
  }

pub spec fn Trail.is_for(self, domains: In.Domains) -> Bool { @domains == domains }

// Says that every sample is a true one, from inside the domains.
internal spec fn Trail.is_faithful(
  self,
  domains: In.Domains,
  function: pure fn(In) -> F64 uses nothing,
  reference: pure fn(In.Pairs) -> Pair uses nothing,
) -> Bool {
  @is_for(domains) and every _, sample in @by_places {
    sample.input.is_within(domains) and sample.is_reproduced_by(function, reference)
  }
}

// It's opaque so that a search's loops can carry it from `visit`'s claim, without looking inside.
internal spec fn Trail.has_tried(self, inputs: [In]) -> Bool {
  opaque
  every input in inputs { @by_places.has(input.places()) }
}

internal fn Trail.new(domains: In.Domains) -> Trail<In> { Trail { domains, by_places: Map() } }

// Samples the domains' nearest input to a point. A search runs the user's code only through this,
// and only once for each input.
internal fn Trail.visit(
  edit self,
  function: pure fn(In) -> F64 uses nothing,
  reference: pure fn(In.Pairs) -> Pair uses nothing,
  point: In.Point,
) -> ignorable Sample<In> {
  claim before measure<In>(_, _, input) { input.is_within(old @domains) }
  claim before measure<In>(_, _, input) { not (old @by_places).has(input.places()) }
  claim @by_places.size == old @by_places.size + measure.calls.size
  claim every measure<In>(_, _, _) returned sample { identical(sample, result) }
  claim any _, kept in @by_places { identical(kept, result) }
  claim @by_places.has(In.nearest_to(point, old @domains).places())
  claim every key, kept in old @by_places { identical(@by_places.get(key), some(kept)) }
  claim every inputs: List<In> {
    if (old self).has_tried(inputs) { @has_tried(inputs) }
  }

  claim if (old self).is_faithful(old @domains, function, reference) {
    @is_faithful(old @domains, function, reference)
  }

  nearest = In.nearest_to(point, @domains)
  places = nearest.places()
  if @by_places.get(places) is some(earlier) { return earlier }
  sample = measure(function, reference, nearest)
  @by_places[places] = sample
  sample
}

internal fn Trail.samples_at(self, inputs: [In]) -> List<Sample<In>> {
  proved require @has_tried(inputs)

  claim result.size == inputs.size
  claim every at in 0..inputs.size { identical(result[at].input, inputs[at]) }
  claim every sample in result {
    any _, kept in @by_places { identical(sample, kept) }
  }

  inputs.map(input => @by_places.get(input.places()) else panic("callers prove that it was tried"))
}

// Returns the samples in order of their inputs.
internal fn Trail.in_order(self) -> List<Sample<In>> {
  claim is_permutation(result, @by_places.values())
  claim result.size == @by_places.size and is_in_order(result)
  claim every _, kept in @by_places { kept.is_among(result) }
  claim every sample in result {
    any _, kept in @by_places { identical(sample, kept) }
  }

  var samples = @by_places.values()

  // Sorting by one Int is faster, where that's enough.
  if In.arity == 1 {
    samples.sort_by_int(sample => sample.place())
  } else if In.arity > 1 {
    // The key's first part adds nothing to the order. Without it, the key is taken for a cheap one
    // and made again for each comparison, which doubles the sort's work.
    samples.sort_by(sample => (sample.place(), sample.input.places()))
  }

  samples
}

// Says which samples to close in on.

import ./input { Input }
import ./sample { Sample }

must only panic explicitly

// Samples to divide into runs of neighbors, and the places of any known inputs among them.
internal data Leads<In: Input> { samples: List<Sample<In>>, known: Set<In.Places>? }

// Leads to the worst sample of each run.
internal fn Leads.to_worst(take samples: List<Sample<In>>) -> Leads<In> {
  Leads { samples, known: none }
}

// Leads to each known input. The survey's samples only show what's around those.
internal fn Leads.to_known(known: [Sample<In>], surveyed: [Sample<In>]) -> Leads<In> {
  places = Set.of(known.map(sample => sample.input.places()))
  if known.is_empty() { return Leads { samples: [], known: places } }
  others = surveyed.filter(sample => not places.has(sample.input.places()))
  Leads { samples: others + known, known: places }
}

// Returns the samples of a run to climb from, each with its prominence. It leaves out those that
// have no error to follow, or one that can't get any worse.
internal fn Leads.starts_in(self, run: [Sample<In>]) -> List<(Sample<In>, F64)> {
  var starts: List<Sample<In>> = if @known is some(places) {
    run.filter(sample => places.has(sample.input.places()))
  } else {
    [run.max_by(sample => sample.rank()) else panic("a run isn't empty")]
  }

  starts.retain(start => start.rank() > 0 and start.error() != :non_finite)
  if starts.is_empty() { return [] }
  median =
    run.map(sample => sample.rank()).sorted().get(run.size / 2) else panic("a run isn't empty")
  starts.map(start => (start, F64(start.rank()) / (F64(median) + 2.0)))
}

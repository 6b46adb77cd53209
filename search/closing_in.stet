// Closes in on the neighborhoods whose samples look worst.

import random { Rng }
import ./leads { Leads }
import ./sample { Sample }
import ./survey { spread }

must only panic explicitly

internal const neighborhood_size = 32
const samples_per_round = 8

// A sample to climb from, in a run of consecutive samples.
internal data Neighborhood<In: Plain = F64, Radius: Plain = u64> {
  worst: Sample<In>,
  // How far the run reaches from that sample, in places, for each argument.
  radius: Radius,
  // Its error as a multiple of the run's median one.
  prominence: F64,
}

// Climbs from up to `limit` neighborhoods.
internal fn close_in(
  take leads: Leads<F64>,
  limit: Size,
  edit rng: Rng,
  visit: fn(i128) -> Sample,
) {
  for start in chosen(neighborhoods(leads), limit) { climb(start, edit rng, visit) }
}

// With one argument, neighbors are simply the samples that are next in order.
fn neighborhoods(take leads: Leads<F64>) -> List<Neighborhood> {
  leads.samples.sort_by_int(sample => sample.place())
  samples = leads.samples
  var found = List<Neighborhood>()
  for start in 0..samples.size by neighborhood_size {
    run = samples[start..min(start + neighborhood_size, samples.size)]
    for (worst, prominence) in leads.starts_in(run) {
      // The peak may lie just outside the run, so the radius takes in one more sample on each side.
      below = worst.distance_to(samples[max(start - 1, 0)])
      above = worst.distance_to(samples[min(start + run.size, samples.size - 1)])
      found.push(Neighborhood { worst, radius: max(below, above), prominence })
    }
  }

  found
}

// Half of the limit goes to the largest errors. The rest goes to those that stand out most from
// their surroundings, or one wide collapse would draw all the effort away from a narrow one.
internal fn chosen<In: Plain, Radius: Plain>(
  take candidates: List<Neighborhood<In, Radius>>,
  limit: Size,
) -> List<Neighborhood<In, Radius>> {
  if candidates.size <= limit { return candidates }
  candidates.sort_by(candidate => candidate.worst.mildness())
  candidates[limit.ceil_div(2)..].sort_by(candidate => -candidate.prominence)
  candidates.truncate(limit)
  candidates
}

// Samples a window around the worst input so far, again and again, as the window shrinks to
// nothing. Rounding errors are noisy, so there's no slope to follow from one float to the next.
fn climb(start: Neighborhood, edit rng: Rng, visit: fn(i128) -> Sample) {
  var worst = start.worst, radius = start.radius
  while radius > 0 and worst.error() != :non_finite {
    decreases radius

    center = i128(worst.place())
    for place in spread(center - radius, center + radius, samples_per_round, edit rng) {
      sample = visit(place)
      if sample.rank() > worst.rank() { worst = sample }
    }

    radius = u64(i128(radius) * 2 / 3)
  }
}

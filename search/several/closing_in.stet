// Closes in on the neighborhoods whose samples look worst, in all of the arguments.

import random { Rng }
import ../closing_in { Neighborhood, chosen, neighborhood_size }
import ../domain { Domain }
import ../leads { Leads }
import ../sample { Sample }
import ../survey { spread }
import ./points { Point, moved, per_axis, point_of }
import ./profile { Spot }

must only panic explicitly

const samples_per_move = 4

// Climbs from up to `limit` neighborhoods.
internal fn close_in<n>(
  domains: [Domain; n],
  take leads: Leads<[F64; n]>,
  survey_profiles: [List<Spot>; n],
  limit: Size,
  edit rng: Rng,
  visit: fn(Point<n>) -> Sample<[F64; n]>,
) {
  found = neighborhoods(leads, survey_profiles)
  for start in chosen(found, limit) { climb(domains, start, edit rng, visit) }
}

// With several arguments, no one order keeps neighbors together, so they're gathered into cells.
fn neighborhoods<n>(
  take leads: Leads<[F64; n]>,
  survey_profiles: [List<Spot>; n],
) -> List<Neighborhood<[F64; n], [u64; n]>> {
  spans = gather_neighbors(
    edit leads.samples,
    per_axis<Size, n>(axis => Size(survey_profiles[axis].size)),
  )
  var found = List<Neighborhood<[F64; n], [u64; n]>>()
  for run in leads.samples.chunks(neighborhood_size) {
    for (worst, prominence) in leads.starts_in(run) {
      radius: [u64; n] =
        per_axis(axis => reach(worst.place(axis), survey_profiles[axis], spans[axis]))
      found.push(Neighborhood { worst, radius, prominence })
    }
  }

  found
}

// Orders the samples so that each run of `neighborhood_size` is a cell of a k-d tree. It's given
// how many of the survey's values each argument has, and returns how many an average cell spans.
fn gather_neighbors<n>(edit samples: [Sample<[F64; n]>], take spans: [Size; n]) -> [Size; n] {
  var size = neighborhood_size
  while size < samples.size { size *= 2 }
  while size > neighborhood_size {
    axis = spans.find_max_by(span => span) else panic("a function has an argument")
    for start in 0..samples.size by size {
      samples[start..min(start + size, samples.size)].sort_by_int(sample => sample.place(axis))
    }

    spans[axis] = spans[axis].ceil_div(2)
    size /= 2
  }

  spans
}

// How many places an average cell would reach on either side of a sample. Its own cell may be as
// flat as the line or the side that its samples came from.
fn reach(center: Int, survey_profile: [Spot], span: Size) -> u64 {
  if survey_profile.is_empty() { panic("a survey has a sample") }
  position = survey_profile.partition_point(spot => spot.place < center)
  below = survey_profile[(position - span).clamp(0, survey_profile.size - 1)].place
  above = survey_profile[min(position + span, survey_profile.size - 1)].place
  u64(max((i128(center) - below).abs(), (i128(above) - center).abs()))
}

// Samples a box around the worst input so far, again and again, as the box shrinks to nothing. Each
// round moves the arguments one at a time, which finds a ridge, and then together, which follows
// it.
fn climb<n>(
  domains: [Domain; n],
  start: Neighborhood<[F64; n], [u64; n]>,
  edit rng: Rng,
  visit: fn(Point<n>) -> Sample<[F64; n]>,
) {
  // The widest sides shrink first. Until they have, their errors would hide the other arguments'.
  var worst = start.worst, widest = start.radius.max() else 0
  while widest > 0 and worst.error() != :non_finite {
    before = worst.rank()
    radius: [u64; n] = per_axis(axis => min(start.radius[axis], widest))
    for axis in 0..n {
      center = point_of(worst.input)
      (low, high) = (i128(center[axis]) - radius[axis], i128(center[axis]) + radius[axis])
      for place in spread(low, high, samples_per_move, edit rng) {
        sample = visit(moved(center, axis, domains[axis].nearest(place)))
        if sample.rank() > worst.rank() { worst = sample }
      }
    }

    for _ in 0..samples_per_move {
      sample = visit(somewhere_near(domains, point_of(worst.input), radius, edit rng))
      if sample.rank() > worst.rank() { worst = sample }
    }

    // A box that shrank while the error was still rising would leave the peak outside it. The error
    // can only rise by an eighth a few hundred times, so the loop still ends.
    if worst.rank() / 9 * 8 <= before { widest = u64(i128(widest) * 2 / 3) }
  }
}

fn somewhere_near<n>(
  domains: [Domain; n],
  center: Point<n>,
  radius: [u64; n],
  edit rng: Rng,
) -> Point<n> {
  per_axis(axis => {
    offset = i128(rng.next()) % (i128(radius[axis]) * 2 + 1) - radius[axis]
    domains[axis].nearest(center[axis] + offset)
  })
}

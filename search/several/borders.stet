// Divides each argument's domain into the rows of its table.

import ../domain { Domain, bisect, is_tiled }
import ../grade { Grade, grade_of }
import ../rows { Mark, RegionLimit, row_starts, searched_rows }
import ../sample { Sample }
import ./points { Point, moved, point_of }
import ./profile { Spot, profile }
import ./valleys { narrow_width, smoothed }

must only panic explicitly

// The worse sample at a border, the grade across it, and places that lead to the far end of that
// row.
data Push { witness: Size, better: Grade, stops: List<Int> }

// Tries the worse sample at each border further and further into the better row, with its other
// arguments held, and finds where it stops being worse. Few other samples may have had those.
internal fn push_borders<n>(
  domains: [Domain; n],
  take samples: List<Sample<[F64; n]>>,
  survey_profiles: [List<Spot>; n],
  visit: fn(Point<n>) -> Sample<[F64; n]>,
) {
  for axis in 0..n {
    for Push { witness, better, stops } in pushes(profile(samples, axis), survey_profiles[axis]) {
      through = point_of(samples.get(witness)?.input else panic("a witness is one of the samples"))
      walk(through[axis], stops, place => {
        sample = visit(moved(through, axis, domains[axis].nearest(place)))

        // It may make a border in a later argument's table.
        samples.push(sample)
        Int(grade_of(sample)) > Int(better)
      })
    }
  }
}

fn pushes(spots: [Spot], survey_profile: [Spot]) -> List<Push> {
  marks = marks_of(spots, survey_profile)
  starts = row_starts(marks, searched_rows)
  var found = List<Push>()
  for index, at in starts {
    (rim, near, far) = if is_rising(marks, at) {
      (at, at - 1, starts.get(index - 1) else 0)
    } else {
      (at - 1, at, (starts.get(index + 1) else marks.size) - 1)
    }

    found.push(Push {
      witness: spots[rim].witness,
      better: marks[near].grade,
      stops: stops_between(marks[rim].position, marks[far].position, survey_profile)
        + [spots[far].place],
    })
  }

  found
}

// Returns places on the way from one position to another, with gaps that are narrow enough to fill.
fn stops_between(from: Size, to: Size, survey_profile: [Spot]) -> List<Int> {
  stride = narrow_width(survey_profile.size) / 2
  var stops = List<Int>()
  for distance in stride..(to - from).abs() by stride {
    position = if from < to { from + distance } else { from - distance }
    stops.push(survey_profile.get(position)?.place else panic("no mark is past the survey's last"))
  }

  stops
}

// Goes from stop to stop while they're worse, and then tries the places on both sides of a change.
fn walk(start: Int, stops: [Int], is_worse: fn(Int) -> Bool) {
  var reached = start
  for stop in stops {
    if not is_worse(stop) {
      is_low_worse = reached < stop
      _ = bisect(min(reached, stop), max(reached, stop), place => is_worse(place) == is_low_worse)
      return
    }

    reached = stop
  }
}

// Returns the domain of each row of each table. It tries no more inputs.
internal fn divide<n>(
  domains: [Domain; n],
  samples: [Sample<[F64; n]>],
  survey_profiles: [List<Spot>; n],
  limit: RegionLimit,
) -> [List<Domain>; n] {
  claim every axis in 0..n {
    is_tiled(domains[axis], result[axis]) and result[axis].size <= limit
  }

  var parts = [List<Domain>(); n]
  for axis in 0..n {
    borders = borders_between(profile(samples, axis), survey_profiles[axis], limit)
    parts[axis] = domains[axis].split(borders)
  }

  parts
}

// Returns the place where each row but the first begins, given the profiles of all the samples and
// of the survey's. The values between two spots go to the worse side.
fn borders_between(spots: [Spot], survey_profile: [Spot], limit: RegionLimit) -> List<Int> {
  claim result.size < limit

  marks = marks_of(spots, survey_profile)
  row_starts(marks, limit).map(at => {
    if is_rising(marks, at) { spots[at - 1].place + 1 } else { spots[at].place }
  })
}

fn is_rising(marks: [Mark], at: Size) -> Bool {
  require 0 < at < marks.size

  Int(marks[at].grade) > Int(marks[at - 1].grade)
}

fn marks_of(spots: [Spot], survey_profile: [Spot]) -> List<Mark> {
  claim result.size == spots.size

  var marks = List<Mark>(), position: Size = 0
  for spot in spots {
    while position < survey_profile.size and survey_profile[position].place < spot.place {
      position += 1
    }

    marks.push(Mark { grade: spot.grade, position })
  }

  smoothed(marks, survey_profile.map(spot => spot.grade))
}

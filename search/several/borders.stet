// Divides each argument's domain into the rows of its table.

import ../borders { Mark, RegionLimit, grade_of, mark_of, row_starts }
import ../domain { Domain, bisect }
import ../sample { Sample }
import ./points { Point, moved, point_of }
import ./valleys { filled, narrow_width }

must only panic explicitly

// The borders of at most this many rows of a table are pushed out. It doesn't depend on the user's
// limit, so that the borders which a lower limit keeps don't move.
const most_pushed = 200

// Returns the worst sample at each value that one argument has had, in order of that value. A table
// is drawn from these as it is from the samples of a function of one argument.
internal fn profile<n>(take samples: List<Sample<[F64; n]>>, axis: Size) -> List<Sample<[F64; n]>> {
  require axis < n

  samples.sort_by_int(sample => sample.place(axis))
  var worst = List<Sample<[F64; n]>>()
  for sample in samples {
    if edit worst.last() is some(last) and last.place(axis) == sample.place(axis) {
      if sample.rank() > last.rank() { last = sample }
    } else {
      worst.push(sample)
    }
  }

  worst
}

// Tries the worse sample at each border further and further into the better row, with its other
// arguments held, and finds where it stops being worse. Few other samples may have had those.
internal fn push_borders<n>(
  domain: Domain,
  worst: [Sample<[F64; n]>],
  surveyed: [Sample<[F64; n]>],
  axis: Size,
  visit: fn(Point<n>) -> Sample<[F64; n]>,
) {
  require axis < n

  marks = marks_of(worst, surveyed, axis)
  starts = row_starts(marks, most_pushed)

  // The gaps that this leaves between bad samples are narrow enough to be filled.
  stride = narrow_width(surveyed.size) / 2
  for index, at in starts {
    is_rising = Int(marks[at].grade) > Int(marks[at - 1].grade)
    (rim, better) = if is_rising { (at, at - 1) } else { (at - 1, at) }
    far = if is_rising {
      starts.get(index - 1) else 0
    } else {
      (starts.get(index + 1) else marks.size) - 1
    }

    var stops = List<Int>()
    for stop in 1..=(marks[far].position - marks[rim].position).abs() / stride {
      position = marks[rim].position + stop * if is_rising { -stride } else { stride }
      if surveyed.get(position) is some(sample) { stops.push(sample.place(axis)) }
    }

    stops.push(worst[far].place(axis))
    through = point_of(worst[rim].input)
    walk(through[axis], stops, place => {
      sample = visit(moved(through, axis, domain.nearest(place)))
      Int(grade_of(sample)) > Int(marks[better].grade)
    })
  }
}

// Goes from stop to stop while they're worse, and then tries the places on both sides of the
// change.
fn walk(start: Int, stops: [Int], is_worse: fn(Int) -> Bool) {
  var reached = start
  for stop in stops {
    if not is_worse(stop) {
      _ = bisect(
        min(reached, stop),
        max(reached, stop),
        place => is_worse(place) == (reached < stop),
      )
      return
    }

    reached = stop
  }
}

// Returns the place where each row but the first begins, given the profiles of all the samples and
// of the survey's. The values between two samples go to the worse side.
internal fn find_borders<n>(
  worst: [Sample<[F64; n]>],
  surveyed: [Sample<[F64; n]>],
  axis: Size,
  limit: RegionLimit,
) -> List<Int> {
  require axis < n

  claim result.size < limit

  marks = marks_of(worst, surveyed, axis)
  row_starts(marks, limit).map(at => {
    is_rising = Int(marks[at].grade) > Int(marks[at - 1].grade)
    if is_rising { worst[at - 1].place(axis) + 1 } else { worst[at].place(axis) }
  })
}

fn marks_of<n>(worst: [Sample<[F64; n]>], surveyed: [Sample<[F64; n]>], axis: Size) -> List<Mark> {
  require axis < n

  claim result.size == worst.size

  filled(worst.map(sample => mark_of(sample, surveyed, axis)), surveyed.map(grade_of))
}

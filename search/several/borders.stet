// Divides each argument's domain into the rows of its table.

import ../borders { Mark, RegionLimit, grade_of, mark_of, row_starts }
import ../sample { Sample }
import ./valleys { filled }

must only panic explicitly

// Returns the worst sample at each value that one argument has had, in order of that value. A table
// is drawn from these as it is from the samples of a function of one argument.
internal fn profile<n>(take samples: List<Sample<[F64; n]>>, axis: Size) -> List<Sample<[F64; n]>> {
  require axis < n

  samples.sort_by_int(sample => sample.place(axis))
  var worst = List<Sample<[F64; n]>>()
  for sample in samples {
    if edit worst.last() is some(last) and last.place(axis) == sample.place(axis) {
      if sample.rank() > last.rank() { last = sample }
    } else {
      worst.push(sample)
    }
  }

  worst
}

// Returns the place where each row but the first begins, given the profiles of all the samples and
// of the survey's. The values between two samples go to the worse side.
internal fn find_borders<n>(
  worst: [Sample<[F64; n]>],
  surveyed: [Sample<[F64; n]>],
  axis: Size,
  limit: RegionLimit,
) -> List<Int> {
  require axis < n

  claim result.size < limit

  marks = marks_of(worst, surveyed, axis)
  row_starts(marks, limit).map(at => {
    is_rising = Int(marks[at].grade) > Int(marks[at - 1].grade)
    if is_rising { worst[at - 1].place(axis) + 1 } else { worst[at].place(axis) }
  })
}

fn marks_of<n>(worst: [Sample<[F64; n]>], surveyed: [Sample<[F64; n]>], axis: Size) -> List<Mark> {
  require axis < n

  claim result.size == worst.size

  filled(worst.map(sample => mark_of(sample, surveyed, axis)), surveyed.map(grade_of))
}

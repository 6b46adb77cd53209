// Finds the inputs at which the grade changes, for a function of one argument.

import ./domain { bisect }
import ./grade { grade_of }
import ./rows { Mark, RegionLimit, row_starts, searched_rows }
import ./sample { Sample }
import ./valleys { smoothed }

must only panic explicitly

// Returns the place where each region but the first begins. Both lists must be in order of input.
internal fn bisect_borders(
  samples: [Sample],
  surveyed: [Sample],
  limit: RegionLimit,
  visit: fn(i128) -> Sample,
) -> List<Int> {
  claim result.size < limit

  marks = smoothed(samples.map(sample => mark_of(sample, surveyed)))
  shown = row_starts(marks, limit)

  // A fault often sits right at a border, so those that a shorter table drops are searched for too.
  // Cutting down only joins rows, so each start that's shown is among these, in the same order.
  searched = if limit < searched_rows { row_starts(marks, searched_rows) } else { shown }
  var borders = List<Int>()
  for start in searched {
    border = border_before(start, samples, marks, visit)
    if shown.get(borders.size) == start { borders.push(border) }
  }

  borders
}

// Finds the border between the sample at an index and the one before it. An input between them goes
// to the worse side, unless it's as good as the better. It goes by the grades of their marks, which
// cutting down doesn't change, so a border that's kept doesn't move.
fn border_before(at: Size, samples: [Sample], marks: [Mark], visit: fn(i128) -> Sample) -> Int {
  require 0 < at < samples.size, marks.size == samples.size

  (before, after) = (Int(marks[at - 1].grade), Int(marks[at].grade))
  better = min(before, after)
  bisect(samples[at - 1].place(), samples[at].place(), place => {
    (Int(grade_of(visit(place))) <= better) == (before == better)
  })
}

fn mark_of(sample: Sample, surveyed: [Sample]) -> Mark {
  position = surveyed.partition_point(other => other.place() < sample.place())
  Mark { grade: grade_of(sample), position }
}

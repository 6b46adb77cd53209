// Finds the inputs at which the grade changes, for a function of one argument.

import ./domain { bisect }
import ./grade { Grade, grade_of }
import ./rows { Mark, RegionLimit, row_starts, searched_rows }
import ./sample { Sample }
import ./valleys { smoothed }

must only panic explicitly

// The places of the two samples that a border lies between, and their marks' grades. Cutting down
// doesn't change those, so a border that's kept doesn't move.
data Gap { low: Int, high: Int, before: Grade, after: Grade }

// Returns the place where each region but the first begins. Both lists must be in order of input.
internal fn bisect_borders(
  samples: [Sample],
  surveyed: [Sample],
  limit: RegionLimit,
  visit: fn(i128) -> Sample,
) -> List<Int> {
  claim result.size < limit

  marks = smoothed(samples.map(sample => mark_of(sample, surveyed)))
  shown = gaps_between_rows(samples, marks, limit)

  // A fault often sits right at a border, so those that a shorter table drops are searched for too.
  // Cutting down only joins rows, so each gap that's shown is among these, in the same order.
  searched: [Gap] = if limit < searched_rows {
    gaps_between_rows(samples, marks, searched_rows)
  } else {
    shown
  }

  var borders = List<Int>()
  for gap in searched {
    border = border_in(gap, visit)
    if shown.get(borders.size) == gap { borders.push(border) }
  }

  borders
}

fn gaps_between_rows(samples: [Sample], marks: [Mark], limit: RegionLimit) -> List<Gap> {
  require marks.size == samples.size

  row_starts(marks, limit).map(at => Gap {
    low: samples[at - 1].place(),
    high: samples[at].place(),
    before: marks[at - 1].grade,
    after: marks[at].grade,
  })
}

// An input between the two samples goes to the worse side, unless it's as good as the better.
fn border_in(gap: Gap, visit: fn(i128) -> Sample) -> Int {
  better = min(Int(gap.before), Int(gap.after))
  bisect(gap.low, gap.high, place => {
    (Int(grade_of(visit(place))) <= better) == (Int(gap.before) == better)
  })
}

fn mark_of(sample: Sample, surveyed: [Sample]) -> Mark {
  position = surveyed.partition_point(other => other.place() < sample.place())
  Mark { grade: grade_of(sample), position }
}

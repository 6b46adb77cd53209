// Grades errors, and finds the inputs at which the grade changes.

import ./domain { bisect }
import ./sample { Sample }

must only panic explicitly

// A float has about 16 digits, and an error of 10^n steps spoils about n of them. The grades go
// from the mildest to the worst.
pub table Grade | label: Str {
  unjudged      | "unjudged"
  slight        | "under 10 steps"
  some_lost     | "1+ digits lost"
  half_lost     | "8+ digits lost"
  all_lost      | "15+ digits lost"
  non_finite    | "non-finite"
}

// Six grades can rise and fall again in 11 regions, with no valley between them to fill.
pub type RegionLimit = Int where it >= 11

// Rounding errors are noisy, so this many better samples in a row may be no more than luck.
const lucky_streak = 32

// A sample's grade, and how many of the survey's samples come before it. Widths are measured in
// those, because later phases crowd many samples into slivers that say little about the wider area.
data Mark { grade: Grade, position: Size }

internal fn grade_of(sample: Sample) -> Grade {
  claim (result == :unjudged) == sample.expected.is_nan()
  claim (result == :non_finite) == (sample.expected.is_finite() and not sample.actual.is_finite())
  claim if sample.error() == :nan_for_infinity { result == :all_lost }
  claim if sample.error() is some(:steps(count)) {
    (result == :slight) == (count < 10)
      and (result == :some_lost) == (10 <= count < 10.power(8))
      and (result == :half_lost) == (10.power(8) <= count < 10.power(15))
      and (result == :all_lost) == (10.power(15) <= count)
  }

  error = sample.error() else return :unjudged
  match error {
    :steps(count) if count < 10 => :slight
    :steps(count) if count < 100_000_000 => :some_lost
    :steps(count) if count < 1_000_000_000_000_000 => :half_lost
    :steps(_) | :nan_for_infinity => :all_lost
    :non_finite => :non_finite
  }
}

// A row takes the grade of its worst sample, so this keeps a bad input out of a better row.
pub proof fn worse_errors_never_grade_better(a: Sample, b: Sample) {
  claim if a.rank() <= b.rank() { Int(grade_of(a)) <= Int(grade_of(b)) }
}

// Returns the place where each region but the first begins. Both lists must be in order of input.
internal fn find_borders(
  samples: [Sample],
  surveyed: [Sample],
  limit: RegionLimit,
  visit: fn(i128) -> Sample,
) -> List<Int> {
  marks = smoothed(samples.map(sample => mark_of(sample, surveyed)), limit)
  var borders = List<Int>()
  for at in 1..samples.size {
    (before, after) = (marks[at - 1].grade, marks[at].grade)
    if before == after { continue }

    // An input between the two samples goes to the worse side, unless it's as good as the better.
    better = min(Int(before), Int(after))
    borders.push(bisect(samples[at - 1].place(), samples[at].place(), place => {
      (Int(grade_of(visit(place))) <= better) == (Int(before) == better)
    }))
  }

  borders
}

fn mark_of(sample: Sample, surveyed: [Sample]) -> Mark {
  position = surveyed.partition_point(other => other.place() < sample.place())
  Mark { grade: grade_of(sample), position }
}

// Fills wider and wider valleys until few enough regions are left. No grade is ever lowered, so a
// single bad input keeps its region however narrow that is.
fn smoothed(take marks: List<Mark>, limit: RegionLimit) -> List<Mark> {
  claim result.size == old marks.size

  full_width = marks.last()?.position else return marks
  var width = lucky_streak
  loop {
    decreases full_width - width

    for level in Grade.all { fill_valleys(edit marks, level, width) }
    if width >= full_width or run_count(marks) <= limit { return marks }
    width += width / 2
  }
}

// Raises each run of grades that are below a level, if it lies between two that aren't, and those
// are at most `width` apart.
fn fill_valleys(edit marks: [Mark], level: Grade, width: Int) {
  var last_high: Size? = none
  for at in 0..marks.size {
    if Int(marks[at].grade) < Int(level) { continue }
    if last_high is some(rim) and marks[at].position - marks[rim].position <= width {
      for between in rim + 1..at { marks[between].grade = level }
    }

    last_high = at
  }
}

fn run_count(marks: [Mark]) -> Int {
  var count = 0
  for at, mark in marks {
    if at == 0 or mark.grade != marks[at - 1].grade { count += 1 }
  }

  count
}

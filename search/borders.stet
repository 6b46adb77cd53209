// Grades errors, and finds the inputs at which the grade changes.

import ./domain { bisect }
import ./sample { Sample }

must only panic explicitly

// A float has about 16 digits, and an error of 10^n steps spoils about n of them. The grades go
// from the mildest to the worst.
pub table Grade | label: Str {
  unjudged      | "unjudged"
  slight        | "under 10 steps"
  some_lost     | "1+ digits lost"
  half_lost     | "8+ digits lost"
  all_lost      | "15+ digits lost"
  non_finite    | "non-finite"
}

// Six grades can rise and fall again in 11 regions, with no valley between them to fill.
pub type RegionLimit = Int where it >= 11

// Rounding errors are noisy, so this many better samples in a row may be no more than luck.
const lucky_streak = 32

internal fn grade_of(sample: Sample) -> Grade {
  error = sample.error() else return :unjudged
  match error {
    :steps(count) if count < 10 => :slight
    :steps(count) if count < 100_000_000 => :some_lost
    :steps(count) if count < 1_000_000_000_000_000 => :half_lost
    :steps(_) | :nan_for_infinity => :all_lost
    :non_finite => :non_finite
  }
}

// Returns the place where each region but the first begins. The samples must be in order of input.
internal fn find_borders(
  samples: [Sample],
  limit: RegionLimit,
  visit: fn(i128) -> Sample,
) -> List<Int> {
  grades = smoothed(samples.map(grade_of), limit)
  var borders = List<Int>()
  for at in 1..samples.size {
    (before, after) = (grades[at - 1], grades[at])
    if before == after { continue }

    // An input between the two samples goes to the worse side, unless it's as good as the better.
    better = min(Int(before), Int(after))
    borders.push(bisect(samples[at - 1].place(), samples[at].place(), place => {
      (Int(grade_of(visit(place))) <= better) == (Int(before) == better)
    }))
  }

  borders
}

// Fills wider and wider valleys until few enough regions are left. No grade is ever lowered, so a
// single bad input keeps its region however narrow that is.
fn smoothed(take grades: List<Grade>, limit: RegionLimit) -> List<Grade> {
  claim result.size == old grades.size

  var width = lucky_streak
  loop {
    decreases grades.size - width

    for level in Grade.all { fill_valleys(edit grades, level, width) }
    if width >= grades.size or run_count(grades) <= limit { return grades }
    width += width / 2
  }
}

// Raises each run of up to `width` grades that are below a level, and have that level or worse on
// both sides.
fn fill_valleys(edit grades: [Grade], level: Grade, width: Int) {
  var last_high: Size? = none
  for at in 0..grades.size {
    if Int(grades[at]) < Int(level) { continue }
    if last_high is some(rim) and at - rim - 1 <= width {
      for between in rim + 1..at { grades[between] = level }
    }

    last_high = at
  }
}

fn run_count(grades: [Grade]) -> Int {
  var count = 0
  for at, grade in grades {
    if at == 0 or grade != grades[at - 1] { count += 1 }
  }

  count
}

// Smooths the marks of a search of one argument, so that noise doesn't break its table into
// slivers.

import ./grade { Grade }
import ./rows { Mark }

must only panic explicitly

// Rounding errors are noisy, so this many better samples in a row may be no more than luck.
internal const lucky_streak = 32

// Fills the valleys that may be luck. No grade is ever lowered, so a single bad input keeps its
// region however narrow that is.
internal fn smoothed(take marks: List<Mark>) -> List<Mark> {
  claim result.size == old marks.size

  for level in Grade.all { fill_valleys(edit marks, level) }
  marks
}

// Raises each run of grades that are below a level, if it lies between two that aren't, and those
// are at most `lucky_streak` apart.
fn fill_valleys(edit marks: [Mark], level: Grade) {
  var last_high: Size? = none
  for at in 0..marks.size {
    if Int(marks[at].grade) < Int(level) { continue }
    if last_high is some(rim) and marks[at].position - marks[rim].position <= lucky_streak {
      for between in rim + 1..at { marks[between].grade = level }
    }

    last_high = at
  }
}

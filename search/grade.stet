// Grades errors by how many digits they spoil.

import ./sample { Sample }

must only panic explicitly

// A float has about 16 digits, and an error of 10^n steps spoils about n of them. The grades go
// from the mildest to the worst.
pub table Grade | label: Str {
  unjudged      | "unjudged"
  slight        | "under 10 steps"
  some_lost     | "1+ digits lost"
  half_lost     | "8+ digits lost"
  all_lost      | "15+ digits lost"
  non_finite    | "non-finite"
}

internal fn grade_of<In: Plain>(sample: Sample<In>) -> Grade {
  claim (result == :unjudged) == sample.expected.is_nan()
  claim (result == :non_finite) == (sample.expected.is_finite() and not sample.actual.is_finite())
  claim if sample.error() == :nan_for_infinity { result == :all_lost }
  claim if sample.error() is some(:steps(count)) {
    (result == :slight) == (count < 10)
      and (result == :some_lost) == (10 <= count < 10.power(8))
      and (result == :half_lost) == (10.power(8) <= count < 10.power(15))
      and (result == :all_lost) == (10.power(15) <= count)
  }

  error = sample.error() else return :unjudged
  match error {
    :steps(count) if count < 10 => :slight
    :steps(count) if count < 100_000_000 => :some_lost
    :steps(count) if count < 1_000_000_000_000_000 => :half_lost
    :steps(_) | :nan_for_infinity => :all_lost
    :non_finite => :non_finite
  }
}

// A row takes the grade of its worst sample, so this keeps a bad input out of a better row.
pub proof fn worse_errors_never_grade_better(a: Sample, b: Sample) {
  claim if a.rank() <= b.rank() { Int(grade_of(a)) <= Int(grade_of(b)) }
}

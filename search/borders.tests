import ../arithmetic/pair { Pair }
import ./sample { measure }

fn grade_at(steps: u64) -> Grade {
  grade_of(measure(x => x, _ => Pair(0.0), F64.from_bits(steps)))
}

expect [0, 9, 10].map(steps => grade_at(u64(steps))) == [:slight, :slight, :some_lost]
expect grade_at(99_999_999) == :some_lost and grade_at(100_000_000) == :half_lost
expect grade_at(999_999_999_999_999) == :half_lost and grade_at(1_000_000_000_000_000) == :all_lost

fn from_runs(runs: [(Grade, u8)]) -> List<Mark> {
  grades = runs.flat_map(((grade, size)) => List.filled(size, grade))
  List.filled_by(grades.size, position => Mark { grade: grades[position], position })
}

test "a short valley is filled to its lower rim, and a long one is kept" {
  short = from_runs([(:all_lost, 1), (:slight, 31), (:some_lost, 1), (:slight, 5)])
  expect smoothed(short, 11) == from_runs([(:all_lost, 1), (:some_lost, 32), (:slight, 5)])
  long = from_runs([(:all_lost, 1), (:slight, 32), (:some_lost, 1)])
  expect smoothed(long, 11) == long
}

test "a crowd of samples in a sliver doesn't make a valley" {
  crowd = from_runs([(:all_lost, 1), (:slight, 200), (:all_lost, 1)])
  expect run_count(smoothed(crowd.map(mark => Mark { ..mark, position: 7 }), 11)) == 1
}

test "smoothing meets the limit, and never makes anything look better" (runs: [(Grade, u8)]) {
  marks = from_runs(runs + runs + runs)
  smooth = smoothed(marks, 11)
  expect run_count(smooth) <= 11
  for at, mark in marks { expect Int(smooth[at].grade) >= Int(mark.grade) }
}

test "one peak with every grade on both sides fits in the smallest limit" {
  rising = Grade.all.map(grade => (grade, u8(100)))
  expect run_count(smoothed(from_runs(rising + rising.reversed()), 11)) == 11
}

test "two such peaks are joined, however far apart, but only if the limit calls for it" {
  rising = Grade.all.map(grade => (grade, u8(40)))
  peak = rising + rising.reversed()
  marks = from_runs(peak + List.filled(100, (Grade.unjudged, u8(255))) + peak)
  expect run_count(smoothed(marks, each(11, 20))) == 11
  expect smoothed(marks, 21) == marks
}

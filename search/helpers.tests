import ./grade { Grade }
import ./rows { Mark }

// Makes runs of marks with these grades and sizes, one position apart.
pub fn from_runs(runs: [(Grade, u8)]) -> List<Mark> {
  grades = runs.flat_map(((grade, size)) => List.filled(size, grade))
  List.filled_by(grades.size, position => Mark { grade: grades[position], position })
}

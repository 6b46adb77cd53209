import ./helpers { from_runs }
import ./valleys { smoothed }

// Returns the grade of each mark's row, once the marks are smoothed and cut down.
fn shown(marks: [Mark], limit: RegionLimit) -> List<Grade> {
  var rows = rows_of(smoothed(copy marks))
  cut_down(edit rows, limit)
  rows.values()
    .sorted_by(row => row.start)
    .flat_map(row => { List.filled(row.end - row.start, row.grade) })
}

fn row_count(grades: [Grade]) -> Int { grades.chunks_by(grade => grade).size }

test "a table meets the limit, and never makes anything look better" (runs: [(Grade, u8)]) {
  marks = from_runs(runs + runs + runs)
  grades = shown(marks, 11)
  expect row_count(grades) <= 11
  for at, mark in marks { expect Int(grades[at]) >= Int(mark.grade) }
}

test "one peak with every grade on both sides fits in the smallest limit" {
  rising = Grade.all.map(grade => (grade, u8(100)))
  expect row_count(shown(from_runs(rising + rising.reversed()), 11)) == 11
}

test "two such peaks lose their narrow rows and not the gap, but only if the limit calls for it" {
  rising = Grade.all.map(grade => (grade, u8(40)))
  peak = rising + rising.reversed()
  marks = from_runs(peak + List.filled(100, (Grade.unjudged, u8(255))) + peak)
  limit = each(11, 20)
  expect row_count(shown(marks, limit)) == limit
  expect shown(marks, limit)[marks.size / 2] == :unjudged
  expect shown(marks, 21) == marks.map(mark => mark.grade)
}

test "a crowd of samples in a sliver doesn't make its row wide" {
  stripes = List.filled(5, [(Grade.slight, u8(40)), (Grade.all_lost, u8(1))]).flat_map(two => two)
  marks = from_runs(stripes + [(:half_lost, 200), (:slight, 40)]).map(mark => {
    Mark { ..mark, position: min(mark.position, 205) + max(mark.position - 405, 0) }
  })

  expect row_starts(marks, 11) == [40, 41, 81, 82, 122, 123, 163, 164, 204, 405]
}

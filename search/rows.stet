// Groups marks into the rows of a table, and cuts it down to fit.

import ./grade { Grade }

must only panic explicitly

// This leaves room for one peak with all six grades on both sides.
pub type RegionLimit = Int where it >= 11

// A search looks for the borders of this many rows even if the limit is lower, so that a shorter
// table comes from the same inputs.
internal const searched_rows = 200

// A sample's grade, and how many of the survey's samples come before it. Widths are measured in
// those, because later phases crowd many samples into slivers that say little about the wider area.
internal data Mark { grade: Grade, position: Size }

// The marks in `start..end`, which the table shows together.
data Row {
  grade: Grade,
  start: Size,
  end: Size,
  previous_start: Size?,
  // The positions of the marks on either side. Like a valley's, its width is measured between them.
  low_rim: Rim,
  high_rim: Rim,
}

// A mark's position, or the one just outside the table at either of its ends.
type Rim = Int where -1 <= it <= (1 << 56) + 1

// Each row, by its start. Neighbors have different grades.
type Rows = Map<Size, Row>

// Says that the row belongs under this key, and that its links lead away from it.
spec fn Row.is_kept_at(self, start: Int) -> Bool {
  @start == start and start < @end and if @previous_start is some(previous) { previous < start }
}

// Returns the index of the mark at which each row but the first begins, in a table that fits.
internal fn row_starts(marks: [Mark], limit: RegionLimit) -> List<Size> {
  spec uncut = run_count(marks, marks.size)

  claim every at in result { 0 < at < marks.size }
  claim if uncut > limit {
    limit - 1 <= result.size + 1 <= limit
  } else {
    result.size == max(uncut - 1, 0)
  }

  var rows = rows_of(marks)
  cut_down(edit rows, limit)
  rows.swap_remove(0)
  rows.keys().sorted()
}

// How many runs of one grade end among the first `count` marks.
spec fn run_count(marks: [Mark], count: Int) -> Int {
  range_list(0, count).count(at => marks.get(at + 1)?.grade != marks.get(at)?.grade)
}

fn rows_of(marks: [Mark]) -> Rows {
  claim result.size == run_count(marks, marks.size)
  claim every start, row in result { row.is_kept_at(start) and start < marks.size }
  claim marks.is_empty() or result.has(0)

  var rows = Rows(), start: Size = 0, previous_start: Size? = none
  for at, mark in marks {
    invariant rows.size == run_count(marks, at)
    invariant every key, row in rows { row.is_kept_at(key) and key < start }
    invariant start <= at and (start == 0 or rows.has(0))
    invariant if previous_start is some(previous) { previous < start }

    end = at + 1
    if marks.get(end)?.grade == mark.grade { continue }
    rows[start] = Row {
      grade: mark.grade,
      start,
      end,
      previous_start,
      low_rim: if start > 0 { marks[start - 1].position } else { -1 },
      high_rim: if end < marks.size { marks[end].position } else { mark.position + 1 },
    }

    previous_start = start
    start = end
  }

  rows
}

fn Row.width(self) -> Int { @high_rim - @low_rim }

// Has the narrowest row that can give way do so, until the table fits. Of equal widths, the row
// with the lowest inputs goes first.
fn cut_down(edit rows: Rows, limit: RegionLimit) {
  proved require every start, row in rows { row.is_kept_at(start) }

  claim if old rows.size <= limit {
    identical(rows, old rows)
  } else {
    limit - 1 <= rows.size <= limit
  }

  claim every start, _ in rows { (old rows).has(start) }
  claim rows.has(0) == (old rows).has(0)

  var queue = Heap.of(rows.map((start, row) => (row.width(), start)), (a, b) => a < b)
  while rows.size > limit {
    invariant every start, row in rows { row.is_kept_at(start) and (old rows).has(start) }

    (width, start) = queue.pop((a, b) => a < b) else panic("of two neighbors, one can give way")

    // A join leaves the entries of the old rows in the queue.
    row = rows.get(start) else continue
    if row.width() != width { continue }

    // A row with no worse neighbor needn't be queued again, since none can rise past its grade.
    joined = give_way(edit rows, row) else continue
    queue.push((joined.width(), joined.start), (a, b) => a < b)
  }
}

// Joins a row to the milder of its worse neighbors, or to both if they have the same grade. Returns
// the row that this makes, or none if neither is worse.
fn give_way(edit rows: Rows, row: Row) -> Row? {
  proved require every start, kept in rows { kept.is_kept_at(start) }
  proved require rows.get(row.start) == row

  claim every start, kept in rows { kept.is_kept_at(start) and (old rows).has(start) }
  claim rows.size >= old rows.size - 2 and rows.has(0) == (old rows).has(0)

  before = if row.previous_start is some(start) { rows.get(start) } else { none }
  after = rows.get(row.end)
  grade = try Grade.all.first_where(grade => {
    Int(grade) > Int(row.grade) and (before?.grade == grade or after?.grade == grade)
  })

  var joined = Row { ..row, grade }
  if after is some(next) and next.grade == grade {
    joined = Row { ..joined, end: next.end, high_rim: next.high_rim }
    rows.swap_remove(row.end)
  }

  if before is some(previous) and previous.grade == grade {
    joined = Row { ..previous, end: joined.end, high_rim: joined.high_rim }
    rows.swap_remove(row.start)
  }

  rows[joined.start] = joined
  if edit rows.get(joined.end) is some(next) { next.previous_start = joined.start }
  joined
}

// Grades errors, and finds the inputs at which the grade changes.

import ./domain { bisect }
import ./sample { Sample }

must only panic explicitly

// A float has about 16 digits, and an error of 10^n steps spoils about n of them. The grades go
// from the mildest to the worst.
pub table Grade | label: Str {
  unjudged      | "unjudged"
  slight        | "under 10 steps"
  some_lost     | "1+ digits lost"
  half_lost     | "8+ digits lost"
  all_lost      | "15+ digits lost"
  non_finite    | "non-finite"
}

// This leaves room for one peak with all six grades on both sides.
pub type RegionLimit = Int where it >= 11

// A search looks for the borders of this many rows even if the limit is lower, so that a shorter
// table comes from the same inputs.
internal const searched_rows = 200

// Rounding errors are noisy, so this many better samples in a row may be no more than luck.
internal const lucky_streak = 32

// A sample's grade, and how many of the survey's samples come before it. Widths are measured in
// those, because later phases crowd many samples into slivers that say little about the wider area.
internal data Mark { grade: Grade, position: Size }

// The places of the two samples that a border lies between, and their marks' grades. Cutting down
// doesn't change those, so a border that's kept doesn't move.
data Gap { low: Int, high: Int, before: Grade, after: Grade }

// The marks in `start..end`, which the table shows together.
data Row {
  grade: Grade,
  start: Size,
  end: Size,
  previous_start: Size?,
  // The positions of the marks on either side. Like a valley's, its width is measured between them.
  low_rim: Rim,
  high_rim: Rim,
}

// A mark's position, or the one just outside the table at either of its ends.
type Rim = Int where -1 <= it <= (1 << 56) + 1

// Each row, by its start. Neighbors have different grades.
type Rows = Map<Size, Row>

// Says that the row belongs under this key, and that its links lead away from it.
spec fn Row.is_kept_at(self, start: Int) -> Bool {
  @start == start and start < @end and if @previous_start is some(previous) { previous < start }
}

internal fn grade_of<In: Plain>(sample: Sample<In>) -> Grade {
  claim (result == :unjudged) == sample.expected.is_nan()
  claim (result == :non_finite) == (sample.expected.is_finite() and not sample.actual.is_finite())
  claim if sample.error() == :nan_for_infinity { result == :all_lost }
  claim if sample.error() is some(:steps(count)) {
    (result == :slight) == (count < 10)
      and (result == :some_lost) == (10 <= count < 10.power(8))
      and (result == :half_lost) == (10.power(8) <= count < 10.power(15))
      and (result == :all_lost) == (10.power(15) <= count)
  }

  error = sample.error() else return :unjudged
  match error {
    :steps(count) if count < 10 => :slight
    :steps(count) if count < 100_000_000 => :some_lost
    :steps(count) if count < 1_000_000_000_000_000 => :half_lost
    :steps(_) | :nan_for_infinity => :all_lost
    :non_finite => :non_finite
  }
}

// A row takes the grade of its worst sample, so this keeps a bad input out of a better row.
pub proof fn worse_errors_never_grade_better(a: Sample, b: Sample) {
  claim if a.rank() <= b.rank() { Int(grade_of(a)) <= Int(grade_of(b)) }
}

// Returns the place where each region but the first begins. Both lists must be in order of input.
internal fn bisect_borders(
  samples: [Sample],
  surveyed: [Sample],
  limit: RegionLimit,
  visit: fn(i128) -> Sample,
) -> List<Int> {
  claim result.size < limit

  marks = smoothed(samples.map(sample => mark_of(sample, surveyed)))

  // A fault often sits right at a border, so those that a shorter table drops are searched for too.
  if limit < searched_rows {
    for gap in gaps_between_rows(samples, marks, searched_rows) { _ = border_in(gap, visit) }
  }

  var borders = List<Int>()
  for gap in gaps_between_rows(samples, marks, limit) { borders.push(border_in(gap, visit)) }
  borders
}

// An input between the two samples goes to the worse side, unless it's as good as the better.
fn border_in(gap: Gap, visit: fn(i128) -> Sample) -> Int {
  better = min(Int(gap.before), Int(gap.after))
  bisect(gap.low, gap.high, place => {
    (Int(grade_of(visit(place))) <= better) == (Int(gap.before) == better)
  })
}

fn gaps_between_rows(samples: [Sample], marks: [Mark], limit: RegionLimit) -> List<Gap> {
  require marks.size == samples.size

  row_starts(marks, limit).map(at => Gap {
    low: samples[at - 1].place(),
    high: samples[at].place(),
    before: marks[at - 1].grade,
    after: marks[at].grade,
  })
}

fn mark_of(sample: Sample, surveyed: [Sample]) -> Mark {
  position = surveyed.partition_point(other => other.place() < sample.place())
  Mark { grade: grade_of(sample), position }
}

// Fills the valleys that may be luck. No grade is ever lowered, so a single bad input keeps its
// region however narrow that is.
fn smoothed(take marks: List<Mark>) -> List<Mark> {
  claim result.size == old marks.size

  for level in Grade.all { fill_valleys(edit marks, level) }
  marks
}

// Raises each run of grades that are below a level, if it lies between two that aren't, and those
// are at most `lucky_streak` apart.
fn fill_valleys(edit marks: [Mark], level: Grade) {
  var last_high: Size? = none
  for at in 0..marks.size {
    if Int(marks[at].grade) < Int(level) { continue }
    if last_high is some(rim) and marks[at].position - marks[rim].position <= lucky_streak {
      for between in rim + 1..at { marks[between].grade = level }
    }

    last_high = at
  }
}

// Returns the index of the mark at which each row but the first begins, in a table that fits.
internal fn row_starts(marks: [Mark], limit: RegionLimit) -> List<Size> {
  spec uncut = run_count(marks, marks.size)

  claim every at in result { 0 < at < marks.size }
  claim if uncut > limit {
    limit - 1 <= result.size + 1 <= limit
  } else {
    result.size == max(uncut - 1, 0)
  }

  var rows = rows_of(marks)
  cut_down(edit rows, limit)
  rows.swap_remove(0)
  rows.keys().sorted()
}

// How many runs of one grade end among the first `count` marks.
spec fn run_count(marks: [Mark], count: Int) -> Int {
  range_list(0, count).count(at => marks.get(at + 1)?.grade != marks.get(at)?.grade)
}

fn rows_of(marks: [Mark]) -> Rows {
  claim result.size == run_count(marks, marks.size)
  claim every start, row in result { row.is_kept_at(start) and start < marks.size }
  claim marks.is_empty() or result.has(0)

  var rows = Rows(), start: Size = 0, previous_start: Size? = none
  for at, mark in marks {
    invariant rows.size == run_count(marks, at)
    invariant every key, row in rows { row.is_kept_at(key) and key < start }
    invariant start <= at and (start == 0 or rows.has(0))
    invariant if previous_start is some(previous) { previous < start }

    end = at + 1
    if marks.get(end)?.grade == mark.grade { continue }
    rows[start] = Row {
      grade: mark.grade,
      start,
      end,
      previous_start,
      low_rim: if start > 0 { marks[start - 1].position } else { -1 },
      high_rim: if end < marks.size { marks[end].position } else { mark.position + 1 },
    }

    previous_start = start
    start = end
  }

  rows
}

fn Row.width(self) -> Int { @high_rim - @low_rim }

// Has the narrowest row that can give way do so, until the table fits. Of equal widths, the row
// with the lowest inputs goes first.
fn cut_down(edit rows: Rows, limit: RegionLimit) {
  proved require every start, row in rows { row.is_kept_at(start) }

  claim if old rows.size <= limit {
    identical(rows, old rows)
  } else {
    limit - 1 <= rows.size <= limit
  }

  claim every start, _ in rows { (old rows).has(start) }
  claim rows.has(0) == (old rows).has(0)

  var queue = Heap.of(rows.map((start, row) => (row.width(), start)), (a, b) => a < b)
  while rows.size > limit {
    invariant every start, row in rows { row.is_kept_at(start) and (old rows).has(start) }

    (width, start) = queue.pop((a, b) => a < b) else panic("of two neighbors, one can give way")

    // A join leaves the entries of the old rows in the queue.
    row = rows.get(start) else continue
    if row.width() != width { continue }

    // A row with no worse neighbor needn't be queued again, since none can rise past its grade.
    joined = give_way(edit rows, row) else continue
    queue.push((joined.width(), joined.start), (a, b) => a < b)
  }
}

// Joins a row to the milder of its worse neighbors, or to both if they have the same grade. Returns
// the row that this makes, or none if neither is worse.
fn give_way(edit rows: Rows, row: Row) -> Row? {
  proved require every start, kept in rows { kept.is_kept_at(start) }
  proved require rows.get(row.start) == row

  claim every start, kept in rows { kept.is_kept_at(start) and (old rows).has(start) }
  claim rows.size >= old rows.size - 2 and rows.has(0) == (old rows).has(0)

  before = if row.previous_start is some(start) { rows.get(start) } else { none }
  after = rows.get(row.end)
  grade = try Grade.all.first_where(grade => {
    Int(grade) > Int(row.grade) and (before?.grade == grade or after?.grade == grade)
  })

  var joined = Row { ..row, grade }
  if after is some(next) and next.grade == grade {
    joined = Row { ..joined, end: next.end, high_rim: next.high_rim }
    rows.swap_remove(row.end)
  }

  if before is some(previous) and previous.grade == grade {
    joined = Row { ..previous, end: joined.end, high_rim: joined.high_rim }
    rows.swap_remove(row.start)
  }

  rows[joined.start] = joined
  if edit rows.get(joined.end) is some(next) { next.previous_start = joined.start }
  joined
}

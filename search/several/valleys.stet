// Tells the stretches of one argument that are really better from those where the search was
// unlucky.
//
// A fault that needs two arguments at once may show in one sample in a thousand, so no fixed number
// of better samples in a row is enough to rule it out, as it is with one argument.

import ../grade { Grade }
import ../rows { Mark }
import ../valleys { lucky_streak }

must only panic explicitly

// A valley is narrow if this many of it would fit in the table.
const narrow_share = 64

// Bad inputs are scattered if at least this many gaps between them are of a like width, which is
// within a factor of `alike_factor`.
const fewest_alike = 5
const alike_factor = 5

// A side of a valley is thickly bad if its rate of bad samples would put this many in the valley.
const telling_count = 20

// The marks in `start..end`, whose grades are below a level.
data Valley {
  start: Size,
  end: Size,
  width: Int,
  // Whether there's a worse mark on both sides, and not just one.
  is_inner: Bool,
  // Whether it's wider than a lucky streak, and thickly bad on each side that has a worse mark.
  has_thickly_bad_sides: Bool,
}

// The width of the widest valley that's narrow.
internal fn narrow_width(table_width: Size) -> Size {
  max(table_width / narrow_share, lucky_streak)
}

// Fills the valleys that may be luck, given the survey's grade at each position. No grade is ever
// lowered.
internal fn smoothed(take marks: List<Mark>, survey_grades: [Grade]) -> List<Mark> {
  claim result.size == old marks.size

  for level in Grade.all {
    // A valley that was kept at a lower level divides the table, so each side is judged by itself.
    var start = 0
    for end in 0..=marks.size {
      if end < marks.size and Int(marks[end].grade) >= Int(level) - 1 { continue }
      if start < end { fill_stretch(edit marks[start..end], level, survey_grades) }
      start = end + 1
    }
  }

  marks
}

fn fill_stretch(edit marks: [Mark], level: Grade, survey_grades: [Grade]) {
  found = valleys(marks, level, survey_grades)
  gap = scatter_gap(found)
  for valley in found {
    if valley.has_thickly_bad_sides { continue }
    is_narrow = valley.is_inner and valley.width <= narrow_width(survey_grades.size)
    is_in_scatter = gap is some(width) and valley.width / alike_factor < width
    if is_narrow or is_in_scatter {
      for edit mark in marks[valley.start..valley.end] { mark.grade = level }
    }
  }
}

// If the bad inputs are scattered, returns the largest width that enough of their gaps reach.
fn scatter_gap(found: [Valley]) -> Int? {
  gaps = found.filter(valley => valley.is_inner and not valley.has_thickly_bad_sides)
  width = try gaps.map(valley => valley.width).sorted().reversed().get(fewest_alike - 1)

  // Neighbors in the survey are 1 apart. A later phase can leave better marks between those even
  // where every sample of the survey is bad, so a gap that narrow is no sign of a scatter.
  if width > 1 { width } else { none }
}

fn valleys(marks: [Mark], level: Grade, survey_grades: [Grade]) -> List<Valley> {
  claim every valley in result { valley.start <= valley.end <= marks.size }

  var found = List<Valley>(), start: Size = 0
  for end in 0..=marks.size {
    if end < marks.size and Int(marks[end].grade) < Int(level) { continue }
    if start < end {
      (has_low_rim, has_high_rim) = (start > 0, end < marks.size)
      low = marks[max(start - 1, 0)].position
      high = marks[min(end, marks.size - 1)].position
      width = high - low
      found.push(Valley {
        start,
        end,
        width,
        is_inner: has_low_rim and has_high_rim,
        has_thickly_bad_sides: width > lucky_streak
          and (not has_low_rim
            or is_thickly_bad(width, level, away => survey_grades.get(low - 1 - away)))
          and (not has_high_rim
            or is_thickly_bad(width, level, away => survey_grades.get(high + away))),
      })
    }

    start = end + 1
  }

  found
}

// Says that the samples on one side of a valley reach the level at a telling rate. The first three
// don't count, since that many can come together by chance. Bad inputs often thin out toward the
// edge of their stretch, so the rate is taken out to each distance, up to the valley's own width.
fn is_thickly_bad(width: Int, level: Grade, beside: fn(Size) -> Grade?) -> Bool {
  var hits: Size = 0
  for away in 0..width {
    grade = beside(away) else break
    if Int(grade) >= Int(level) { hits += 1 }
    if (hits - 3) * i128(width) >= telling_count * i128(away + 1) { return true }
  }

  false
}

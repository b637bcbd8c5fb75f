// What has to hold of the printed rows, proved for every report. Nothing here ever runs.
import ./course { Course }
import ./printed { PrintedRow }
import ./record { Record }
import ./report { Report, Row }
import ./stay { Stay, stays_of }
import ./tally { academic_average, tallies_of, tally_of }

pub spec fn are_alike(a: Row, b: Row) -> Bool {
  (x, y) = (a.entry.line, b.entry.line)
  x.school_id == y.school_id
    and x.year == y.year
    and x.level == y.level
    and a.entry.grade == b.entry.grade
}

spec fn holds(whole: Course, row: Row) -> Bool {
  any part in whole.parts { part.id() == row.id() }
}

spec fn holds_both_with_no_overlap(whole: Course, a: Row, b: Row) -> Bool {
  holds(whole, a) and holds(whole, b) and every x in whole.parts {
    every y in whole.parts { x.id() == y.id() or x.to() <= y.from or y.to() <= x.from }
  }
}

pub spec fn may_share_a_row(report: Report, a: Row, b: Row) -> Bool {
  report.record.has_shorter_table
    and are_alike(a, b)
    and any whole in report.courses { holds_both_with_no_overlap(whole, a, b) }
}

// This is the same, given that no line is in two courses.
pub spec fn must_share_a_row(report: Report, a: Row, b: Row) -> Bool {
  may_share_a_row(report, a, b) and every whole in report.courses {
    holds_both_with_no_overlap(whole, a, b) or not (holds(whole, a) or holds(whole, b))
  }
}

// Each line is in exactly one row of the whole table.
pub proof fn the_table_has_each_line_once(report: Report, row: Row) {
  require report.rows.has(row)
  claim stays_of(report).sum(stay => stay.rows.sum(one => one.lines.count_of(row))) == 1

  prove every b in 0..report.rows.size {
    every a in 0..b { report.rows[a].attempt.id != report.rows[b].attempt.id }
  }
}

// The printed rows' credits add up exactly to the totals beneath them.
pub proof fn the_table_adds_up(report: Report) {
  spec stays = stays_of(report)
  claim stays.sum(stay => stay.rows.sum(one => one.lines.sum(row => row.earned))) == report.earned()
  claim stays.sum(stay => stay.rows.sum(one => one.lines.sum(row => row.weight)))
    == report.average().weight

  spec lines = lines_in(stays)
  prove every row: Row { lines.count_of(row) == report.rows.count_of(row) } by {
    counts_by_stays(stays, row)
  }

  prove is_permutation(lines, report.rows)
  sums_by_stays(stays)
}

spec fn lines_of(rows: [PrintedRow]) -> [Row] { rows.flat_map(one => one.lines) }
spec fn lines_in(stays: [Stay]) -> [Row] { stays.flat_map(stay => lines_of(stay.rows)) }

proof fn counts_by_stays(stays: [Stay], row: Row) {
  claim lines_in(stays).count_of(row)
    == stays.sum(stay => stay.rows.sum(one => one.lines.count_of(row)))

  if stays.last() is some(last) {
    counts_by_stays(stays[..stays.size - 1], row)
    counts_by_rows(last.rows, row)
  }
}

proof fn counts_by_rows(rows: [PrintedRow], row: Row) {
  claim lines_of(rows).count_of(row) == rows.sum(one => one.lines.count_of(row))

  if rows.size > 0 { counts_by_rows(rows[..rows.size - 1], row) }
}

proof fn sums_by_stays(stays: [Stay]) {
  claim lines_in(stays).sum(row => row.earned)
    == stays.sum(stay => stay.rows.sum(one => one.lines.sum(row => row.earned)))
  claim lines_in(stays).sum(row => row.weight)
    == stays.sum(stay => stay.rows.sum(one => one.lines.sum(row => row.weight)))

  if stays.last() is some(last) {
    sums_by_stays(stays[..stays.size - 1])
    sums_by_rows(last.rows)
  }
}

proof fn sums_by_rows(rows: [PrintedRow]) {
  claim lines_of(rows).sum(row => row.earned) == rows.sum(one => one.lines.sum(row => row.earned))
  claim lines_of(rows).sum(row => row.weight) == rows.sum(one => one.lines.sum(row => row.weight))

  if rows.size > 0 { sums_by_rows(rows[..rows.size - 1]) }
}

// A row gives one converted grade, and a college must never read it for a line that had another.
pub proof fn no_line_is_printed_with_another_grade(report: Report) {
  claim every stay in stays_of(report) {
    every one in stay.rows {
      every row in one.lines { row.entry.grade == one.grade() }
    }
  }
}

// The tick changes no average, total, standing or question about repeats, nor whether the report
// can be finished.
pub proof fn the_tick_changes_nothing_else(record: Record, has_shorter_table: Bool) {
  spec before = Report(record)
  spec after = Report(Record { ..record, has_shorter_table })
  claim after.rows == before.rows and after.average() == before.average()
  claim after.earned() == before.earned() and after.in_progress() == before.in_progress()
  claim after.courses == before.courses and after.questions == before.questions
  claim after.unexplained() == before.unexplained()
  claim after.can_finish() == before.can_finish()
  claim academic_average(after) == academic_average(before)

  // Each standing is worked out from these alone.
  claim tallies_of(after) == tallies_of(before)
}

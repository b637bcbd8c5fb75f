// What has to hold of the printed rows, proved for every report. Nothing here ever runs.
import ./course { Course }
import ./printed { PrintedRow }
import ./record { Record }
import ./report { CountedLine, Report }
import ./stay { Stay, stays_of }
import ./tally { academic_average, tallies_of, tally_of }

pub spec fn are_alike(a: CountedLine, b: CountedLine) -> Bool {
  (x, y) = (a.entry.line, b.entry.line)
  x.school_id == y.school_id
    and x.year == y.year
    and x.level == y.level
    and a.entry.grade == b.entry.grade
}

spec fn holds(whole: Course, counted: CountedLine) -> Bool {
  any part in whole.parts { part.id() == counted.id() }
}

spec fn holds_both_with_no_overlap(whole: Course, a: CountedLine, b: CountedLine) -> Bool {
  holds(whole, a) and holds(whole, b) and every x in whole.parts {
    every y in whole.parts { x.id() == y.id() or x.to() <= y.from or y.to() <= x.from }
  }
}

pub spec fn may_share_a_row(report: Report, a: CountedLine, b: CountedLine) -> Bool {
  report.record.has_shorter_table
    and are_alike(a, b)
    and any whole in report.courses { holds_both_with_no_overlap(whole, a, b) }
}

// This is the same, given that no line is in two courses.
pub spec fn must_share_a_row(report: Report, a: CountedLine, b: CountedLine) -> Bool {
  may_share_a_row(report, a, b) and every whole in report.courses {
    holds_both_with_no_overlap(whole, a, b) or not (holds(whole, a) or holds(whole, b))
  }
}

// Each line is in exactly one row of the whole table.
pub proof fn the_table_has_each_line_once(report: Report, counted: CountedLine) {
  require report.counted_lines.has(counted)
  claim stays_of(report).sum(stay => stay.rows.sum(one => one.lines.count_of(counted))) == 1

  prove every b in 0..report.counted_lines.size {
    every a in 0..b {
      report.counted_lines[a].attempt.id != report.counted_lines[b].attempt.id
    }
  }
}

// The printed rows' credits add up exactly to the totals beneath them.
pub proof fn the_table_adds_up(report: Report) {
  spec stays = stays_of(report)
  claim stays.sum(stay => stay.rows.sum(one => one.lines.sum(counted => counted.earned)))
    == report.earned()
  claim stays.sum(stay => stay.rows.sum(one => one.lines.sum(counted => counted.weight)))
    == report.average().weight

  spec lines = lines_in(stays)
  prove every counted: CountedLine {
    lines.count_of(counted) == report.counted_lines.count_of(counted)
  } by {
    counts_by_stays(stays, counted)
  }

  prove is_permutation(lines, report.counted_lines)
  sums_by_stays(stays)
}

spec fn lines_of(rows: [PrintedRow]) -> [CountedLine] { rows.flat_map(one => one.lines) }
spec fn lines_in(stays: [Stay]) -> [CountedLine] { stays.flat_map(stay => lines_of(stay.rows)) }

proof fn counts_by_stays(stays: [Stay], counted: CountedLine) {
  claim lines_in(stays).count_of(counted)
    == stays.sum(stay => stay.rows.sum(one => one.lines.count_of(counted)))

  if stays.last() is some(last) {
    counts_by_stays(stays[..stays.size - 1], counted)
    counts_by_rows(last.rows, counted)
  }
}

proof fn counts_by_rows(rows: [PrintedRow], counted: CountedLine) {
  claim lines_of(rows).count_of(counted) == rows.sum(one => one.lines.count_of(counted))

  if rows.size > 0 { counts_by_rows(rows[..rows.size - 1], counted) }
}

proof fn sums_by_stays(stays: [Stay]) {
  claim lines_in(stays).sum(one => one.earned)
    == stays.sum(stay => stay.rows.sum(one => one.lines.sum(counted => counted.earned)))
  claim lines_in(stays).sum(one => one.weight)
    == stays.sum(stay => stay.rows.sum(one => one.lines.sum(counted => counted.weight)))

  if stays.last() is some(last) {
    sums_by_stays(stays[..stays.size - 1])
    sums_by_rows(last.rows)
  }
}

proof fn sums_by_rows(rows: [PrintedRow]) {
  claim lines_of(rows).sum(counted => counted.earned)
    == rows.sum(one => one.lines.sum(counted => counted.earned))
  claim lines_of(rows).sum(counted => counted.weight)
    == rows.sum(one => one.lines.sum(counted => counted.weight))

  if rows.size > 0 { sums_by_rows(rows[..rows.size - 1]) }
}

// A row gives one converted grade, and a college must never read it for a line that had another.
pub proof fn no_line_is_printed_with_another_grade(report: Report) {
  claim every stay in stays_of(report) {
    every one in stay.rows {
      every counted in one.lines { counted.entry.grade == one.grade() }
    }
  }
}

// The tick changes no average, total, standing or question about repeats, nor whether the report
// can be finished.
pub proof fn the_tick_changes_nothing_else(record: Record, has_shorter_table: Bool) {
  spec before = Report(record)
  spec after = Report(Record { ..record, has_shorter_table })
  claim after.counted_lines == before.counted_lines and after.average() == before.average()
  claim after.earned() == before.earned() and after.in_progress() == before.in_progress()
  claim after.courses == before.courses and after.questions == before.questions
  claim after.unexplained() == before.unexplained()
  claim after.can_finish() == before.can_finish()
  claim academic_average(after) == academic_average(before)

  // Each standing is worked out from these alone.
  claim tallies_of(after) == tallies_of(before)
}

// The rules about the figures again, for a whole report and in terms of what the counselor entered
// and answered. Nothing here ever runs.
import ./guarantees
import ./report { Report, Row }

// Where a row begins on the ruler of the course that this merge makes, if it's one of its lines.
spec fn start_in(report: Report, merge: Int, row: Row) -> Int? {
  (at, from) = try report.record.answers.place_of(row.id())
  if at == merge { from } else { none }
}

spec fn earned_in(report: Report, merge: Int) -> Int {
  report.rows.sum(row => if start_in(report, merge, row) is none { 0 } else { row.earned })
}

spec fn has_passed(report: Report, merge: Int, grain: Int) -> Bool {
  any row in report.rows {
    row.entry.grade.is_passing
      and start_in(report, merge, row) is some(from)
      and from <= grain < from + row.entry.credit
  }
}

// A repeated course earns credit once. The lines that an answer makes one course earn just as much
// of it as they passed, where that answer placed them.
pub proof fn an_answered_course_earns_credit_once(report: Report, merge: Size, end: Size) {
  require every row in report.rows {
    if start_in(report, merge, row) is some(from) { from + row.entry.credit <= end }
  }

  claim earned_in(report, merge)
    == range_list(0, end).count(grain => has_passed(report, merge, grain))

  spec ledger = report.ledger
  spec course = -1 - merge
  prove every row in report.rows {
    start_in(report, merge, row)
      == if row.attempt.course == course { some(row.attempt.from) } else { none }
  }

  guarantees.credit_is_earned_once(ledger, course, end)
  prove earned_in(report, merge)
    == ledger.attempts.sum(one => if one.course == course { ledger.earned(one) } else { 0 })
  prove every grain in 0..end {
    has_passed(report, merge, grain)
      == ledger.attempts.any(one => guarantees.passes(one, course, grain))
  }
}

// And nothing but an answer takes credit away from a line, or leaves its grade out as a repeat.
pub proof fn an_unanswered_line_counts_in_full(report: Report, row: Row) {
  require report.rows.has(row) and report.record.answers.place_of(row.id()) is none
  claim row.earned == if row.entry.grade.is_passing { row.entry.credit } else { 0 }

  spec is_left_out = report.record.policy.transfers == :credit_only
    and report.record.home_id != row.entry.line.school_id
  claim row.weight
    == if row.entry.grade.points is none or is_left_out { 0 } else { row.entry.credit }

  prove every other in report.rows {
    other.attempt.course != row.attempt.course or other.attempt == row.attempt
  }

  guarantees.wins_all_alone(report.ledger, row.attempt, :credit)
  guarantees.wins_all_alone(report.ledger, row.attempt, :average)
}

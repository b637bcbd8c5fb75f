// What has to hold of a whole report's figures and of finishing it, in terms of what the counselor
// entered and answered. Nothing here ever runs.
import ./answers { Answers }
import ./course { Course, Part, are_plain_halves }
import ./credit { one_credit }
import ./guarantees { End }
import ./question { Fit, Question, are_in_doubt, has_no_doubts }
import ./record { Record }
import ./report { CountedLine, Report, is_converted_from }
import ./title { Title }
import ./transcript { Converted, Line }

// Where a line begins on the ruler of the course that this merge makes, if it's one of its lines.
spec fn start_in(report: Report, merge: Int, counted: CountedLine) -> Int? {
  (at, from) = try report.record.answers.place_of(counted.id())
  if at == merge { from } else { none }
}

spec fn earned_in(report: Report, merge: Int) -> Int {
  report.counted_lines.sum(one => if start_in(report, merge, one) is none { 0 } else { one.earned })
}

spec fn has_passed(report: Report, merge: Int, grain: Int) -> Bool {
  any counted in report.counted_lines {
    counted.entry.grade.is_passing
      and start_in(report, merge, counted) is some(from)
      and from <= grain < from + counted.entry.credit
  }
}

// A repeated course earns credit once. The lines that an answer makes one course earn just as much
// of it as they passed, where that answer placed them.
pub proof fn an_answered_course_earns_credit_once(report: Report, merge: Size, end: End) {
  require every counted in report.counted_lines {
    if start_in(report, merge, counted) is some(from) { from + counted.entry.credit <= end }
  }

  claim earned_in(report, merge)
    == range_list(0, end).count(grain => has_passed(report, merge, grain))

  spec ledger = report.ledger
  spec course = -1 - merge
  prove every counted in report.counted_lines {
    start_in(report, merge, counted)
      == if counted.attempt.course == course { some(counted.attempt.from) } else { none }
  }

  guarantees.credit_is_earned_once(ledger, course, end)
  prove earned_in(report, merge)
    == ledger.attempts.sum(one => if one.course == course { ledger.earned(one) } else { 0 })
  prove every grain in 0..end {
    has_passed(report, merge, grain)
      == ledger.attempts.any(one => guarantees.passes(one, course, grain))
  }
}

// And nothing but an answer takes credit away from a line, or leaves its grade out as a repeat.
pub proof fn an_unanswered_line_counts_in_full(report: Report, counted: CountedLine) {
  require report.counted_lines.has(counted) and report.record.answers.place_of(counted.id()) is none
  claim counted.earned == if counted.entry.grade.is_passing { counted.entry.credit } else { 0 }

  spec is_left_out = report.record.policy.transfers == :credit_only
    and report.record.home_id != counted.entry.line.school_id
  claim counted.weight
    == if counted.entry.grade.points is none or is_left_out { 0 } else { counted.entry.credit }

  guarantees.wins_all_alone(report.ledger, counted.attempt, :credit)
  guarantees.wins_all_alone(report.ledger, counted.attempt, :average)
}

// An unresolved possible repeat blocks finishing. Take any two lines of the original transcripts
// that look alike. In a finished report, they're one course, or the counselor has said that they
// aren't.
pub proof fn no_possible_repeat_is_left_open(report: Report, a: Line, b: Line) {
  require report.finished_on() is not none
  require report.record.lines.has(a) and report.record.lines.has(b)
  require Title(a.title).looks_like(Title(b.title))

  spec answers = report.record.answers
  claim answers.are_different(a.id, b.id)
    or answers.are_different(b.id, a.id)
    or any one in report.courses {
      one.parts.any(part => part.id() == a.id) and one.parts.any(part => part.id() == b.id)
    }

  // These steps save a long search.
  is_a_part(report, a)
  is_a_part(report, b)
  are_one_or_different(report.courses, answers, a, b)
}

spec fn has_part(courses: [Course], line: Line) -> Bool {
  any one in courses {
    any part in one.parts { part.id() == line.id and part.title == Title(line.title) }
  }
}

proof fn is_a_part(report: Report, line: Line) {
  require report.faults.is_empty() and report.record.lines.has(line)
  claim has_part(report.courses, line)
}

proof fn are_one_or_different(courses: [Course], answers: Answers, a: Line, b: Line) {
  require has_no_doubts(courses, answers) and has_part(courses, a) and has_part(courses, b)
  require Title(a.title).looks_like(Title(b.title))
  claim answers.are_different(a.id, b.id)
    or answers.are_different(b.id, a.id)
    or any one in courses {
      one.parts.any(part => part.id() == a.id) and one.parts.any(part => part.id() == b.id)
    }
}

// And "one course" hides no question. Two lines that look alike, or that were once one course, have
// been answered about in a finished report, unless they're plain halves.
pub proof fn only_plain_halves_go_unasked(report: Report, a: CountedLine, b: CountedLine) {
  require report.finished_on() is not none
  require report.counted_lines.has(a) and report.counted_lines.has(b) and a.id() != b.id()

  spec answers = report.record.answers

  require Title(a.entry.line.title).looks_like(Title(b.entry.line.title))
    or answers.were_one_course(a.id(), b.id())

  claim answers.are_different(a.id(), b.id())
    or answers.are_different(b.id(), a.id())
    or answers.are_merged(a.id(), b.id())
    or are_plain_halves(as_part(a), as_part(b), answers)
    or are_plain_halves(as_part(b), as_part(a), answers)

  if not (answers.are_different(a.id(), b.id()) or answers.are_different(b.id(), a.id())) {
    are_answered_or_plain(report.courses, answers, as_part(a), as_part(b))
  }
}

spec fn as_part(counted: CountedLine) -> Part {
  Part { entry: counted.entry, title: Title(counted.entry.line.title), from: 0 }
}

proof fn are_answered_or_plain(courses: [Course], answers: Answers, a: Part, b: Part) {
  require has_no_doubts(courses, answers) and a.id() != b.id()
  require every one in courses { one.follows(answers) }
  require has_line_of(courses, a) and has_line_of(courses, b)
  require are_in_doubt(a, b, answers) and are_in_doubt(b, a, answers)
  claim answers.are_merged(a.id(), b.id())
    or are_plain_halves(a, b, answers)
    or are_plain_halves(b, a, answers)
}

spec fn has_line_of(courses: [Course], wanted: Part) -> Bool {
  any one in courses {
    any part in one.parts { part.entry == wanted.entry and part.title == wanted.title }
  }
}

// No report is finished while a line that calls itself a repeat is unexplained. The counselor has
// said that it repeats nothing, or an answer has laid it over a line that was taken before it or
// doesn't call itself a repeat.
pub proof fn no_declared_repeat_is_left_unexplained(report: Report, counted: CountedLine) {
  require report.finished_on() is not none and report.counted_lines.has(counted)
  require Title(counted.entry.line.title).says_repeat

  spec answers = report.record.answers
  claim answers.repeat_nothing.has(counted.id()) or any one in report.courses {
    any other in one.parts { is_repeat_of(counted.entry, other, answers) }
  }

  prove every one in report.courses {
    every part in one.parts {
      part.entry != counted.entry
        or answers.repeat_nothing.has(counted.id())
        or any other in one.parts { is_repeat_of(counted.entry, other, answers) }
    }
  } by {
    is_explained(one, part, answers)
  }
}

spec fn are_laid_over(a: Converted, b: Converted, answers: Answers) -> Bool {
  a.line.id != b.line.id
    and answers.starts_of(a.line.id, b.line.id) is some((first, second))
    and max(first, second) < min(first + a.credit, second + b.credit)
}

spec fn is_repeat_of(entry: Converted, other: Part, answers: Answers) -> Bool {
  (a, b) = (entry.line, other.entry.line)
  are_laid_over(entry, other.entry, answers)
    and (not other.title.says_repeat or (b.time_rank(), b.id) < (a.time_rank(), a.id))
}

proof fn is_explained(whole: Course, part: Part, answers: Answers) {
  require whole.follows(answers) and whole.unexplained(answers).is_empty() and whole.parts.has(part)
  claim not part.title.says_repeat
    or answers.repeat_nothing.has(part.id())
    or any other in whole.parts { is_repeat_of(part.entry, other, answers) }
}

// Under "Latest grade", the order of entry only decides between two lines of the very same term. Of
// any others, the later is the one that ends later, or if they end together, that begins later.
// But a line that gives way is never preferred to one that doesn't, whenever it was taken.
pub proof fn the_latest_grade_is_the_one_taken_last(
  report: Report,
  a: CountedLine,
  b: CountedLine,
) {
  require report.counted_lines.has(a)
    and report.counted_lines.has(b)
    and report.record.policy.repeats == :latest

  spec x = a.entry.line
  spec y = b.entry.line
  spec is_preferred = report.ledger.policy.prefers(a.attempt, b.attempt)
  claim if a.attempt.gives_way != b.attempt.gives_way {
    is_preferred == b.attempt.gives_way
  } else {
    (x.year == y.year and x.term == y.term)
      or is_preferred == ((x.year, x.term.to, x.term.from) > (y.year, y.term.to, y.term.from))
  }
}

// Pass-or-fail courses and withdrawals never move the average. Take two reports with the same
// policy and answers, of which one lacks every Pass, No pass and withdrawal. Their averages are the
// same.
pub proof fn pass_fail_and_withdrawals_move_no_report_average(whole: Report, trimmed: Report) {
  require trimmed.record == Record { ..whole.record, lines: trimmed.record.lines }
  require trimmed.counted_lines.map(one => one.entry)
    == whole.counted_lines
      .map(one => one.entry)
      .filter(entry => entry.grade.is_letter_or_in_progress())
  claim whole.average() == trimmed.average()

  same_attempts(whole.record, whole.counted_lines, trimmed.counted_lines)
  guarantees.pass_fail_and_withdrawals_move_no_average(whole.ledger, trimmed.ledger)
}

pub proof fn same_attempts(record: Record, all: [CountedLine], kept: [CountedLine]) {
  require every counted in all { counted.is_true_to(record) }
  require every counted in kept { counted.is_true_to(record) }
  require kept.map(one => one.entry)
    == all.map(one => one.entry).filter(entry => entry.grade.is_letter_or_in_progress())
  claim kept.map(one => one.attempt)
    == all.map(counted => counted.attempt).filter(one => one.grade.is_letter_or_in_progress())

  if all.last() is some(last) {
    same_attempts(
      record,
      all[..all.size - 1],
      if last.entry.grade.is_letter_or_in_progress() { kept[..kept.size - 1] } else { kept },
    )
  }
}

// The record as it is once the counselor has said that two courses are one.
fn answered(take record: Record, question: Question, fit: Fit) -> Record {
  question.say_same(fit, edit record.answers)
  record
}

spec fn is_about(question: Question, counted: CountedLine) -> Bool {
  (question.earlier.parts + question.later.parts).any(part => part.id() == counted.id())
}

// From the click to the figures. Take any two of a report's courses, and any choice that the page
// offers for them. As a repeat, they then earn no more than the longer is worth. As two parts, they
// earn at most one credit.
pub proof fn an_answer_limits_the_credit(
  before: Report,
  question: Question,
  fit: Fit,
  after: Report,
) {
  require before.courses.has(question.earlier) and before.courses.has(question.later)
  require question.repeat_fits().has(fit) or question.joining_fit() == fit
  require after.record == answered(before.record, question, fit)

  spec earned = after.counted_lines.sum(one => if is_about(question, one) { one.earned } else { 0 })
  claim if question.repeat_fits().has(fit) {
    earned <= max(question.earlier.length(), question.later.length())
  }

  claim if question.joining_fit() == fit { earned <= one_credit }

  spec merge = after.record.answers.merges.size - 1
  spec end = question.length_with(fit)
  prove after.record.answers.merges[merge].placements == question.placements(fit)
  prove every counted in after.counted_lines {
    is_about(question, counted) == (start_in(after, merge, counted) is not none)
  }

  spec parts = question.earlier.parts + question.later.parts
  prove every part in parts {
    every counted in after.counted_lines {
      counted.id() != part.id() or counted.entry.credit == part.entry.credit
    }
  } by {
    is_worth_the_same(before, after, part.entry)
  }

  prove every placed in question.placements(fit) {
    any part in parts {
      part.id() == placed.line_id and placed.from + part.entry.credit <= end
    }
  }

  prove every counted in after.counted_lines {
    if start_in(after, merge, counted) is some(from) { from + counted.entry.credit <= end }
  }

  an_answered_course_earns_credit_once(after, merge, end)
}

proof fn is_worth_the_same(before: Report, after: Report, entry: Converted) {
  require before.record.lines == after.record.lines
    and before.record.schools == after.record.schools
  require any counted in before.counted_lines { counted.entry == entry }
  claim every counted in after.counted_lines {
    counted.id() != entry.line.id or counted.entry.credit == entry.credit
  }

  prove every counted in after.counted_lines {
    if counted.id() == entry.line.id { counted.entry.credit == entry.credit }
  } by {
    converts_one_way(after.record, counted.entry, entry)
  }
}

proof fn converts_one_way(record: Record, a: Converted, b: Converted) {
  require is_converted_from(record, a) and is_converted_from(record, b) and a.line.id == b.line.id
  claim a.credit == b.credit
}

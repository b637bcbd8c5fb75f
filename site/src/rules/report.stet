// Everything that follows from a record. The page shows this, and works nothing out for itself.
import time
import ./answers { Answers }
import ./area { Area }
import ./course { Course, Part }
import ./guarantees
import ./ledger { Average, Ledger }
import ./policy { Attempt }
import ./question { Question }
import ./record { Record }
import ./report_guarantees
import ./transcript { Converted, Line, Problem }

// A converted line, with the credit that it `earned` and its `weight` in the average, in grains.
pub data CountedLine { entry: Converted, attempt: Attempt, earned: Int, weight: Int }

pub fn CountedLine.id(self) -> Int { @entry.line.id }

// This is one of the record's lines, as its own school converts it.
pub spec fn is_converted_from(record: Record, entry: Converted) -> Bool {
  opaque

  record.lines.has(entry.line) and any school in record.schools {
    school.id == entry.line.school_id and entry.is_read_at(school)
  }
}

// The ledger sees this very line, in the course and at the place that the answers give it.
pub spec fn CountedLine.is_true_to(self, record: Record) -> Bool {
  line = @entry.line
  @attempt.id == line.id
    and @attempt.grade == @entry.grade
    and @attempt.credit == @entry.credit
    and @attempt.level == line.level
    and @attempt.time == line.time_rank()
    and @attempt.is_transfer == (record.home_id != line.school_id)
    and @attempt.gives_way
      == (record.answers.crowded.has(line.id) and @entry.grade is :pass | :no_pass | :withdrawn)
    and match record.answers.place_of(line.id) {
      some((merge, from)) => @attempt.course == -1 - merge and @attempt.from == from
      none => @attempt.course == line.id and line.id > 0 and @attempt.from == 0
    }
}

// A line that can't be converted, as when its school's scale has been changed.
pub data Fault { line: Line, problem: Problem }

spec fn Fault.is_real(self, record: Record) -> Bool {
  record.school(@line.school_id).problem_with(@line) == @problem
}

// What has to be true before a report can be finished.
pub type Condition = student | counselor | home_school | courses | conversions | repeats | areas

pub type Report {
  pub readonly record: Record,
  pub readonly ledger: Ledger,
  pub readonly counted_lines: List<CountedLine>,
  pub readonly faults: List<Fault>,
  pub readonly courses: List<Course>,
  pub readonly questions: List<Question>,
}
  claim @questions.is_empty() == question.has_no_doubts(@courses, @record.answers)
  claim @counted_lines.size + @faults.size == @record.lines.size
  claim every fault in @faults { fault.is_real(@record) }
  claim every counted in @counted_lines { course.is_among(counted.entry, @courses) }
  claim every one in @courses {
    every part in one.parts {
      any counted in @counted_lines { counted.entry == part.entry }
    }
  }
  claim every one in @courses { one.follows(@record.answers) and one.has_own_titles() }
  claim every one in @courses {
    one.has_no_unasked_repeat(@record.answers) and one.misses_nothing()
  }
  // With no faults, the counted lines are the transcripts', each with its original mark.
  claim if @faults.is_empty() {
    every i, counted in @counted_lines { counted.entry.line == @record.lines[i] }
  }
  claim every counted in @counted_lines { is_converted_from(@record, counted.entry) }
  // These let the guarantees about a ledger speak for a report's lines.
  claim guarantees.has_distinct_ids(@ledger.attempts)
  claim @ledger.policy == @record.policy
    and @ledger.attempts == @counted_lines.map(one => one.attempt)
  claim every counted in @counted_lines {
    @record.lines.has(counted.entry.line) and counted.is_true_to(@record)
  }
  claim every counted in @counted_lines {
    counted.earned == @ledger.earned(counted.attempt)
      and counted.weight == @ledger.weight(counted.attempt)
  }

pub fn Report.new(record: Record) -> Report {
  (entries, faults) = convert_lines(record)
  ledger = Ledger {
    policy: record.policy,
    attempts: entries.map(entry => attempt_at(entry, record)),
  }

  counted_lines = entries.map(entry => {
    attempt = attempt_at(entry, record)
    CountedLine { entry, attempt, earned: ledger.earned(attempt), weight: ledger.weight(attempt) }
  })

  courses = course.gather(entries, record.answers)
  questions = question.open_questions(courses, record.answers)
  Report { record, ledger, counted_lines, faults, courses, questions }
}

fn convert_lines(record: Record) -> (List<Converted>, List<Fault>) {
  claim result.0.size + result.1.size == record.lines.size
  claim every fault in result.1 { fault.is_real(record) }
  claim every entry in result.0 { is_converted_from(record, entry) }
  claim if result.1.is_empty() {
    every i, entry in result.0 { entry.line == record.lines[i] }
  }

  claim every b in 0..result.0.size {
    every a in 0..b { result.0[a].line.id != result.0[b].line.id }
  }

  var entries = List<Converted>(), faults = List<Fault>()
  for at, line in record.lines {
    invariant every entry in entries {
      every later in at..record.lines.size { record.lines[later].id != entry.line.id }
    }

    invariant every b in 0..entries.size {
      every a in 0..b { entries[a].line.id != entries[b].line.id }
    }

    entries.push(record.school(line.school_id).convert(line)) catch problem {
      faults.push(Fault { line, problem })
    }
  }

  (entries, faults)
}

// Lines only overlap if an answer says so, so any other can be settled as a course by itself. Ids
// are positive, which leaves the negative numbers for the merges.
fn attempt_at(entry: Converted, record: Record) -> Attempt {
  line = entry.line
  (number, from) = match record.answers.place_of(line.id) {
    some((merge, start)) => (-1 - merge, start)
    none => (line.id, 0)
  }

  Attempt {
    id: line.id,
    course: number,
    from,
    credit: entry.credit,
    time: line.time_rank(),
    grade: entry.grade,
    level: line.level,
    is_transfer: record.home_id != line.school_id,
    gives_way: entry.grade.priority().gives_way() and record.answers.crowded.has(line.id),
  }
}

pub fn Report.earned(self) -> Int { @counted_lines.sum(one => one.earned) }

// The average is of the lines' own grades, each with the weight that's printed beside it.
pub fn Report.average(self) -> Average {
  spec policy = @record.policy
  claim result.weight == @counted_lines.sum(one => one.weight)
  claim result.points
    == @counted_lines.sum(one => one.weight * (policy.points(one.entry.grade) else 0))
  claim result.bonus == @counted_lines.sum(one => one.weight * policy.bonus(one.attempt))

  @ledger.average()
}

// What would be gained by passing every course that's in progress. That's nothing for a repeat of
// one that has been passed already.
pub fn Report.in_progress(self) -> Int { @all_passed().total_earned() - @earned() }

// The ledger as it would be once every course that's in progress had been passed. It has an attempt
// for each counted line, in their order.
pub fn Report.all_passed(self) -> Ledger {
  attempts = @counted_lines.map(counted => {
    is_in_progress =
      counted.entry.grade == :in_progress and not @record.is_incomplete(counted.entry)
    if is_in_progress { Attempt { ..counted.attempt, grade: :pass } } else { counted.attempt }
  })

  Ledger { policy: @ledger.policy, attempts }
}

// The lines that call themselves repeats, and still need an answer. One may lie over a line that
// can't be converted for now, so a course that lacks such a line has to wait for it.
pub fn Report.unexplained(self) -> List<Part> {
  answers = @record.answers
  lacking = @faults.filter_map(fault => answers.place_of(fault.line.id)?.0)
  @courses
    .filter(one => not lacking.any(merge => one.merge == merge))
    .flat_map(one => one.unexplained(answers))
}

pub fn Report.count_possible_repeats(self) -> Int { @questions.size + @unexplained().size }

// The position of the course that has this line. One that can't be converted is in no course.
pub fn Report.find_course(self, line_id: Int) -> Size? {
  @courses.find_where(one => one.parts.any(part => part.id() == line_id))
}

// A line is in its course's area, whether or not it has a tag of its own.
pub fn Report.area_of(self, line_id: Int) -> Area? {
  @record.subjects.area_of(@courses[try @find_course(line_id)])
}

// How many courses have to be put in an area before the report can be finished.
pub fn Report.count_to_place(self) -> Int {
  if not @record.uses_subjects() { return 0 }
  @courses.count(one => @record.subjects.area_of(one) is none)
}

pub fn Report.meets(self, condition: Condition) -> Bool {
  match condition {
    :student => not @record.student.is_blank()
    :counselor => not @record.counselor.is_blank()
    :home_school => @record.home() is not none
    :courses => not @record.lines.is_empty()
    :conversions => @faults.is_empty()
    :repeats => @count_possible_repeats() == 0
    :areas => @count_to_place() == 0
  }
}

pub fn Report.can_finish(self) -> Bool {
  claim result
    == (not @record.student.is_blank()
      and not @record.counselor.is_blank()
      and (any school in @record.schools { @record.home_id == school.id })
      and @counted_lines.size == @record.lines.size
      and @counted_lines.size > 0
      and question.has_no_doubts(@courses, @record.answers)
      and (every one in @courses { one.unexplained(@record.answers).is_empty() })
      and (not @record.uses_subjects()
        or every one in @courses { @record.subjects.area_of(one) is not none }))

  Condition.all.all(condition => @meets(condition))
}

// An unresolved possible repeat blocks finishing, whatever a saved file says.
pub fn Report.finished_on(self) -> time.Date? {
  claim if result is not none { question.has_no_doubts(@courses, @record.answers) }
  claim if result is not none { @counted_lines.size == @record.lines.size }
  claim if @can_finish() { result == @record.finished_on }
  claim result is none or result == @record.finished_on

  if @can_finish() { @record.finished_on } else { none }
}

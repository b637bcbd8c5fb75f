// All that the counselor has entered about one student. This is what's saved. What a change does
// to the answers about a course is left to reopening.stet.
import json { Json }
import time
import ./answers { Answers, both_keep_answers, lines_in }
import ./grade { Priority }
import ./policy { Policy }
import ./reopening { is_crowded_grade, is_same_taking, may_reopen_its_course }
import ./subjects { Subjects }
import ./title { without_code }
import ./transcript { Converted, Line, School }

pub data Record {
  student: Text = "",
  student_number: Text = "",
  counselor: Text = "",
  contact: Text = "",
  statement: Text = "",
  schools: List<School> = [],
  // The school that sends the report.
  home_id: Int? = none,
  lines: List<Line> = [],
  answers: Answers = Answers {},
  policy: Policy = Policy {},
  subjects: Subjects = Subjects {},
  has_shorter_table: Bool = false,
  finished_on: time.Date? = none,
  last_id: u32 = 0,
}
  where every school in schools { 0 < school.id <= last_id }
    and every line in lines { 0 < line.id <= last_id }
    and every line in lines {
      any school in schools { school.id == line.school_id }
    }
    and every b in 0..schools.size {
      every a in 0..b { schools[a].id != schools[b].id }
    }
    and every b in 0..lines.size {
      every a in 0..b { lines[a].id != lines[b].id }
    }

pub Record is Json

// The id of a school or a line that hasn't been added yet.
pub const unsaved = 0

pub fn Record.school(self, id: Int) -> read School {
  claim result.id == id and @schools.has(result)

  @schools.first_where(school => school.id == id) else panic("every line has its school")
}

pub fn Record.home(self) -> read School? { @schools.first_where(school => @home_id == school.id) }

pub fn Record.priority_of(self, line: Line) -> Priority {
  @school(line.school_id).priority_of(line)
}

// Until this is true, the report says nothing about subjects, and can be finished without them.
pub fn Record.uses_subjects(self) -> Bool {
  @lines.any(line => @subjects.tags.has(line.id)) or not @subjects.required.is_empty()
}

// A line is in progress only in the latest school year. One that's being corrected isn't compared
// with what it was.
pub fn Record.is_incomplete(self, entry: Converted) -> Bool {
  entry.grade == :in_progress
    and @lines.any(other => other.id != entry.line.id and other.year > entry.line.year)
}

// What a line's converted grade is called, wherever it's shown.
pub fn Record.grade_text(self, entry: Converted) -> Text {
  if @is_incomplete(entry) { "Incomplete" } else { entry.grade.label }
}

// A finished report that's changed is a draft again.
pub fn Record.revise(edit self, change: fn(edit Record)) {
  claim self == old self or @finished_on is none

  before = copy self
  change(edit self)
  if self != before { @finished_on = none }
}

fn Record.new_id(edit self) -> Int {
  @last_id += 1
  @last_id
}

// Adds a school or corrects it, and returns its id.
pub fn Record.put_school(edit self, school: School) -> ignorable Int {
  claim @lines == old @lines and @subjects == old @subjects
  claim @answers.remembers(old @answers, []) and @answers.adds_nothing(old @answers)

  // No answer outlasts a change to what its line is worth.
  claim every was in old @schools {
    every line in @lines {
      if was.id == school.id
          and line.school_id == school.id
          and not is_worth_the_same(line, was, school) {
        @answers.says_nothing_of(line.id)
      }
    }
  }

  at = @schools.find_where(other => other.id == school.id) else return @add_school(school)
  @correct_school(at, school)
  school.id
}

// allow(slow-guard): A record has only a few dozen lines to check.
fn Record.add_school(edit self, school: School) -> Int {
  id = @new_id()
  @schools.push(School { ..school, id })
  id
}

fn Record.correct_school(edit self, at: Int, school: School) {
  require 0 <= at < @schools.size and @schools[at].id == school.id

  was = @schools[at]
  lines = @lines.filter(line => line.school_id == school.id)

  // New units change the length of every course here, and a new calendar can turn 0.33 into a
  // third.
  changed = lines.filter(
    line => was.full_year != school.full_year or was.amount_of(line) != school.amount_of(line)
  )
  @take_out(changed.map(line => line.id))

  @schools[at] = school
  for line in lines {
    priority = was.priority_of(line)
    if priority != school.priority_of(line) {
      @follow_priority(@answers.course_of(line.id), priority)
    }
  }
}

spec fn is_worth_the_same(line: Line, was: School, now: School) -> Bool {
  was.full_year == now.full_year and was.amount_of(line) == now.amount_of(line)
}

pub fn Record.remove_school(edit self, school_id: Int) {
  claim @home_id == if old @home_id == school_id { none } else { old @home_id }
  claim @answers.remembers(old @answers, (old self).line_ids_at(school_id))
  claim @answers.adds_nothing(old @answers)

  ids = @line_ids_at(school_id)
  @reopen_without(ids)
  for id in ids {
    invariant @answers.remembers(old @answers, ids) and @answers.adds_nothing(old @answers)

    @drop_line(id)
  }

  @schools.retain(school => school.id != school_id)
  if @home_id == school_id { @home_id = none }
}

pub fn Record.line_ids_at(self, school_id: Int) -> List<Int> {
  @lines.filter(line => line.school_id == school_id).map(line => line.id)
}

// Adds a line, or corrects the one that has its id.
pub fn Record.put_line(edit self, line: Line) {
  claim every was in old @lines {
    @lines.has(if was.id == line.id { line } else { was })
  }

  claim @answers.remembers(old @answers, []) and @answers.adds_nothing(old @answers)

  // No other course is touched, and nor is the rest of its own, unless that may be reopened.
  spec own = (old @answers).course_of(line.id)
  spec may_reopen = may_reopen_its_course(old self, line)
  claim @answers.keeps_answers(old @answers, own)
  claim may_reopen or @answers.keeps_places(old @answers, [line.id])

  // Its answers outlast a corrected grade or catalog code, but no change to what was taken.
  spec earlier = (old @lines).filter(was => was.id == line.id)
  claim every was in earlier {
    if is_same_taking(was, line) {
      may_reopen or @answers == old @answers
    } else {
      @answers.says_nothing_of(line.id)
    }
  }

  // Only a new title clears a tag, and only this line's.
  spec is_retitled = any was in earlier { without_code(was.title) != without_code(line.title) }
  claim every id: Int {
    @subjects.tags.get(id)
      == if id == line.id and is_retitled { none } else { (old @subjects).tags.get(id) }
  }

  match @lines.find_where(other => other.id == line.id) {
    some(at) => @correct_line(at, line)
    none => @add_line(line)
  }
}

// allow(slow-guard): A record has only a few dozen lines to check.
fn Record.add_line(edit self, line: Line) {
  id = @new_id()
  @lines.push(Line { ..line, id })
}

// allow(slow-guard): A record has only a few dozen lines to check.
fn Record.correct_line(edit self, at: Int, line: Line) {
  require 0 <= at < @lines.size and @lines[at].id == line.id
  claim @answers.keeps_answers(old @answers, (old @answers).course_of(line.id))
  claim is_same_taking(old @lines[at], line) or @answers.says_nothing_of(line.id)

  was = @lines[at]
  is_renamed = without_code(was.title) != without_code(line.title)
  is_moved = line != Line { ..was, title: line.title, mark: line.mark, level: line.level }
  priority = @priority_of(was)
  course = @answers.course_of(line.id)

  if is_renamed { @subjects.tag([line.id], none) }
  if is_renamed or is_moved { @take_out([line.id]) }
  spec between = @answers
  prove is_same_taking(old @lines[at], line) or between.says_nothing_of(line.id)

  @lines[at] = line
  if priority != @priority_of(line) { @follow_priority(course, priority) }
  proof both_keep_answers(old @answers, between, @answers, course, course, course)
}

pub fn Record.remove_line(edit self, id: Int) {
  claim self == Record {
    ..old self,
    lines: (old @lines).filter(line => line.id != id),
    answers: @answers,
    subjects: @subjects,
  }

  claim @subjects == Subjects { ..old @subjects, tags: @subjects.tags }
  claim every other: Int {
    @subjects.tags.get(other) == if other == id { none } else { (old @subjects).tags.get(other) }
  }

  claim @answers.remembers(old @answers, [id]) and @answers.adds_nothing(old @answers)

  // No other course is touched, and nor is the rest of its own, unless it's a grade among parts
  // that came to more than one credit.
  spec own = (old @answers).course_of(id)
  claim @answers.says_nothing_of(id) and @answers.keeps_places(old @answers, own)
  claim is_crowded_grade(old self, id) or @answers.keeps_places(old @answers, [id])

  @reopen_without([id])
  @drop_line(id)
}

// allow(slow-guard): A record has only a few dozen lines to check.
fn Record.drop_line(edit self, id: Int) {
  @answers.forget(id)
  @subjects.tag([id], none)
  @lines.retain(line => line.id != id)
}

// Reopens what's called for as these lines leave their courses.
fn Record.reopen_without(edit self, ids: [Int]) {
  claim identical(self, Record { ..old self, answers: @answers })
  claim @answers.remembers(old @answers, []) and @answers.adds_nothing(old @answers)
  claim if ids is [id] { is_crowded_grade(old self, id) or @answers == old @answers }
  claim if ids is [id] {
    @answers.keeps_answers(old @answers, (old @answers).course_of(id))
  }

  reopened = reopening.when_lines_leave(self, ids)
  @answers.take_all_apart(reopened)
  proof if ids is [id] {
    own = (old @answers).course_of(id)
    both_keep_answers(old @answers, @answers, @answers, lines_in(reopened), [], own)
  }
}

// These lines stay on the record, but what was said about them no longer fits.
fn Record.take_out(edit self, ids: [Int]) {
  claim identical(self, Record { ..old self, answers: @answers })
  claim @answers.remembers(old @answers, []) and @answers.adds_nothing(old @answers)
  claim every id in ids { @answers.says_nothing_of(id) }
  claim if ids is [id] {
    is_crowded_grade(old self, id) or @answers.keeps_places(old @answers, ids)
  }

  claim if ids is [id] {
    @answers.keeps_answers(old @answers, (old @answers).course_of(id))
  }

  @reopen_without(ids)
  spec between = @answers
  @answers.reconsider(ids)
  proof if ids is [id] {
    own = (old @answers).course_of(id)
    both_keep_answers(old @answers, between, @answers, own, ids, own)
  }
}

// Reopens what's called for, now that a line of this course has another priority than it `was`.
fn Record.follow_priority(edit self, course: [Int], was: Priority) {
  claim identical(self, Record { ..old self, answers: @answers })
  claim @answers.remembers(old @answers, []) and @answers.adds_nothing(old @answers)
  claim @answers.keeps_answers(old @answers, course)
  claim @answers == old @answers
    or was == :graded
    or any id in course { (old @answers).crowded.has(id) }

  reopened = reopening.when_priority_changes(self, course, was)
  @answers.take_all_apart(reopened)
  proof both_keep_answers(old @answers, @answers, @answers, lines_in(reopened), [], course)
}

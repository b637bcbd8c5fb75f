// All that the counselor has entered about one student. This is what's saved.
import json { Json }
import time
import ./answers { Answers, Merge, keeps_to }
import ./credit { one_credit }
import ./grade { Priority }
import ./policy { Policy }
import ./ruler { Laid, at_least, edges, has_overlap, is_covered }
import ./subjects { Subjects }
import ./title { without_code }
import ./transcript { Converted, Line, School }

pub data Record {
  student: Text = "",
  student_number: Text = "",
  counselor: Text = "",
  contact: Text = "",
  statement: Text = "",
  schools: List<School> = [],
  // The school that sends the report.
  home_id: Int? = none,
  lines: List<Line> = [],
  answers: Answers = Answers {},
  policy: Policy = Policy {},
  subjects: Subjects = Subjects {},
  has_shorter_table: Bool = false,
  finished_on: time.Date? = none,
  last_id: u32 = 0,
}
  where every school in schools { 0 < school.id <= last_id }
    and every line in lines { 0 < line.id <= last_id }
    and every line in lines {
      any school in schools { school.id == line.school_id }
    }
    and every b in 0..schools.size {
      every a in 0..b { schools[a].id != schools[b].id }
    }
    and every b in 0..lines.size {
      every a in 0..b { lines[a].id != lines[b].id }
    }

pub Record is Json

// The id of a school or a line that hasn't been added yet.
pub const unsaved = 0

pub fn Record.school(self, id: Int) -> read School {
  claim result.id == id and @schools.has(result)

  @schools.first_where(school => school.id == id) else panic("every line has its school")
}

pub fn Record.home(self) -> read School? { @schools.first_where(school => @home_id == school.id) }

// Until this is true, the report says nothing about subjects, and can be finished without them.
pub fn Record.uses_subjects(self) -> Bool {
  @lines.any(line => @subjects.tags.has(line.id)) or not @subjects.required.is_empty()
}

// A line is in progress only in the latest school year. One that's being corrected isn't compared
// with what it was.
pub fn Record.is_incomplete(self, entry: Converted) -> Bool {
  entry.grade == :in_progress
    and @lines.any(other => other.id != entry.line.id and other.year > entry.line.year)
}

// What a line's converted grade is called, wherever it's shown.
pub fn Record.grade_text(self, entry: Converted) -> Text {
  if @is_incomplete(entry) { "Incomplete" } else { entry.grade.label }
}

// A finished report that's changed is a draft again.
pub fn Record.revise(edit self, change: fn(edit Record)) {
  claim self == old self or @finished_on is none

  before = copy self
  change(edit self)
  if self != before { @finished_on = none }
}

fn Record.new_id(edit self) -> Int {
  @last_id += 1
  @last_id
}

// Adds a school or replaces it, and returns its id.
// allow(slow-guard): A record has only a few dozen lines to check.
pub fn Record.put_school(edit self, school: School) -> ignorable Int {
  claim @lines == old @lines and @subjects == old @subjects
  claim @answers.remembers(old @answers, []) and @answers.adds_nothing(old @answers)

  // No answer outlasts a change to what its line is worth.
  claim every was in old @schools {
    every line in @lines {
      if was.id == school.id
          and line.school_id == school.id
          and not is_worth_the_same(line, was, school) {
        @answers.says_nothing_of(line.id)
      }
    }
  }

  at = @schools.find_where(other => other.id == school.id) else {
    id = @new_id()
    @schools.push(School { ..school, id })
    return id
  }

  // New units change the length of every course here, and a new calendar can turn 0.33 into a
  // third. What was said about such a course no longer fits.
  before = @schools[at]
  changed = @lines
    .filter(
      line => line.school_id == school.id
        and (before.full_year != school.full_year
          or before.amount_of(line) != school.amount_of(line))
    )
    .map(line => line.id)
  @answers.take_all_apart(@left_overlapping(changed))
  for id in changed { @answers.reconsider(id) }

  @schools[at] = school
  for line in @lines.filter(one => one.school_id == school.id) {
    if before.priority_of(line) != school.priority_of(line) {
      @answers.take_all_apart(
        @displaced_among(@answers.course_of(line.id), before.priority_of(line))
      )
    }
  }

  school.id
}

spec fn is_worth_the_same(line: Line, was: School, now: School) -> Bool {
  was.full_year == now.full_year and was.amount_of(line) == now.amount_of(line)
}

pub fn Record.remove_school(edit self, school_id: Int) {
  claim @home_id == if old @home_id == school_id { none } else { old @home_id }
  claim @answers.remembers(old @answers, (old self).line_ids_at(school_id))
  claim @answers.adds_nothing(old @answers)

  ids = @line_ids_at(school_id)
  @answers.take_all_apart(@left_overlapping(ids))
  for id in ids {
    invariant @answers.remembers(old @answers, ids) and @answers.adds_nothing(old @answers)

    @drop_line(id)
  }

  @schools.retain(school => school.id != school_id)
  if @home_id == school_id { @home_id = none }
}

pub fn Record.line_ids_at(self, school_id: Int) -> List<Int> {
  @lines.filter(line => line.school_id == school_id).map(line => line.id)
}

// Adds a line or replaces it. Answers outlast a corrected grade or catalog code, but no change to
// what was taken. A mark that gets another priority can reopen its course.
// allow(slow-guard): A record has only a few dozen lines to check.
pub fn Record.put_line(edit self, line: Line) {
  claim @answers.remembers(old @answers, []) and @answers.adds_nothing(old @answers)
  spec own = (old @answers).course_of(line.id)
  spec is_crowded = any id in own { (old @answers).crowded.has(id) }
  spec may_displace = any was in old @lines {
    (before, now) = ((old self).priority_of(was), (old self).priority_of(line))
    was.id == line.id and before != now and (before == :graded or is_crowded)
  }

  spec may_unsettle = (old self).is_crowded_grade(line.id)
    and any was in old @lines { was.id == line.id and not is_same_taking(was, line) }

  claim may_displace or may_unsettle or @answers.keeps_places(old @answers, [line.id])

  // Even a new Pass leaves the answers about every other course alone.
  claim @answers.keeps_places(old @answers, own) and @answers.keeps_the_rest(old @answers, own)
  claim every other in old @lines { other.id == line.id or @lines.has(other) }
  claim every was in old @lines {
    if was.id == line.id {
      @lines.has(line)
        and if is_same_taking(was, line) {
          may_displace or @answers == old @answers
        } else {
          @answers.says_nothing_of(line.id)
        }
    }
  }

  // Only a new title clears a tag, and only this line's.
  spec is_retitled = any was in old @lines {
    was.id == line.id and without_code(was.title) != without_code(line.title)
  }

  claim every id: Int {
    @subjects.tags.get(id)
      == if id == line.id and is_retitled { none } else { (old @subjects).tags.get(id) }
  }

  at = @lines.find_where(other => other.id == line.id) else {
    id = @new_id()
    return @lines.push(Line { ..line, id })
  }

  (priority, new_priority) = (@priority_of(@lines[at]), @priority_of(line))
  course = @answers.course_of(line.id)
  is_renamed = without_code(@lines[at].title) != without_code(line.title)
  corrected = Line { ..@lines[at], title: line.title, mark: line.mark, level: line.level }
  if is_renamed or corrected != line {
    @reopen_without(line.id)
    spec reopened = @answers
    @answers.reconsider(line.id)
    proof keeps_to(old @answers, reopened, @answers, course, [line.id], course)
  }

  if is_renamed { @subjects.tag([line.id], none) }
  @lines[at] = line
  spec between = @answers
  if priority != new_priority {
    displaced = @displaced_among(course, priority)
    prove may_displace or displaced.is_empty()
    @answers.take_all_apart(displaced)
    proof keeps_to(
      old @answers,
      between,
      @answers,
      course,
      displaced.flat_map(merge => merge.line_ids()),
      course,
    )
  }
}

fn Record.priority_of(self, line: Line) -> Priority { @school(line.school_id).priority_of(line) }

// The answers about a line's course that may only lie as they do because of the priority that it
// `was`, and so are asked about again when that changes.
fn Record.displaced_among(self, course: [Int], was: Priority) -> List<Merge> {
  claim every id in result.flat_map(merge => merge.line_ids()) { course.has(id) }
  claim result.is_empty() or was == :graded or any id in course { @answers.crowded.has(id) }

  @answers.merges.filter(merge => {
    spans = @spans_in(merge)
    merge.line_ids().all(id => course.has(id))
      and ((was == :graded and has_displaced_grades(spans))
        or (@answers.is_crowded(merge) and has_wasted_room(spans)))
  })
}

// The answers that are asked about again when these lines leave their courses. A grade among parts
// that came to more than one credit may be all that made the others overlap.
fn Record.left_overlapping(self, leaving: [Int]) -> List<Merge> {
  claim every merge in result {
    @answers.merges.has(merge) and @answers.is_crowded(merge) and any line in @lines {
      leaving.has(line.id) and merge.line_ids().has(line.id) and @priority_of(line) == :graded
    }
  }

  grades = @lines.filter(line => leaving.has(line.id) and @priority_of(line) == :graded)
  @answers.merges.filter(
    merge => @answers.is_crowded(merge)
      and grades.any(line => merge.line_ids().has(line.id))
      and has_overlap(@spans_in(merge).filter(one => not leaving.has(one.id)))
  )
}

// Reopens a line's course, if that's called for when it leaves.
fn Record.reopen_without(edit self, id: Int) {
  claim identical(self, Record { ..old self, answers: @answers })
  claim @answers.remembers(old @answers, []) and @answers.adds_nothing(old @answers)
  spec own = (old @answers).course_of(id)
  claim @answers.keeps_places(old @answers, own) and @answers.keeps_the_rest(old @answers, own)
  claim (old self).is_crowded_grade(id) or @answers == old @answers

  left = @left_overlapping([id])
  spec ids = left.flat_map(merge => merge.line_ids())
  @answers.take_all_apart(left)
  proof keeps_to(old @answers, @answers, @answers, ids, [], own)
}

spec fn Record.is_crowded_grade(self, id: Int) -> Bool {
  (any merge in @answers.merges { merge.line_ids().has(id) and @answers.is_crowded(merge) })
    and any line in @lines { line.id == id and @priority_of(line) == :graded }
}

// Where a line lies in its course. Unlike a Part, it needn't convert for now.
data Span { id: Int, time: Int, priority: Priority, from: Int, to: Int }

Span is Laid {
  fn id(self) -> Int { @id }
  fn from(self) -> Int { @from }
  fn to(self) -> Int { @to }
  fn priority(self) -> Priority { @priority }
}

fn Record.spans_in(self, merge: Merge) -> List<Span> {
  merge.placements.filter_map(placed => {
    line = try @lines.first_where(one => one.id == placed.line_id)
    school = @school(line.school_id)
    length = try credit.convert(try school.amount_of(line), school.full_year)
    Span {
      id: line.id,
      time: line.time_rank(),
      priority: school.priority_of(line),
      from: placed.from,
      to: placed.from + length,
    }
  })
}

// Says whether graded parts overlap or lie out of order. A line of a whole credit is no part.
fn has_displaced_grades(spans: [Span]) -> Bool {
  parts = at_least(spans, :graded).filter(one => one.to - one.from < one_credit)
  parts.any(a => parts.any(b => (a.time, a.id) < (b.time, b.id) and b.from < a.to))
}

// Says whether a withdrawal or a No pass has a stretch to itself, while other lines overlap.
fn has_wasted_room(spans: [Span]) -> Bool {
  others = at_least(spans, :pass)
  has_overlap(others)
    and edges(spans).any(at => is_covered(spans, at) and not is_covered(others, at))
}

spec fn is_same_taking(a: Line, b: Line) -> Bool {
  (a.school_id, a.year, a.term) == (b.school_id, b.year, b.term)
    and a.printed_credit == b.printed_credit
    and without_code(a.title) == without_code(b.title)
}

pub fn Record.remove_line(edit self, id: Int) {
  claim self == Record {
    ..old self,
    lines: (old @lines).filter(line => line.id != id),
    answers: @answers,
    subjects: @subjects,
  }

  claim @subjects == Subjects { ..old @subjects, tags: @subjects.tags }
  claim every other: Int {
    @subjects.tags.get(other) == if other == id { none } else { (old @subjects).tags.get(other) }
  }

  claim @answers.remembers(old @answers, [id]) and @answers.adds_nothing(old @answers)

  // No other course is touched, and nor is the rest of its own, unless it's a grade among parts
  // that came to more than one credit.
  spec own = (old @answers).course_of(id)
  claim @answers.says_nothing_of(id) and @answers.keeps_places(old @answers, own)
  claim (old self).is_crowded_grade(id) or @answers.keeps_places(old @answers, [id])

  @reopen_without(id)
  @drop_line(id)
}

// allow(slow-guard): A record has only a few dozen lines to check.
fn Record.drop_line(edit self, id: Int) {
  @answers.forget(id)
  @subjects.tag([id], none)
  @lines.retain(line => line.id != id)
}

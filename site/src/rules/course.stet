// Gathers transcripts' lines into courses, and joins halves across a move.
import ./answers { Answers }
import ./calendar { Term }
import ./credit { one_credit }
import ./grade { Priority }
import ./ruler { Laid }
import ./title { Title }
import ./transcript { Converted, Line }

// One line of a course, and where it begins on the course's ruler.
pub data Part { entry: Converted, title: Title, from: Size }

pub Part is Laid {
  fn id(self) -> Int { @entry.line.id }
  fn from(self) -> Int { @from }
  fn to(self) -> Int { @from + @entry.credit }
  fn priority(self) -> Priority { @entry.grade.priority() }
}

pub fn Part.overlaps(self, other: Part) -> Bool { ruler.overlap(self, other) }

// A line that calls itself a repeat is explained by one that it overlaps. But a later one that says
// so too can't tell what the first repeated.
pub fn Part.is_explained_by(self, other: Part) -> Bool {
  is_later = (other.entry.line.time_rank(), other.id()) > (@entry.line.time_rank(), @id())
  @overlaps(other) and not (other.title.says_repeat and is_later)
}

// The parts are in the order they were taken. `merge` is none unless an answer put them together.
pub data Course { parts: List<Part>, merge: Size? } where parts.size > 0

pub fn Course.id(self) -> Int { @parts[0].id() }
pub fn Course.line_ids(self) -> List<Int> { @parts.map(part => part.id()) }
pub fn Course.name(self) -> Text { @parts[0].entry.line.title }

pub fn Course.start(self) -> Int {
  claim every part in @parts { result <= part.from }
  claim any part in @parts { result == part.from }

  @parts.map(part => part.from).min() else panic("it has a part")
}

pub fn Course.end(self) -> Int {
  claim every part in @parts { part.to() <= result }
  claim any part in @parts { result == part.to() }

  @parts.map(part => part.to()).max() else panic("it has a part")
}

pub fn Course.length(self) -> Int { @end() - @start() }

pub fn Course.is_repeated(self) -> Bool { ruler.has_overlap(@parts) }

// The parts that call themselves repeats, and that no answer has explained.
pub fn Course.unexplained(self, answers: Answers) -> List<Part> {
  @parts.filter(
    part => part.title.says_repeat
      and not @parts.any(other => part.is_explained_by(other))
      and not answers.repeat_nothing.has(part.id())
  )
}

pub fn Course.spans_schools(self) -> Bool {
  @parts.any(part => part.entry.line.school_id != @parts[0].entry.line.school_id)
}

// A line is joined without asking only if nothing suggests a repeat. So it has to come later in the
// same school year, not in summer school, after no failure, and make at most one whole course.
fn Course.is_continued_by(self, next: Part, answers: Answers) -> Bool {
  last = @parts[@parts.size - 1]
  (before, after) = (last.entry.line, next.entry.line)
  follows =
    before.year == after.year and before.term.to <= after.term.from and after.term != :summer
  went_well = last.entry.grade.is_passing or last.entry.grade == :in_progress
  fits = last.to() + next.entry.credit <= one_credit
  is_allowed = @merge is none and @parts.all(part => answers.allow_joining(part.id(), after.id))
  carries_on = @parts.all(part => next.title.carries_on(part.title))
  follows and went_well and fits and is_allowed and carries_on
}

// Says whether something is missing before the next line, by its term or by its title. Any gap
// between two terms that's as long as a quarter holds a whole term of one of their schools.
fn skips_to(next: Part, before: [Part]) -> Bool {
  gap = next.entry.line.term.from - before[before.size - 1].entry.line.term.to
  if gap >= Term.quarter_1.to - Term.quarter_1.from { return true }

  named = next.title.part else return false
  any at in 0..before.size {
    before[at].title.part is some(first) and named - first > before.size - at
  }
}

fn Course.has_a_hole(self) -> Bool {
  claim result == not @misses_nothing()

  @merge is none
    and @parts[@parts.size - 1].to() != one_credit
    and any at in 1..@parts.size { skips_to(@parts[at], @parts[..at]) }
}

// Says whether a line is in one of the courses.
pub spec fn is_among(entry: Converted, courses: [Course]) -> Bool {
  any course in courses {
    any part in course.parts { part.entry == entry }
  }
}

// When two lines may be joined without asking, as README.md gives it.
pub spec fn are_plain_halves(first: Part, second: Part, answers: Answers) -> Bool {
  (a, b) = (first.entry.line, second.entry.line)
  a.year == b.year
    and a.term.to <= b.term.from
    and a.term != :summer
    and b.term != :summer
    and first.entry.grade is not :f | :no_pass | :withdrawn
    and first.entry.credit + second.entry.credit <= one_credit
    and title.are_plain_halves(first.title, second.title)
    and not answers.are_different(a.id, b.id)
    and not answers.has_reopened(a.id)
    and not answers.has_reopened(b.id)
}

// Every two parts are plain halves, and they lie end to end within one credit.
pub spec fn Course.is_plainly_joined(self, answers: Answers) -> Bool {
  @parts[0].from == 0
    and (every at in 1..@parts.size { @parts[at].from == @parts[at - 1].to() <= one_credit })
    and every later in 0..@parts.size {
      every earlier in 0..later {
        @parts[earlier].to() <= @parts[later].from
          and are_plain_halves(@parts[earlier], @parts[later], answers)
      }
    }
}

// Lines that are joined unasked lie end to end, so a missing one would put the rest in the wrong
// place. Unless they make a whole credit, no trimester or quarter lies empty between them, and
// their titles skip no part.
pub spec fn Course.misses_nothing(self) -> Bool {
  @merge is not none or @parts.last()?.to() == one_credit or every later in 1..@parts.size {
    (a, b) = (@parts[later - 1].entry.line.term, @parts[later].entry.line.term)
    (every term in short_terms { term.from < a.to or b.from < term.to })
      and every earlier in 0..later {
        if @parts[earlier].title.part is some(first) and @parts[later].title.part is some(second) {
          second - first <= later - earlier
        }
      }
  }
}

const short_terms = [
  Term.trimester_1,
  :trimester_2,
  :trimester_3,
  :quarter_1,
  :quarter_2,
  :quarter_3,
  :quarter_4,
]

pub spec fn Course.has_own_titles(self) -> Bool {
  every part in @parts { part.title == Title(part.entry.line.title) }
}

// A course is just as an answer laid it out, or else it's plainly joined from lines that have none.
pub spec fn Course.follows(self, answers: Answers) -> Bool {
  (@merge is not none or @is_plainly_joined(answers)) and every part in @parts {
    match answers.place_of(part.id()) {
      some((merge, from)) => @merge == merge and part.from == from
      none => @merge is none
    }
  }
}

// A line that calls itself a repeat is one course with another only by the counselor's answer.
pub spec fn Course.has_no_unasked_repeat(self, answers: Answers) -> Bool {
  every part in @parts {
    if Title(part.entry.line.title).says_repeat {
      every other in @parts {
        other.id() == part.id() or answers.are_merged(part.id(), other.id())
      }
    }
  }
}

pub fn gather(entries: [Converted], answers: Answers) -> List<Course> {
  claim every entry in entries { is_among(entry, result) }
  claim every course in result {
    every part in course.parts { entries.has(part.entry) }
  }

  claim every course in result { course.follows(answers) and course.has_own_titles() }
  claim every course in result { course.has_no_unasked_repeat(answers) }
  claim every course in result { course.misses_nothing() }

  in_order = entries.sorted_by(one => (one.line.time_rank(), one.line.id))
  var courses = List<Course>()
  add_lines(edit courses, in_order, answers, may_skip: true)

  // Only now is it known which lines make a whole credit. Any others that skip are joined afresh.
  courses.retain(course => not course.has_a_hole())
  add_lines(edit courses, in_order, answers, may_skip: false)
  courses.sorted_by(course => (course.parts[0].entry.line.time_rank(), course.id()))
}

// Adds those of the lines that are in none of the courses yet.
fn add_lines(
  edit courses: List<Course>,
  entries: [Converted],
  answers: Answers,
  may_skip: Bool = false,
) {
  proved require every course in courses { course.follows(answers) and course.has_own_titles() }
  proved require may_skip or every course in courses { course.misses_nothing() }
  claim every course in courses { course.follows(answers) and course.has_own_titles() }
  claim may_skip or every course in courses { course.misses_nothing() }
  claim every entry: Converted {
    is_among(entry, courses) == (entries.has(entry) or is_among(entry, old courses))
  }

  for entry in entries {
    if courses.any(course => course.parts.any(part => part.entry == entry)) { continue }
    add_part(
      edit courses,
      Part { entry, title: Title(entry.line.title), from: 0 },
      answers,
      may_skip,
    )
  }
}

fn add_part(edit courses: List<Course>, part: Part, answers: Answers, may_skip: Bool) {
  proved require part.title == Title(part.entry.line.title) and part.from == 0
  proved require every course in courses { course.follows(answers) and course.has_own_titles() }
  proved require may_skip or every course in courses { course.misses_nothing() }
  claim every course in courses { course.follows(answers) and course.has_own_titles() }
  claim every entry: Converted {
    is_among(entry, courses) == (entry == part.entry or is_among(entry, old courses))
  }

  claim may_skip or every course in courses { course.misses_nothing() }

  if answers.place_of(part.id()) is some((merge, from)) {
    match courses.find_where(course => course.merge == merge) {
      some(at) => courses[at].parts.push(Part { ..part, from })
      none => courses.push(Course { parts: [Part { ..part, from }], merge })
    }
  } else if courses.find_last_where(
    course => course.is_continued_by(part, answers)
      and (may_skip or not skips_to(part, course.parts))
  ) is some(at) {
    from = courses[at].end()
    proof may_join(courses[at], part, answers)
    courses[at].parts.push(Part { ..part, from })
  } else {
    courses.push(Course { parts: [part], merge: none })
  }
}

// Some of the tests for joining look only at a course's last part. This shows that that's enough.
proof fn may_join(course: Course, next: Part, answers: Answers) {
  require course.follows(answers) and course.is_continued_by(next, answers)

  spec last = course.parts[course.parts.size - 1]
  claim course.end() == last.to()
  claim every part in course.parts {
    part.to() <= last.to() and are_plain_halves(part, next, answers)
  }
}

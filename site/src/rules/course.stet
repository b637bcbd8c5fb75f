// Gathers transcripts' lines into courses, and joins halves across a move.
import ./answers { Answers }
import ./credit { one_credit }
import ./title { Title }
import ./transcript { Converted, Line }

// One line of a course, and where it begins on the course's ruler.
pub data Part { entry: Converted, title: Title, from: Int }

pub fn Part.id(self) -> Int { @entry.line.id }
pub fn Part.to(self) -> Int { @from + @entry.credit }

pub fn Part.overlaps(self, other: Part) -> Bool {
  @id() != other.id() and @from < other.to() and other.from < @to()
}

// The parts are in the order they were taken. `merge` is none unless an answer put them together.
pub data Course { parts: List<Part>, merge: Size? } where parts.size > 0

pub fn Course.id(self) -> Int { @parts[0].id() }
pub fn Course.line_ids(self) -> List<Int> { @parts.map(part => part.id()) }
pub fn Course.name(self) -> Text { @parts[0].entry.line.title }

pub fn Course.start(self) -> Int {
  @parts.map(part => part.from).min() else panic("it has a part")
}

pub fn Course.end(self) -> Int {
  @parts.map(part => part.to()).max() else panic("it has a part")
}

pub fn Course.length(self) -> Int { @end() - @start() }

pub fn Course.is_repeated(self) -> Bool { @parts.any(a => @parts.any(b => a.overlaps(b))) }

pub fn Course.spans_schools(self) -> Bool {
  @parts.any(part => part.entry.line.school_id != @parts[0].entry.line.school_id)
}

// A line is joined without asking only if nothing suggests a repeat. So it has to come later in the
// same school year, not in summer school, after no failure, and make at most one whole course.
fn Course.is_continued_by(self, next: Part, answers: Answers) -> Bool {
  last = @parts[@parts.size - 1]
  (before, after) = (last.entry.line, next.entry.line)
  follows =
    before.year == after.year and before.term.to <= after.term.from and after.term != :summer
  went_well = last.entry.grade.is_passing or last.entry.grade == :in_progress
  fits = last.to() + next.entry.credit <= one_credit
  is_allowed = @merge is none and @parts.all(part => answers.allow_joining(part.id(), after.id))
  follows and went_well and fits and is_allowed and next.title.carries_on(last.title)
}

// Says whether a line is in one of the courses, under its own title.
pub spec fn is_among(line: Line, courses: [Course]) -> Bool {
  has_part(courses, line.id, Title(line.title))
}

spec fn has_part(courses: [Course], id: Int, title: Title) -> Bool {
  any course in courses {
    any part in course.parts { part.id() == id and part.title == title }
  }
}

// A line that calls itself a repeat is one course with another only by the counselor's answer.
pub spec fn Course.has_no_unasked_repeat(self, answers: Answers) -> Bool {
  every part in @parts {
    if Title(part.entry.line.title).says_repeat {
      every other in @parts {
        other.id() == part.id() or answers.are_merged(part.id(), other.id())
      }
    }
  }
}

// Each part has its own line's title, and is in the merge that the answers put it in, if any.
spec fn Course.is_sound(self, answers: Answers) -> Bool {
  every part in @parts {
    part.title == Title(part.entry.line.title)
      and answers.place_of(part.id()).map(place => place.0) == @merge
      and (@merge is not none or @parts.size == 1 or not part.title.says_repeat)
  }
}

pub fn gather(entries: [Converted], answers: Answers) -> List<Course> {
  claim every entry in entries { is_among(entry.line, result) }
  claim every course in result { course.has_no_unasked_repeat(answers) }

  in_order = entries.sorted_by(one => (one.line.end_time(), one.line.id))
  var courses = List<Course>()
  for at, entry in in_order {
    invariant every done in in_order[..at] { is_among(done.line, courses) }

    add_part(edit courses, Part { entry, title: Title(entry.line.title), from: 0 }, answers)
  }

  courses
}

fn add_part(edit courses: List<Course>, part: Part, answers: Answers) {
  proved require part.title == Title(part.entry.line.title)
  proved require every course in courses { course.is_sound(answers) }
  claim every course in courses { course.is_sound(answers) }
  claim has_part(courses, part.id(), part.title)
  claim every id: Int {
    every title: Title {
      if has_part(old courses, id, title) { has_part(courses, id, title) }
    }
  }

  if answers.place_of(part.id()) is some((merge, from)) {
    match courses.find_where(course => course.merge == merge) {
      some(at) => courses[at].parts.push(Part { ..part, from })
      none => courses.push(Course { parts: [Part { ..part, from }], merge })
    }
  } else if courses.find_last_where(course => course.is_continued_by(part, answers)) is some(at) {
    from = courses[at].end()
    courses[at].parts.push(Part { ..part, from })
  } else {
    courses.push(Course { parts: [part], merge: none })
  }
}

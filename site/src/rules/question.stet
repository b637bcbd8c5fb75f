// Finds the courses that might be repeats, and the answers that can be given about them.
import ./answers { Answers, Placement }
import ./course { Course, Part }
import ./credit { one_credit }
import ./grade { Priority }
import ./joining

pub data Question { earlier: Course, later: Course }

// Two lines are in doubt if they may be one course, and nobody has said that they're different.
pub fn are_in_doubt(a: Part, b: Part, answers: Answers) -> Bool {
  may_be_one = a.title.looks_like(b.title) or answers.were_one_course(a.id(), b.id())
  may_be_one and not answers.are_different(a.id(), b.id())
}

pub spec fn has_no_doubts(courses: [Course], answers: Answers) -> Bool {
  every later in 0..courses.size {
    every earlier in 0..later {
      every a in courses[earlier].parts {
        every b in courses[later].parts { not are_in_doubt(a, b, answers) }
      }
    }
  }
}

pub fn open_questions(courses: [Course], answers: Answers) -> List<Question> {
  claim result.is_empty() == has_no_doubts(courses, answers)

  var questions = List<Question>()
  for at, later in courses {
    for earlier in courses[..at] {
      if earlier.parts.any(a => later.parts.any(b => are_in_doubt(a, b, answers))) {
        questions.push(Question { earlier, later })
      }
    }
  }

  questions
}

// One way for the two to be the same course. The later begins `shift` grains after the earlier.
pub data Fit { label: Text, shift: Int, is_join: Bool = false }

// Where the earlier and the later begin, on the ruler that they'll share.
pub fn Fit.starts(self) -> (Int, Int) { (max(0, -@shift), max(0, @shift)) }

// How long the course is that the two make.
pub spec fn Question.length_with(self, fit: Fit) -> Int {
  max(@earlier.length(), fit.shift + @later.length()) - min(0, fit.shift)
}

// If one is shorter, it matters which part of the other it lies over, so each is offered.
pub fn Question.repeat_fits(self) -> List<Fit> {
  claim not result.is_empty()

  // The shorter lies wholly over the longer.
  claim every fit in result {
    not fit.is_join and @length_with(fit) == max(@earlier.length(), @later.length())
  }

  (first, second) = (@earlier.length(), @later.length())
  if first == second { return [Fit { label: "It's a repeat", shift: 0 }] }
  if first > second { return fits_within(@earlier, second) }
  fits_within(@later, first).map(fit => Fit { ..fit, shift: -fit.shift })
}

fn fits_within(longer: Course, length: Int) -> List<Fit> {
  starts_within(longer, length)
    .map(shift => Fit { label: "Repeat of {name_within(longer, shift, length)}", shift })
}

// Parts lie in the order that they were joined. If that isn't the order that they were taken in, or
// that their titles name, "the last third" would suggest the wrong one, so the lines themselves are
// named. Their names are enough only if each fills just this stretch, and no line elsewhere has one
// of them.
fn name_within(longer: Course, start: Int, length: Int) -> Text {
  stretch = stretch_name(longer.length(), start, length)
  from = longer.start() + start
  under = longer.parts.filter(part => part.from < from + length and from < part.to())
  starts = longer.parts.map(part => part.from)
  is_in_order = starts == starts.sorted() and lie_as_titled(longer.parts)
  if is_in_order or under.is_empty() { return stretch }

  names = under.map(line_name)
  named = longer.parts.filter(part => names.has(line_name(part)))
  is_exact = named.all(part => part.from == from and part.entry.credit == length)
  if is_exact { names.join(" and ") } else { "{stretch}, over {names.join(" and ")}" }
}

fn lie_as_titled(parts: [Part]) -> Bool {
  parts.all(
    a => parts.all(
      b => b.from <= a.from
        or a.title.part == b.title.part
        or number_of(a, parts) < number_of(b, parts)
    )
  )
}

// A line whose title names no part is taken for the one where it lies.
fn number_of(part: Part, parts: [Part]) -> Int {
  part.title.part else Set.of(parts.map(one => one.from).filter(from => from <= part.from)).size
}

fn line_name(part: Part) -> Text { "{part.entry.line.title} ({part.entry.line.when()})" }

// Returns 2, 3 or 4 if `length` is a half, a third or a quarter of the whole.
fn even_pieces(whole: Int, length: Int) -> Int? {
  if whole % length == 0 and whole / length <= 4 { whole / length } else { none }
}

fn starts_within(longer: Course, length: Int) -> List<Int> {
  require 0 < length <= longer.length()
  claim not result.is_empty()
  claim every start in result { 0 <= start and start + length <= longer.length() }

  last = longer.length() - length
  var starts = longer.parts.map(part => part.from - longer.start()) + [last]
  for piece in 0..(even_pieces(longer.length(), length) else 0) { starts.push(piece * length) }
  starts.retain(start => start <= last)
  starts.sort()
  starts.dedup()
  starts
}

fn stretch_name(whole: Int, start: Int, length: Int) -> Text {
  if even_pieces(whole, length) is some(pieces) and start % length == 0 {
    ordinal = ["first", "second", "third", "fourth"][start / length]
    piece = ["half", "third", "quarter"][pieces - 2]
    return if ordinal == piece { "the last third" } else { "the {ordinal} {piece}" }
  }

  if start == 0 { return "the beginning" }
  if start + length == whole { "the end" } else { "the part after {credit.credit_phrase(start)}" }
}

// Two part-courses can be one course. If they add up to more than a whole, they must have
// overlapped.
pub fn Question.joining_fit(self) -> Fit? {
  spec longer = max(@earlier.length(), @later.length())
  claim (longer >= one_credit or result is not none) and (longer <= one_credit or result is none)
  claim if result is some(fit) {
    fit.is_join and @length_with(fit) == min(@earlier.length() + @later.length(), one_credit)
  }

  if not joining.can_join(@earlier, @later) { return none }
  (first, second) = (@earlier.length(), @later.length())
  shift = if joining.lies_first(@later, @earlier) {
    -min(second, one_credit - first)
  } else {
    min(first, one_credit - second)
  }

  Fit { label: "Two parts of one course", shift, is_join: true }
}

fn Question.is_over_one_credit(self, fit: Fit) -> Bool {
  fit.is_join and @earlier.length() + @later.length() > one_credit
}

// Says whether the two have a Pass, a No pass, a withdrawal or a gap that has to give way.
pub fn Question.has_to_give_way(self, fit: Fit) -> Bool {
  @is_over_one_credit(fit)
    and [@earlier, @later].any(one => joining.length_of(one, :graded) < one.length())
}

// Unless something has to give way, each of the two keeps its shape, and the later begins where the
// fit says.
pub fn Question.placements(self, fit: Fit) -> List<Placement> {
  spec origin = max(0, -fit.shift)
  claim result.size == @earlier.parts.size + @later.parts.size
  claim every at, part in @earlier.parts + @later.parts {
    result[at].line_id == part.id()
      and if @has_to_give_way(fit) {
        result[at].from + part.entry.credit <= one_credit
      } else if at < @earlier.parts.size {
        result[at].from == origin + part.from - @earlier.start()
      } else {
        result[at].from == origin + fit.shift + part.from - @later.start()
      }
  }

  @laid_out(fit).map(part => Placement { line_id: part.id(), from: part.from })
}

fn Question.laid_out(self, fit: Fit) -> List<Part> {
  spec size = @earlier.parts.size

  // However much room the other lines take, no answer changes how the grades within either course
  // lie.
  claim joining.has_same_overlaps(result[..size], @earlier.parts, :graded)
    and joining.has_same_overlaps(result[size..], @later.parts, :graded)

  // And graded parts that fit in one credit don't overlap when they're joined.
  claim if @joining_fit() == fit and @fits_in_a_credit(:graded) {
    joining.are_apart(result[..size], result[size..], :graded)
  }

  // Nor does a withdrawal or a No pass push a Pass under another line, if there's room without it.
  claim if @joining_fit() == fit and @fits_in_a_credit(:pass) {
    joining.are_apart(result[..size], result[size..], :pass)
      and joining.has_same_overlaps(result[..size], @earlier.parts, :pass)
      and joining.has_same_overlaps(result[size..], @later.parts, :pass)
  }

  if not @has_to_give_way(fit) {
    // This saves a long search.
    prove @fits_in_a_credit(:graded) or not @fits_in_a_credit(:pass)
    (first, second) = fit.starts()
    return moved(@earlier, first) + moved(@later, second)
  }

  if joining.lies_first(@later, @earlier) {
    (later, earlier) = joining.squeeze(@later, @earlier)
    earlier + later
  } else {
    (earlier, later) = joining.squeeze(@earlier, @later)
    earlier + later
  }
}

spec fn Question.fits_in_a_credit(self, least: Priority) -> Bool {
  joining.credit_of(@earlier.parts, least) + joining.credit_of(@later.parts, least) <= one_credit
}

fn moved(course: Course, start: Int) -> List<Part> {
  course.parts.map(part => Part { ..part, from: start + part.from - course.start() })
}

// Records that the two are one course. The newer answer wins, so a line that it explains no
// longer repeats nothing.
pub fn Question.say_same(self, fit: Fit, edit answers: Answers) {
  laid = @laid_out(fit)
  answers.repeat_nothing.retain(
    id => not laid.any(a => a.id() == id and laid.any(b => a.is_explained_by(b)))
  )
  if @is_over_one_credit(fit) {
    answers.crowded.extend(laid.map(part => part.id()).filter(id => not answers.crowded.has(id)))
  }

  answers.merge(@placements(fit))
}

// All the courses that have the title of both of these, such as four years of Band. One click calls
// them all different, though the counselor is shown only these two.
pub fn Question.namesakes(self, courses: [Course]) -> List<Course> {
  // So a title that only looks like theirs mustn't be swept in, and nor may one that calls itself a
  // repeat.
  claim every one in result {
    title = one.parts[0].title
    courses.has(one)
      and title.is_same_course(@earlier.parts[0].title)
      and title.is_same_course(@later.parts[0].title)
      and (one == @earlier or one == @later or not title.says_repeat)
  }

  // No other is left out.
  claim every one in courses {
    title = one.parts[0].title
    result.count_of(one) == courses.count_of(one)
      or not title.is_same_course(@earlier.parts[0].title)
      or not title.is_same_course(@later.parts[0].title)
      or (one != @earlier and one != @later and title.says_repeat)
  }

  shared = @earlier.parts[0].title
  if not shared.is_same_course(@later.parts[0].title) { return [] }
  courses.filter(course => {
    title = course.parts[0].title
    is_shown = course == @earlier or course == @later
    shared.is_same_course(title) and (is_shown or not title.says_repeat)
  })
}

// Plays a counselor who does things in any order, and keeps a plain tally beside the record.
import json
import ./answers { Difference }
import ./calendar { Term }
import ./fixtures { line, pair, record_of }
import ./notes { notes_for }
import ./policy { Policy }
import ./question { Question }
import ./record { Record }
import ./report { Report }
import ./scale { Preset }
import ./transcript { Line, School }

type Pick = Int where 0 <= it <= 5

data Drawn { title: Pick, mark: Pick, term: Pick, is_later: Bool }

// Only the third school has a line that's printed as 0.33.
fn Drawn.line(self) -> Line {
  line(
    ["Art", "Art", "Art", "Art (Repeat)", "Drawing", "Studio"][@title],
    ["A", "B", "C", "F", "P", "IP"][@mark],
    ["1", "1/2", "1/2", "0.33", "1/3", "2/3"][@term],
    year: 2023 + Int(@is_later),
    term: [Term.full_year, :fall, :spring, :summer, :trimester_1, :trimesters_2_3][@term],
    at: [1, 1, 2, 3, 3, 3][@term],
  )
}

type Deed =
  | add(Drawn)
  | correct(Pick, Drawn)
  | remove(Pick)
  | say_same(Pick, Pick, Pick)
  | say_different(Pick, Pick)
  | say_repeats_nothing(Pick)
  | reopen(Pick)
  | swap_scale(Pick)
  | swap_calendar

// Where a line was put, in a course that's numbered by the answer that made it, and its length
// then.
data Place { answer: Int, from: Int, credit: Int }

type Session {
  record: Record,
  places: Map<Int, Place> = Map(),
  answer_count: Int = 0,
  // The pairs of lines that he has called one course, and hasn't since called different.
  same: List<(Int, Int)> = [],
}

fn Session.say_same(edit self, asked: Question, choice: Int) {
  var fits = asked.repeat_fits()
  if asked.joining_fit() is some(joining) { fits.push(joining) }
  fit = fits[choice % fits.size]
  asked.say_same(fit, edit @record.answers)

  @answer_count += 1
  for (whole, shift) in [(asked.earlier, 0), (asked.later, fit.shift)] {
    for part in whole.parts {
      from = shift + part.from - whole.start()
      @places[part.id()] = Place { answer: @answer_count, from, credit: part.entry.credit }
    }
  }

  // The sketch doesn't show where a Pass gives way, so joining.tests checks those places.
  if asked.has_to_give_way(fit) {
    for placed in asked.placements(fit) { @places[placed.line_id].from = placed.from }
  }

  ids = asked.earlier.line_ids() + asked.later.line_ids()
  for a in ids { @same.extend(ids.filter(b => a < b).map(b => (a, b))) }
}

fn Session.say_different(edit self, asked: Question) {
  (first, second) = (asked.earlier.line_ids(), asked.later.line_ids())
  @record.answers.tell_apart(Difference { sides: [first, second] })
  @same.retain(((a, b)) => not (first.has(a) and second.has(b) or first.has(b) and second.has(a)))
}

fn Session.do(edit self, deed: Deed) {
  (courses, ids) = (Report(@record).courses, @record.lines.map(one => one.id))
  match deed {
    :add(drawn) => @record.put_line(drawn.line())
    :correct(at, drawn) => @record.put_line(Line { ..drawn.line(), id: ids.get(at) else return })
    :remove(at) => {
      id = ids.get(at) else return
      @record.remove_line(id)
      @same.retain(((a, b)) => a != id and b != id)
    }
    :say_same(a, b, choice) => if courses.size > 1 { @say_same(pair(courses, a, b), choice) }
    :say_different(a, b) => if courses.size > 1 { @say_different(pair(courses, a, b)) }
    :say_repeats_nothing(at) => {
      asked = Report(@record).unexplained()
      if asked.size > 0 {
        @record.answers.say_repeats_nothing(asked[at % asked.size].id())
      }
    }
    :reopen(at) => {
      joined = courses.filter(one => one.parts.size > 1)
      if joined.size > 0 {
        @record.answers.take_apart(joined[at % joined.size].line_ids())
      }
    }
    :swap_scale(at) => {
      school = @record.schools[at % 3]
      preset = if school.scale == Preset.percent.scale() { Preset.plus_minus } else { :percent }
      @record.put_school(School { ..school, scale: preset.scale() })
    }
    :swap_calendar => {
      school = @record.schools[2]
      is_trimesters = school.calendar == :trimesters
      @record.put_school(School {
        ..school,
        calendar: if is_trimesters { :quarters } else { :trimesters },
      })
    }
  }
}

// The length that some stretches cover between them.
fn covered(stretches: [(Int, Int)]) -> Int {
  var length = 0, reached = Int.min_value()
  for (from, to) in stretches.sorted() {
    if to > reached { length += to - max(from, reached) }
    reached = max(reached, to)
  }

  length
}

fn Session.check(self) {
  made = Report(@record)
  for whole in made.courses {
    lines = made.counted_lines.filter(one => whole.line_ids().has(one.id()))
    passed = lines.filter(one => one.entry.grade.is_passing)
    earned = lines.sum(one => one.earned)
    if whole.merge is none {
      expect earned == passed.sum(one => one.entry.credit)
    } else {
      expect lines.all(one => @places[one.id()].answer == @places[whole.id()].answer)
      places = passed.map(one => @places[one.id()])
      expect earned == covered(places.map(place => (place.from, place.from + place.credit)))
    }

    // A line that repeats nothing counts in full, unless a later one says that it's a repeat of it.
    for at, part in whole.parts {
      if not @record.answers.repeat_nothing.has(part.id()) { continue }
      is_taken_again = whole.parts[at + 1..].any(
        later => later.entry.line.title == "Art (Repeat)" and later.overlaps(part)
      )

      counted = passed.first_where(one => one.id() == part.id()) else continue
      expect is_taken_again or counted.earned == counted.entry.credit
    }

    expect lines.all(a => lines.all(b => not @record.answers.are_different(a.id(), b.id())))
  }

  // Two lines that he called one course are never two courses with nothing asked.
  shown = made.counted_lines.map(one => one.id())
  for (a, b) in @same {
    if not (shown.has(a) and shown.has(b)) { continue }
    groups = made.courses.map(whole => whole.line_ids())
      + made.questions.map(asked => asked.earlier.line_ids() + asked.later.line_ids())
    expect groups.any(ids => ids.has(a) and ids.has(b))
  }
}

type Deeds = List<Deed> where it.size <= 10

// It begins with two answers, so that the deeds have something to disturb.
test "whatever is done afterward, credit follows the answers or they're asked again" (
  chosen: Policy,
  lines: [Drawn; 5],
  answers: [(Pick, Pick, Pick); 2],
  deeds: Deeds,
) {
  set_time_limit(120s)
  var session = Session {
    record: Record { ..record_of(lines.map(one => one.line())), policy: chosen },
  }

  for (a, b, choice) in answers { session.do(:say_same(a, b, choice)) }
  for deed in deeds {
    session.do(deed)
    session.check()
  }

  for id in 1..=3 { session.record.put_school(fixtures.school(id)) }
  session.check()
  expect notes_for(Report(session.record)).all(note => not note.line_ids.is_empty())
  expect json.try_decode<Record>(json.encode(session.record)) == session.record
}

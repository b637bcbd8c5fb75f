// Joins parts in any order, beside a record that never had the lines that give way.
import ./answers { Difference, Placement }
import ./course { Course, Part }
import ./credit { one_credit }
import ./fixtures { line, pair, record_of }
import ./ledger { gpa_text }
import ./policy { Policy }
import ./question { Question }
import ./record { Record }
import ./report { CountedLine, Report }
import ./scale { Band, Scale }
import ./transcript { Line, School }

type Pick = Int where 0 <= it <= 5

// No two look alike, and they're taken in this order.
const titles = ["Drawing", "Painting", "Clay", "Prints", "Weaving"]
const credits = ["1/6", "1/4", "1/4", "1/3", "1/2", "2/3"]

fn parts_of(drawn: [(Pick, Pick)], marks: [Str]) -> List<Line> {
  List.filled_by(drawn.size, at => {
    (mark, credit) = drawn[at]
    line(titles[at], marks[mark], credits[credit], year: 2020 + at)
  })
}

fn is_graded(counted: CountedLine) -> Bool { counted.entry.grade.points is not none }

// Returns false if the page doesn't offer that.
fn join(edit given: Record, asked: Question) -> Bool {
  fit = asked.joining_fit() else return false
  asked.say_same(fit, edit given.answers)
  true
}

fn graded_figures(given: Record) -> List<(Int, Int, Int)> {
  Report(given).counted_lines.filter(is_graded).map(one => (one.id(), one.earned, one.weight))
}

test "in any order of joining, the graded parts count as they would without the Passes" (
  chosen: Policy,
  drawn: [(Pick, Pick); 5],
  picks: [(Pick, Pick); 4],
) {
  var whole = Record {
    ..record_of(parts_of(drawn, ["A", "C", "F", "P", "P", "NP"])),
    policy: chosen,
  }

  var graded = copy whole
  for counted in Report(whole).counted_lines {
    if not is_graded(counted) { graded.remove_line(counted.id()) }
  }

  for (a, b) in picks {
    asked = pair(Report(whole).courses, a, b)
    ids = asked.earlier.line_ids() + asked.later.line_ids()
    is_joined = join(edit whole, asked)
    if Report(graded).courses.filter(one => ids.has(one.id())) is [earlier, later] {
      expect join(edit graded, Question { earlier, later }) == is_joined
    } else {
      expect is_joined
    }

    made = Report(whole)
    expect made.average() == Report(graded).average()
    expect graded_figures(whole) == graded_figures(graded)

    lines = made.counted_lines.filter(one => ids.has(one.id()))
    if is_joined and lines.all(one => one.entry.grade.is_passing) {
      expect lines.sum(one => one.earned) == min(lines.sum(one => one.entry.credit), one_credit)
    }
  }
}

fn figures_without(given: Record, mark: Str) -> List<(Int, Int, Int)> {
  lines = Report(given).counted_lines.filter(one => one.entry.line.mark != mark)
  lines.map(one => (one.id(), one.earned, one.weight))
}

test "in any order of joining, every other line counts as it would without the withdrawals" (
  chosen: Policy,
  drawn: [(Pick, Pick); 5],
  picks: [(Pick, Pick); 4],
) {
  mark = each("W", "NP")
  var whole = Record {
    ..record_of(parts_of(drawn, ["A", "F", "P", "P", mark, mark])),
    policy: chosen,
  }

  var others = Record { ..whole, lines: whole.lines.filter(one => one.mark != mark) }
  for (a, b) in picks {
    asked = pair(Report(whole).courses, a, b)
    ids = asked.earlier.line_ids() + asked.later.line_ids()
    is_joined = join(edit whole, asked)
    if Report(others).courses.filter(one => ids.has(one.id())) is [earlier, later] {
      expect join(edit others, Question { earlier, later }) == is_joined
    } else {
      expect is_joined
    }

    expect figures_without(whole, mark) == figures_without(others, mark)
  }
}

// Joins all that the page lets be joined, in the order that's picked.
fn join_all(edit given: Record, picks: [(Pick, Pick)]) {
  for (a, b) in picks { _ = join(edit given, pair(Report(given).courses, a, b)) }
}

// Calls every open question two parts. If the lines that count fit in one credit, each must then
// count in full.
fn expect_full_credit(take given: Record) {
  counts = Report(given).counted_lines.filter(one => one.entry.grade is not :withdrawn | :no_pass)
  if counts.sum(one => one.entry.credit) > one_credit { return }
  while Report(given).questions.first() is some(asked) { expect join(edit given, asked) }
  for counted in Report(given).counted_lines {
    expect counted.earned == if counted.entry.grade.is_passing { counted.entry.credit } else { 0 }
    expect counted.weight
      == if counted.entry.grade.points is none { 0 } else { counted.entry.credit }
  }
}

test "whichever mark is corrected, no withdrawal keeps room that another line lacks" (
  chosen: Policy,
  drawn: [(Pick, Pick); 4],
  picks: [(Pick, Pick); 3],
  corrected: Pick,
  is_by_scale: Bool,
) {
  var lines =
    parts_of(drawn.map(((mark, credit)) => (mark, 2 + credit % 4)), ["A", "C", "P", "P", "W", "NP"])
  (was, now) = each(("B", "W"), ("CR", "W"), ("U", "B"), ("U", "CR"))
  lines[corrected % 4].mark = was
  var given = Record { ..record_of(lines), policy: chosen }
  join_all(edit given, picks)

  if is_by_scale {
    var school = copy given.schools[0]
    grade = school.scale.band_for(now)?.grade else panic("it's on the scale")
    school.scale.bands = [
      Band { grade: :a, marks: "A" },
      Band { grade: :c, marks: "C" },
      Band { grade: :pass, marks: "P" },
      Band { grade: :no_pass, marks: "NP" },
      Band { grade: :withdrawn, marks: "W" },
      Band { grade, marks: was },
    ]
    given.put_school(school)
  } else {
    given.put_line(Line { ..given.lines[corrected % 4], mark: now })
  }

  expect_full_credit(given)
}

fn overlap(a: Part, b: Part) -> Int { max(0, min(a.to(), b.to()) - max(a.from, b.from)) }

test "a Pass that's joined to a course with repeats or gaps moves no average, and no repeat" (
  chosen: Policy,
  drawn: [(Pick, Pick); 4],
  answers: [(Pick, Pick, Pick); 3],
  removed: Pick,
  pass: (Pick, Pick),
) {
  var given = Record {
    ..record_of(parts_of(drawn, ["A", "B", "C", "F", "P", "NP"])),
    policy: chosen,
  }

  for (a, b, choice) in answers {
    asked = pair(Report(given).courses, a, b)
    if choice < 2 or not join(edit given, asked) {
      fits = asked.repeat_fits()
      asked.say_same(fits[choice % fits.size], edit given.answers)
    }
  }

  // A saved report may have a gap and an overlap that a removal would now ask about.
  given.answers.forget(4 + removed)
  given.lines.retain(one => one.id != 4 + removed)
  given.put_line(line("Studio", "P", credits[pass.1], year: 2019 + pass.0))
  before = Report(given)
  expect join(edit given, pair(before.courses, 0, 0))

  after = Report(given)
  expect after.average() == before.average() and before.courses.size == 2
  now = Map.of(after.courses[0].parts, part => (part.id(), part))
  for side in before.courses {
    expect side.parts.all(
      a => side.parts.all(b => overlap(now[a.id()], now[b.id()]) >= overlap(a, b))
    )
  }
}

test "a repeat that's corrected to a Pass keeps its answer" {
  var given = record_of([
    line("Art", "C", "1/2", term: :fall),
    line("Art", "F", "1/2", term: :spring),
    line("Art", "B", "1/2", term: :summer),
  ])
  asked = Report(given).questions[0]
  asked.say_same(asked.repeat_fits()[1], edit given.answers)
  answered = copy given.answers
  given.put_line(Line { ..given.lines[2], mark: "P" })
  expect given.answers == answered
}

test "parts that a grade put out of order are asked about again when it becomes a Pass" {
  var given = record_of(parts_of([(0, 0), (0, 0), (0, 0)], ["B"]))
  for (a, b) in [(0, 1), (0, 0)] { expect join(edit given, pair(Report(given).courses, a, b)) }
  given.put_line(Line { ..given.lines[0], mark: "P" })
  expect Report(given).questions.size == 3
}

test "a part that's corrected to a Pass leaves the other its credit, though it's the latest" {
  lines = [line("Art", "D", "1/2"), line("Art", "A", "2/3", year: 2024)]
  var given = Record { ..record_of(lines), policy: Policy { repeats: :latest } }
  expect join(edit given, Report(given).questions[0])
  given.put_line(Line { ..given.lines[1], mark: "P" })
  expect Report(given).counted_lines.map(one => one.earned) == [one_credit / 2, one_credit / 2]
}

test "two parts are offered for no full course, unless the other has only Passes" {
  halves = [line("Art", "C", "1/2", term: :fall), line("Art", "B", "1/2", term: :spring)]
  for (mark, is_offered) in [("P", true), ("A", false)] {
    asked = Report(record_of(halves + [line("Art", mark, "1/3", year: 2024)])).questions[0]
    expect (asked.joining_fit() is not none) == is_offered
  }

  asked = Report(record_of([line("Art", "P"), line("Art", "A", "1/3", year: 2024)])).questions[0]
  expect asked.joining_fit() is none
}

test "a saved answer stays as it was given, though a Pass pushed its grades together" {
  var given = record_of(parts_of([(0, 3), (1, 4), (2, 4)], ["P", "D", "A"]))
  starts = [0, one_credit / 3, one_credit / 2]
  given.answers.merge(List.filled_by(3, at => Placement { line_id: 4 + at, from: starts[at] }))
  expect Report(given).can_finish()
  expect gpa_text(Report(given).average().unweighted()) == "3.250"

  given.answers.take_apart([4, 5, 6])
  while Report(given).questions.first() is some(asked) { expect join(edit given, asked) }
  expect gpa_text(Report(given).average().unweighted()) == "2.500"
}

type Correction = mark | level | scale | mark_and_credit | title_then_mark | no_scale_then_scale

// Makes a Pass of the one line that has a B.
fn correct(edit given: Record, was: Line, correction: Correction) {
  school = given.schools[0]
  others = school.scale.bands.filter(band => band.grade != :b)
  passing = Scale { bands: others + [Band { grade: :pass, marks: "B" }] }
  match correction {
    :mark => given.put_line(Line { ..was, mark: "NP" })
    :level => given.put_line(Line { ..was, level: :pass_fail })
    :scale => given.put_school(School { ..school, scale: passing })
    :mark_and_credit => given.put_line(Line { ..was, mark: "P", printed_credit: "0.2" })
    :title_then_mark => {
      given.put_line(Line { ..was, title: "Studio" })
      given.put_line(Line { ..was, title: "Studio", mark: "P" })
    }
    :no_scale_then_scale => {
      given.put_school(School { ..school, scale: Scale { bands: [] } })
      given.put_school(School { ..school, scale: passing })
    }
  }
}

test "however a part becomes a Pass, graded parts that fit in one credit count in full" (
  chosen: Policy,
  drawn: [(Pick, Pick); 3],
  picks: [(Pick, Pick); 2],
  corrected: Pick,
  correction: Correction,
) {
  var lines =
    parts_of(drawn.map(((mark, credit)) => (mark, 3 + credit % 3)), ["A", "A", "C", "C", "D", "F"])
  lines[corrected % 3].mark = "B"
  var given = Record { ..record_of(lines), policy: chosen }
  for (a, b) in picks { _ = join(edit given, pair(Report(given).courses, a, b)) }

  correct(edit given, copy given.lines[corrected % 3], correction)
  graded = Report(given).counted_lines.filter(is_graded)
  if graded.sum(one => one.entry.credit) > one_credit { return }
  while Report(given).questions.first() is some(asked) { expect join(edit given, asked) }
  for counted in Report(given).counted_lines.filter(is_graded) {
    expect counted.weight == counted.entry.credit
    expect counted.earned == counted.entry.credit or counted.entry.grade == :f
  }
}

test "a new Pass leaves another course's answer alone, even if they were once one course" {
  var given = record_of([
    line("Drawing", "B", "1/2"),
    line("Clay", "D", "1/2", year: 2024, at: 2),
    line("Clay", "A", "1/2", year: 2025, at: 2),
  ])
  if each(true, false) {
    expect join(edit given, pair(Report(given).courses, 0, 0))
    given.answers.take_apart([4, 5])
  }

  given.answers.tell_apart(Difference { sides: [[4], [5]] })
  asked = Report(given).questions[0]
  asked.say_same(asked.repeat_fits()[0], edit given.answers)
  answered = copy given.answers
  correct(edit given, copy given.lines[0], each(Correction.mark, :level, :scale))
  expect given.answers == answered and Report(given).can_finish()
}

type Leaving = removed | retitled | other_year | other_credit | other_units | school_removed

// Takes the second school's lines out of their courses, and returns their ids. Only a change to the
// school takes more than one.
fn take_out(edit given: Record, leaving: Leaving) -> List<Int> {
  all = given.line_ids_at(2)
  was = copy given.lines.first_where(one => one.school_id == 2) else panic("it has a line")
  match leaving {
    :removed => given.remove_line(was.id)
    :retitled => given.put_line(Line { ..was, title: "Studio" })
    :other_year => given.put_line(Line { ..was, year: 2019 })
    :other_credit => given.put_line(Line { ..was, printed_credit: "0.2" })
    :other_units => given.put_school(School { ..given.schools[1], full_year: 6000 })
    :school_removed => given.remove_school(2)
  }

  if leaving is :other_units | :school_removed { all } else { [was.id] }
}

test "however a grade leaves parts of over one credit, the rest are asked about just if they overlap" (
  drawn: [(Pick, Pick); 4],
  answers: [(Pick, Pick, Pick); 3],
  elsewhere: [Pick; 2],
  leaving: Leaving,
) {
  var lines =
    parts_of(drawn.map(((mark, credit)) => (mark, 2 + credit % 4)), ["A", "C", "F", "IP", "P", "W"])
  for at in elsewhere { lines[at % 4].school_id = 2 }
  var given = record_of(lines), is_crowded = false
  for (a, b, choice) in answers {
    asked = pair(Report(given).courses, a, b)
    if choice > 0 and join(edit given, asked) {
      is_crowded = is_crowded or asked.earlier.length() + asked.later.length() > one_credit
    } else {
      asked.say_same(asked.repeat_fits()[0], edit given.answers)
    }
  }

  [whole] = Report(given).courses else panic("they're one course")
  gone = take_out(edit given, leaving)
  left = whole.parts.filter(part => not gone.has(part.id()))
  is_grade_gone =
    whole.parts.any(part => gone.has(part.id()) and part.entry.line.mark is not "P" | "W")
  still_overlap = left.any(a => left.any(b => a != b and overlap(a, b) > 0))

  made = Report(given)
  if is_crowded and is_grade_gone and still_overlap {
    asked =
      made.questions.filter(one => not gone.has(one.earlier.id()) and not gone.has(one.later.id()))
    expect asked.size == left.size * (left.size - 1) / 2 and not made.can_finish()
  } else if left.size > 1 {
    expect made.courses.any(one => one.parts == left)
  }
}

// Joins parts in any order, beside a record that never had their Passes.
import ./course { Course }
import ./credit { one_credit }
import ./fixtures { line, record_of }
import ./policy { Policy }
import ./question { Question }
import ./record { Record }
import ./report { Report, Row }
import ./scale { Band, Scale }
import ./transcript { Line, School }

type Pick = Int where 0 <= it <= 5

// No two look alike, and they're taken in this order.
const titles = ["Drawing", "Painting", "Clay", "Prints", "Weaving"]

fn parts_of(drawn: [(Pick, Pick)], marks: [Str]) -> List<Line> {
  List.filled_by(drawn.size, at => {
    (mark, credit) = drawn[at]
    line(
      titles[at],
      marks[mark],
      ["1/6", "1/4", "1/4", "1/3", "1/2", "2/3"][credit],
      year: 2020 + at,
    )
  })
}

fn is_graded(row: Row) -> Bool { row.entry.grade is not :pass | :no_pass }

fn pair(courses: [Course], a: Int, b: Int) -> Question {
  first = a % courses.size
  second = (first + 1 + b % (courses.size - 1)) % courses.size
  Question { earlier: courses[min(first, second)], later: courses[max(first, second)] }
}

// Returns false if the page doesn't offer that.
fn join(edit given: Record, asked: Question) -> Bool {
  fit = asked.joining_fit() else return false
  asked.say_same(fit, edit given.answers)
  true
}

fn graded_figures(given: Record) -> List<(Int, Int, Int)> {
  Report(given).rows.filter(is_graded).map(row => (row.id(), row.earned, row.weight))
}

test "in any order of joining, the graded parts count as they would without the Passes" (
  chosen: Policy,
  drawn: [(Pick, Pick); 5],
  picks: [(Pick, Pick); 4],
) {
  var whole = Record {
    ..record_of(parts_of(drawn, ["A", "C", "F", "P", "P", "NP"])),
    policy: chosen,
  }

  var graded = copy whole
  for row in Report(whole).rows {
    if not is_graded(row) { graded.remove_line(row.id()) }
  }

  for (a, b) in picks {
    asked = pair(Report(whole).courses, a, b)
    ids = asked.earlier.line_ids() + asked.later.line_ids()
    is_joined = join(edit whole, asked)
    if Report(graded).courses.filter(one => ids.has(one.id())) is [earlier, later] {
      expect join(edit graded, Question { earlier, later }) == is_joined
    } else {
      expect is_joined
    }

    made = Report(whole)
    expect made.average() == Report(graded).average()
    expect graded_figures(whole) == graded_figures(graded)

    rows = made.rows.filter(row => ids.has(row.id()))
    if is_joined and rows.all(row => row.entry.grade.is_passing) {
      expect rows.sum(row => row.earned) == min(rows.sum(row => row.entry.credit), one_credit)
    }
  }
}

type Correction = mark | level | scale | mark_and_credit | title_then_mark | no_scale_then_scale

// Makes a Pass of the one line that has a B.
fn correct(edit given: Record, was: Line, correction: Correction) {
  school = given.schools[0]
  others = school.scale.bands.filter(band => band.grade != :b)
  passing = Scale { bands: others + [Band { grade: :pass, marks: "B" }] }
  match correction {
    :mark => given.put_line(Line { ..was, mark: "NP" })
    :level => given.put_line(Line { ..was, level: :pass_fail })
    :scale => given.put_school(School { ..school, scale: passing })
    :mark_and_credit => given.put_line(Line { ..was, mark: "P", printed_credit: "0.2" })
    :title_then_mark => {
      given.put_line(Line { ..was, title: "Studio" })
      given.put_line(Line { ..was, title: "Studio", mark: "P" })
    }
    :no_scale_then_scale => {
      given.put_school(School { ..school, scale: Scale { bands: [] } })
      given.put_school(School { ..school, scale: passing })
    }
  }
}

test "however a part becomes a Pass, graded parts that fit in one credit count in full" (
  chosen: Policy,
  drawn: [(Pick, Pick); 3],
  picks: [(Pick, Pick); 2],
  corrected: Pick,
  correction: Correction,
) {
  var lines =
    parts_of(drawn.map(((mark, credit)) => (mark, 3 + credit % 3)), ["A", "A", "C", "C", "D", "F"])
  lines[corrected % 3].mark = "B"
  var given = Record { ..record_of(lines), policy: chosen }
  for (a, b) in picks { _ = join(edit given, pair(Report(given).courses, a, b)) }

  correct(edit given, copy given.lines[corrected % 3], correction)
  rows = Report(given).rows.filter(is_graded)
  if rows.sum(row => row.entry.credit) > one_credit { return }
  while Report(given).questions.first() is some(asked) { expect join(edit given, asked) }
  for row in Report(given).rows.filter(is_graded) {
    expect row.weight == row.entry.credit
    expect row.earned == row.entry.credit or row.entry.grade == :f
  }
}

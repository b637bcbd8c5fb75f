// Draws whole records, and checks their tallies against a plain model.
import json
import ./area { Area }
import ./calendar { Term }
import ./credit { one_credit }
import ./fixtures { line, record_of }
import ./policy { Policy }
import ./question { Question }
import ./record { Record }
import ./report { Report }
import ./subjects { Subjects }
import ./tally { academic_average, tallies_of }
import ./transcript { Line }

type Pick = Int where 0 <= it <= 5

data DrawnLine { title: Pick, mark: Pick, term: Pick, tag: Pick }

data Drawn {
  policy: Policy,
  lines: [DrawnLine; 6],
  answers: [(Pick, Pick); 2],
  halves_required: [Pick; 4],
}

// There are few, so that tags often agree and requirements are often near.
const areas = [Area.math, :science, :arts, :elective]

fn Drawn.record(self) -> Record {
  var made = Record { ..record_of([]), policy: @policy }
  for one in @lines {
    made.put_line(
      line(
        ["Art", "Art", "Biology", "Latin", "Statistics", "Advisory"][one.title],
        ["A", "C+", "F", "P", "IP", "IP"][one.mark],
        ["1", "1/2", "1/2", "0.33", "1/3", "2/3"][one.term],
        term: [Term.full_year, :fall, :spring, :summer, :trimester_1, :trimesters_2_3][one.term],
        at: [1, 1, 2, 3, 3, 3][one.term],
        level: if one.title % 2 == 0 { :honors } else { :regular },
      )
    )
    made.subjects.tag([made.last_id], areas.get(one.tag))
  }

  for (at, choice) in @answers {
    [earlier, later, ..] = Report(made).courses[at % 2..] else break
    asked = Question { earlier, later }
    fits = asked.repeat_fits()
    asked.say_same(
      if choice < 3 { fits[choice % fits.size] } else { asked.joining_fit() else fits[0] },
      edit made.answers,
    )
  }

  for at, halves in @halves_required { made.subjects.set_required(areas[at], halves * 1500) }
  made
}

// The report of a record that has only the courses in these areas. None stands for "Not placed".
fn only(given: Record, wanted: [Area?]) -> Report {
  var kept = List<Int>()
  for whole in Report(given).courses {
    tags = whole.line_ids().filter_map(id => given.subjects.tags.get(id))
    area = if tags.all(tag => tag == tags[0]) { tags.first() } else { none }
    if wanted.has(area) { kept.extend(whole.line_ids()) }
  }

  Report(Record { ..given, lines: given.lines.filter(one => kept.has(one.id)) })
}

test "an area's figures are those of a record that has only its courses" (drawn: Drawn) {
  given = drawn.record()
  made = Report(given)
  tallies = tallies_of(made)
  for one in tallies {
    alone = only(given, [one.area])
    expect (one.earned, one.in_progress, one.average)
      == (alone.earned(), alone.in_progress(), alone.average())
  }

  expect tallies.sum(one => one.earned) == made.earned()
  expect tallies.sum(one => one.in_progress) == made.in_progress()
  expect academic_average(made) == only(given, [:math, :science]).average()
  expect json.try_decode<Record>(json.encode(given)) == given
}

// Deals each area's credit to its own requirement, and pools what's left for Elective's.
fn lacking(required: [Int], credits: [Int]) -> List<Int> {
  var short = List<Int>(), pool = 0
  for at, needed in required {
    pool += credits[at]
    used = min(needed, if areas[at] == :elective { pool } else { credits[at] })
    pool -= used
    short.push(needed - used)
  }

  short
}

test "each standing is what dealing out the credits gives" (drawn: Drawn) {
  given = drawn.record()
  required = drawn.halves_required.map(halves => halves * one_credit / 2)
  reports = areas.map(area => only(given, [area]))
  now = lacking(required, reports.map(one => one.earned()))
  later = lacking(required, reports.map(one => one.earned() + one.in_progress()))

  tallies = tallies_of(Report(given))
  for at, area in areas {
    expect tallies[Int(area)].standing(tallies)
      == if required[at] == 0 {
        :not_required
      } else if now[at] == 0 {
        :met
      } else if later[at] == 0 {
        :on_track
      } else {
        :short_by(later[at])
      }
  }
}

fn spread_over_years(take given: Record, years: [Pick]) -> Record {
  for at, year in years { given.lines[at].year = 2023 + year / 2 }
  given
}

test "what's in progress is just what passing the latest year's lines would add" (
  drawn: Drawn,
  years: [Pick; 6],
) {
  given = spread_over_years(drawn.record(), years)
  latest = given.lines.map(one => one.year).max()
  lines = given.lines.map(one => if one.mark == "IP" and latest == one.year {
    Line { ..one, mark: "P" }
  } else {
    one
  })

  (now, later) = (Report(given), Report(Record { ..given, lines }))
  expect now.in_progress() == later.earned() - now.earned()
  for one in tallies_of(now) {
    expect one.in_progress == tally.tally_of(later, one.area).earned - one.earned
  }
}

test "a later year ends all that was in progress, and changes no join, question or figure" (
  drawn: Drawn,
) {
  var given = drawn.record()
  before = Report(given)
  given.put_line(line("Workshop", "W", year: 2024))
  after = Report(given)
  expect after.in_progress() == 0 and after.counted_lines[..6] == before.counted_lines
  expect after.courses[..before.courses.size] == before.courses
  expect after.questions == before.questions and after.average() == before.average()
}

test "areas and requirements change no counted line, overall average or question" (drawn: Drawn) {
  given = drawn.record()
  (made, plain) = (Report(given), Report(Record { ..given, subjects: Subjects {} }))
  expect made.counted_lines == plain.counted_lines and made.average() == plain.average()
  expect made.questions == plain.questions and made.unexplained() == plain.unexplained()
}

test "a Pass or No pass moves no area's average, alone or as a repeat" (
  drawn: Drawn,
  repeated: Pick,
  is_passed: Bool,
) {
  var given = drawn.record()
  before = Report(given)
  given.put_line(line("Workshop", if is_passed { "P" } else { "NP" }, year: 2025))
  courses = Report(given).courses
  if before.courses.get(repeated) is some(earlier) {
    asked = Question { earlier, later: courses[courses.size - 1] }
    asked.say_same(asked.repeat_fits()[0], edit given.answers)
  } else {
    given.subjects.tag([given.last_id], :math)
  }

  after = Report(given)
  expect academic_average(after) == academic_average(before)
  for area in areas {
    expect tally.tally_of(after, area).average == tally.tally_of(before, area).average
  }
}

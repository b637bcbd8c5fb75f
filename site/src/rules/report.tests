import json
import ./calendar { Term }
import ./fixtures { CatalogCode, call_a_repeat, line, record_of }
import ./policy { Policy }
import ./transcript { School }
import ./credit
import ./scale

fn today() -> time.Date? { time.Date.of(2027, 1, 8) }

fn retaken() -> Record {
  record_of([line("Algebra I", "D"), line("Alg 1", "B", year: 2024, at: 2)])
}

// Calls every open question a repeat.
fn answered(take given: Record) -> Record {
  while Report(given).questions.first() is some(asked) {
    asked.say_same(asked.repeat_fits()[0], edit given.answers)
  }

  given
}

test "an open question blocks finishing, even if the record says that it's finished" {
  signed = Record { ..retaken(), finished_on: today() }
  expect Report(signed).finished_on() is none
  expect Report(answered(signed)).finished_on() == today()
  expect Report(answered(signed)).earned() == credit.one_credit
}

test "a repeat that's in progress promises no second credit" {
  (first_mark, promised) = each(("D", 0), ("F", credit.one_credit))
  given = answered(record_of([line("Art", first_mark), line("Art", "IP", year: 2024)]))
  expect Report(given).in_progress() == promised
}

test "the latest grade is the one taken last, and not the one entered last" {
  lines = [line("Art", "C", term: :summer), line("Art", "A"), line("Art", "B", year: 2022)]
  given = answered(Record { ..record_of(lines), policy: Policy { repeats: :latest } })
  expect ledger.gpa_text(Report(given).average().unweighted()) == "2.000"
}

test "a spring retake is later than the full year that it repeats, whichever was entered first" {
  year = line("Geometry", "F")
  retake = line("Geometry Credit Recovery", "B", "0.5", term: :spring, at: 2)
  given = Record {
    ..record_of(each([year, retake], [retake, year])),
    policy: Policy { repeats: :latest },
  }

  // The B replaces half of the F.
  expect ledger.gpa_text(Report(answered(given)).average().unweighted()) == "1.500"
  expect Report(given).questions[0].later.name() == "Geometry Credit Recovery"
}

test "only a real change reopens a finished record" {
  var signed = Record { ..answered(retaken()), finished_on: today() }
  signed.revise(it => it.student = "Ana")
  expect signed.finished_on == today()
  signed.revise(it => it.student = "Anna")
  expect signed.finished_on is none
}

test "an answer outlasts a corrected grade, but not a corrected credit" {
  var given = answered(retaken())
  given.put_line(Line { ..given.lines[1], mark: "A" })
  expect Report(given).questions.is_empty()
  given.put_line(Line { ..given.lines[1], printed_credit: "1/2" })
  expect Report(given).questions.size == 1
}

test "an answer outlasts a catalog code that's added, corrected or removed" {
  var given = answered(retaken())
  for title in ["MA210 Alg 1", "MA201 Alg 1", "Alg 1"] {
    given.put_line(Line { ..given.lines[1], title })
    expect given.lines[1].title == title
    expect Report(given).questions.is_empty() and Report(given).earned() == credit.one_credit
  }
}

test "an answer doesn't outlast a change to a code that's the course's name" {
  var given = answered(record_of([line("ENG101", "D"), line("ENG101 Honors", "B", year: 2024)]))
  given.put_line(Line { ..given.lines[1], title: "MTH101 Honors" })
  expect Report(given).questions.size == 1
}

test "a repeat with an unlike title is asked about again when it's corrected" {
  var given = answered(retaken())
  given.put_line(Line { ..given.lines[1], title: "Integrated Math" })
  expect Report(given).questions.size == 1
  expect Report(answered(given)).earned() == credit.one_credit
}

test "new units at a school reopen its questions" {
  var given = answered(retaken())
  given.put_school(School { ..given.schools[1], full_year: 6000 })
  expect Report(given).questions.size == 1
}

test "a new calendar reopens an answer only if it changes what a line is worth" {
  (printed, reopened) = each(("0.33", 1), ("0.5", 0))
  var given = record_of([line("Art", "D"), line("Art", "A", printed, term: :summer, at: 2)])
  asked = Report(given).questions[0]
  asked.say_same(asked.repeat_fits()[1], edit given.answers)
  given.put_school(School { ..given.schools[1], calendar: :trimesters })
  expect Report(given).questions.size == reopened
  expect Report(answered(given)).earned() == credit.one_credit
}

test "a line that a new scale can't read is a fault, and blocks finishing" {
  var given = answered(retaken())
  given.put_school(School { ..given.schools[1], scale: scale.Preset.percent.scale() })
  expect Report(given).faults.map(fault => fault.line.title) == ["Alg 1"]
  expect not Report(given).can_finish()
}

test "a school goes with its lines and their answers" {
  var given = answered(retaken())
  given.remove_school(1)
  expect given.lines.map(one => one.title) == ["Alg 1"]
  expect given.answers.merges.is_empty() and given.home_id is none
}

test "a record reads back, unless its ids have been damaged" {
  text = json.encode(answered(retaken()))
  expect json.try_decode<Record>(text) == answered(retaken())
  expect json.try_decode<Record>(text.replace(`"id":5`, `"id":4`)) is none
  expect json.try_decode<Record>(text.replace(`"school_id":2`, `"school_id":9`)) is none
}

type Pick = Int where 0 <= it <= 2
type Picks = (Pick, Pick, Pick, Pick)
type SeveralPicks = List<Picks> where it.size <= 10

fn drawn_line(picks: Picks, marks: [Str]) -> Line {
  (title, mark, year, term) = picks
  line(
    ["Algebra I", "Alg 1", "Biology"][title],
    marks[mark],
    ["1", "1/2", "1/2"][term],
    year: 2023 + year,
    term: [Term.full_year, :fall, :spring][term],
    at: 1 + title % 2,
  )
}

test "a pass-or-fail line never moves the average, as it's added, answered or removed" (
  chosen: Policy,
  graded: SeveralPicks,
  extra: Picks,
) {
  lines = graded.map(picks => drawn_line(picks, ["A-", "C", "F"]))
  var given = answered(Record { ..record_of(lines), policy: chosen })
  before = Report(given).average()
  given.put_line(Line { ..drawn_line(extra, ["P", "NP", "F"]), level: :pass_fail })
  expect Report(given).average() == before
  given = answered(given)
  expect Report(given).average() == before
  given.remove_line(given.last_id)
  expect Report(given).average() == before
}

fn expect_same_but_for_titles(a: Report, b: Report) {
  expect a.questions.map(one => (one.earlier.id(), one.later.id()))
    == b.questions.map(one => (one.earlier.id(), one.later.id()))
  expect a.courses.map(one => one.line_ids()) == b.courses.map(one => one.line_ids())
  expect a.ledger == b.ledger and a.earned() == b.earned() and a.average() == b.average()
}

type CodedPicks = List<(Picks, CatalogCode?)> where it.size <= 8

test "catalog codes change no question, join or figure, whenever they're put in" (
  chosen: Policy,
  drawn: CodedPicks,
) {
  var lines = List<Line>(), coded_lines = List<Line>()
  for (picks, code) in drawn {
    one = drawn_line(picks, ["A-", "C", "F"])
    lines.push(one)
    coded_lines.push(Line { ..one, title: code?.put_before(one.title) else one.title })
  }

  plain = Record { ..record_of(lines), policy: chosen }
  coded = Record { ..record_of(coded_lines), policy: chosen }
  expect_same_but_for_titles(Report(coded), Report(plain))

  settled = Report(answered(plain))
  expect_same_but_for_titles(Report(answered(coded)), settled)

  var corrected = copy settled.record
  for one in coded.lines { corrected.put_line(one) }
  expect_same_but_for_titles(Report(corrected), settled)
}

test "an answer isn't lost while one of its lines can't be converted" {
  var given = record_of([
    line("Algebra I", "D"),
    line("Algebra I", "C", year: 2024),
    line("Integrated Math", "B", year: 2025, at: 2),
  ])
  given = answered(given)
  call_a_repeat(edit given, [4, 6])
  given.put_school(School { ..given.schools[1], scale: scale.Preset.percent.scale() })

  if each(true, false) {
    given.answers.take_apart(Report(given).courses[0].line_ids())
  } else {
    given.put_line(line("Algebra I", "A", year: 2026))
  }

  given = answered(given)
  given.put_school(fixtures.school(2))
  expect Report(given).questions.map(asked => asked.later.name()) == ["Integrated Math"]
  expect Report(answered(given)).earned() == credit.one_credit
}

fn recovered() -> Record {
  var given = record_of([line("Algebra I", "D"), line("Credit Recovery", "B", "1/2", year: 2024)])
  given.answers.say_repeats_nothing(5)
  given
}

test "that a line repeats nothing is reopened by the same corrections as any other answer" {
  was = recovered().lines[1]
  (corrected, is_kept) = each(
    (Line { ..was, mark: "P", level: :honors }, true),
    (Line { ..was, title: "Art Credit Recovery" }, false),
    (Line { ..was, year: 2025 }, false),
    (Line { ..was, term: :fall }, false),
    (Line { ..was, printed_credit: "1" }, false),
  )
  var given = recovered()
  given.put_line(corrected)
  expect Report(given).can_finish() == is_kept

  given = recovered()
  given.put_school(School { ..given.schools[0], full_year: 6000 })
  expect not Report(given).can_finish()
}

test "a line that's laid over another no longer repeats nothing, but one that's joined to it does" {
  var given = recovered()
  given.put_line(line("Math Lab", "C", "1/2", year: 2025))
  courses = Report(given).courses
  parts = Question { earlier: courses[1], later: courses[2] }
  parts.say_same(parts.joining_fit() else panic("they're parts"), edit given.answers)
  expect given.answers.repeat_nothing == [5]

  again = Question { earlier: courses[0], later: Report(given).courses[1] }
  again.say_same(again.repeat_fits()[0], edit given.answers)
  expect given.answers.repeat_nothing == [] and Report(given).can_finish()
  given.remove_line(4)
  expect Report(given).unexplained().map(part => part.id()) == [5]
}

test "a repeat isn't asked about again while the line under it can't be converted" {
  var given = record_of([line("Algebra I", "D", at: 2), line("Credit Recovery", "B", year: 2024)])
  call_a_repeat(edit given, [4, 5])
  given.put_school(School { ..given.schools[1], scale: scale.Preset.percent.scale() })
  expect Report(given).unexplained().is_empty() and not Report(given).can_finish()
}

test "a report that was saved with an unexplained repeat opens as a draft" {
  signed = Record { ..recovered(), finished_on: today() }
  expect Report(signed).finished_on() == today()
  older = json.decode<Record>(json.encode(signed).replace(`,"repeat_nothing":[5],"crowded":[]`, ""))
  expect older.lines == signed.lines and Report(older).finished_on() is none
}

test "of two declared repeats in the very same term, the one that was entered first is asked about" {
  given = answered(record_of([line("Art Retake", "F"), line("Art Retake", "B")]))
  expect Report(given).unexplained().map(part => part.id()) == [4]
}

test "a declared repeat is explained by a later line that doesn't call itself one" {
  given = answered(record_of([line("Art Retake", "F"), line("Art", "B", year: 2024)]))
  expect Report(given).can_finish()
}

import ./example
import ./fixtures { north, record_of, south, transfer }
import ./policy { Policy }
import ./question { Question }
import ./record { Record }

fn notes_on(title: Str, given: Record) -> List<Text> {
  line = given.lines.first_where(one => one.title == title) else panic("the example has it")
  notes_for(Report(given)).filter(note => note.line_ids.has(line.id)).map(note => note.text)
}

test "every line has a note on its grade and one on its credit" {
  notes = notes_for(Report(example.record()))
  for line in example.record().lines {
    expect notes.any(note => note.topic == :grade and note.line_ids.has(line.id))
    expect notes.count(note => note.topic == :credit and note.line_ids.has(line.id)) == 1
  }
}

test "a repeat's notes say what was replaced, and how it was converted" {
  expect notes_on("Algebra 1B", example.settled()) == [
    "Algebra I (Pecan Valley High, Fall 2023–24), Algebra I (Pecan Valley High, Spring 2023–24) "
      + "and Algebra 1B (Harbor Point High, Summer 2025) are one course. "
      + "What was taken again earns credit only once, for 1 credit in all. "
      + "The F of Spring 2023–24 is left out of the average.",
    "Harbor Point High: A- converts to A−, or 3.7.",
    "Harbor Point High: a full-year course is 10, so 5.00 converts to 1/2 credit.",
  ]
}

test "a join, a bonus and a rounded third each have a note" {
  expect notes_on("AP American History", example.settled()) == [
    "AP US History (Harbor Point High, Fall 2025–26) and AP American History (Alder Creek High, "
      + "Trimester 3 2025–26) are one course. "
      + "Each part keeps its own grade, and together they earn 5/6 credit.",
    "Alder Creek High: 3 converts to B, or 3.0.",
    "AP, IB or college level adds 1.0, in the weighted average only.",
    "Alder Creek High: a full-year course is 1, so 0.33, a rounded 1/3, converts to 1/3 credit.",
  ]
}

test "the notes explain an overlap, a look-alike, a pass and a transfer grade" {
  given = Record { ..example.settled(), policy: Policy { transfers: :credit_only } }
  expect notes_on("Algebra 2", example.settled())[0]
    .ends_with("The B+ of Fall 2025–26 is averaged for only 1/3 of its 1/2 credit.")
  expect notes_on("Choir", given)[0].ends_with("and found 2 different courses.")
  expect notes_on("Health", given)[0].ends_with("Pass, which earns credit and isn't averaged.")
  expect notes_on("Biology", given)[0].ends_with("B, which as a transfer grade isn't averaged.")
}

test "notes are numbered from 1, and no two say the same" {
  notes = notes_for(Report(example.settled()))
  expect notes.map(note => note.number) == List.filled_by(notes.size, at => at + 1)
  expect Set.of(notes.map(note => note.text)).size == notes.size
}

test "a letter in a pass-or-fail course says why it isn't averaged" {
  expect notes_on("Swimming", record_of([fixtures.line("Swimming", "A", level: :pass_fail)]))[0]
    == "School 1: in a pass-or-fail course, A converts to Pass, which earns credit and isn't averaged."
}

test "a bonus has no note if its grade isn't averaged" {
  (transfers, count) = each((policy.TransferRule.averaged, 1), (:credit_only, 0))
  given = Record {
    ..record_of([fixtures.line("Latin", "A", at: 2, level: :honors)]),
    policy: Policy { transfers, weighting: :everywhere },
  }

  expect notes_for(Report(given)).count(note => note.topic == :bonus) == count
}

fn course_notes(given: Record) -> List<(Text, List<Int>)> {
  notes = notes_for(Report(given)).filter(note => note.topic == :course)
  notes.map(note => (note.text, note.line_ids.sorted()))
}

test "courses that lie end to end at one school in one year share a note" {
  expect course_notes(fixtures.in_terms()) == [
    (
      "This course's terms are one course, taken at one school in one year, with no overlap.",
      [4, 5, 6, 7, 8, 9, 10],
    ),
    (
      "Geometry (North, Fall 2024–25) and Geometry (South, Spring 2024–25) are one course. "
        + "Each part keeps its own grade, and together they earn 1 credit.",
      [11, 12],
    ),
  ]
}

test "a course that was joined by hand shares it too, unless it overlaps or runs over two years" {
  (year, credit, is_shared) = each((2023, "0.5", true), (2023, "0.75", false), (2024, "0.5", false))
  var given =
    transfer([north("Clay", "A", "0.5", 2023, :fall), north("Prints", "B", credit, year, :spring)])
  [earlier, later] = Report(given).courses else panic("they're two courses")
  asked = Question { earlier, later }
  asked.say_same(asked.joining_fit() else panic("they're parts"), edit given.answers)

  [(text, _)] = course_notes(given) else panic("there's one note")
  expect (text == plain_course_note) == is_shared and text.starts_with("Clay") != is_shared
}

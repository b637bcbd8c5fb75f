import ./credit { credit_text }
import ./fixtures { in_trimesters, north, sent_by_third, south, ticked, two_in_halves }
import ./ledger { gpa_text }
import ./policy { Policy }
import ./record { Record }
import ./stay { stays_of }
import ./transcript { Line }
import ./answers

fn shorter(lines: [Line]) -> Record { ticked(sent_by_third(lines)) }

fn table_of(given: Record) -> List<Text> {
  made = Report(given)
  stays_of(made).flat_map(stay => stay.rows).map(row => {
    cells: List<Text> = [
      row.titles().join(" / "),
      row.terms().join(", "),
      row.marks().join(", "),
      row.grade().label,
      row.credits().join(" + "),
      credit_text(row.earned()),
      credit_text(row.weight()),
    ]
    cells.join(" | ")
  })
}

fn figures(given: Record) -> (Text, Text) {
  made = Report(given)
  (gpa_text(made.average().unweighted()), credit_text(made.earned()))
}

// Gives an answer by its label to the first open question.
fn answered(take given: Record, label: Str) -> Record {
  asked = Report(given).questions[0]
  fit = asked.repeat_fits().first_where(one => one.label == label)
    else (asked.joining_fit() else panic("it's offered"))
  expect fit.label == label
  var made = given
  asked.say_same(fit, edit made.answers)
  made
}

test "halves share a row only with the tick on, and only if their grades are the same" {
  long = two_in_halves()
  short = ticked(long)
  expect table_of(long).size == 4
  expect table_of(short) == [
    "English 9 | Fall, Spring | A | A | 0.5 + 0.5 | 1 | 1",
    "Algebra I | Fall | B | B | 0.5 | 1/2 | 1/2",
    "Algebra I | Spring | B+ | B+ | 0.5 | 1/2 | 1/2",
  ]
  expect figures(long) == ("3.575", "2") and figures(short) == ("3.575", "2")

  unsigned = Record { ..short, policy: Policy { signs: :ignored } }
  expect table_of(unsigned) == table_of(short) and figures(unsigned) == ("3.500", "2")
}

test "trimesters share a row by their grade, whether or not they're neighbors" {
  expect table_of(shorter(in_trimesters("Chemistry", ["B", "IP", "IP"]))) == [
    "Chemistry | Trimester 1 | B | B | 0.33 | 1/3 | 1/3",
    "Chemistry | Trimester 2, Trimester 3 | IP | In progress | 0.33 + 0.33 | 0 | 0",
  ]
  expect table_of(shorter(in_trimesters("Chemistry", ["B", "A", "B"]))) == [
    "Chemistry | Trimester 1, Trimester 3 | B | B | 0.33 + 0.33 | 2/3 | 2/3",
    "Chemistry | Trimester 2 | A | A | 0.33 | 1/3 | 1/3",
  ]
  expect figures(shorter(in_trimesters("Chemistry", ["B", "A", "B"]))) == ("3.333", "1")
  expect table_of(shorter(in_trimesters("Chemistry", ["P", "P", "P"])))
    == ["Chemistry | Trimester 1, Trimester 2, Trimester 3 | P | Pass | 0.33 + 0.33 + 0.33 | 1 | 0"]
}

test "a row names each title in the order of its terms, whichever was entered first" {
  halves = [
    south("Geometry A", "85", "5", 2024, :fall),
    south("Geometry B", "85", "5", 2024, :spring),
  ]
  expect table_of(shorter(each(halves.list(), halves.reversed())))
    == ["Geometry A / Geometry B | Fall, Spring | 85 | B | 5 + 5 | 1 | 1"]
}

test "a course's lines keep their own rows at another level or school" {
  (fall, spring) =
    (south("Geometry A", "85", "5", 2024, :fall), south("Geometry B", "85", "5", 2024, :spring))
  given = shorter(
    each(
      [fall, Line { ..spring, level: :honors }],
      [north("Geometry A", "B", "0.5", 2024, :fall), spring],
    )
  )
  expect Report(given).courses.size == 1 and table_of(given).size == 2
}

test "a course's lines keep their own rows in another year" {
  lines = [north("Latin", "B", "0.5", 2023, :spring), north("Latin", "B", "0.5", 2024, :fall)]
  expect table_of(answered(shorter(lines), "Two parts of one course")).size == 2
}

test "look-alikes share a row only once they're called parts of one course" {
  open =
    shorter([north("Health", "B", "0.5", 2023, :fall), north("Health", "B", "0.5", 2023, :spring)])
  expect table_of(open).size == 2 and not Report(open).can_finish()

  repeated = answered(open, "It's a repeat")
  expect table_of(repeated).size == 2 and figures(repeated).1 == "1/2"

  var different = copy open
  different.answers.tell_apart(answers.Difference { sides: [[4], [5]] })
  expect table_of(different).size == 2 and figures(different).1 == "1"
  expect Report(different).can_finish()

  joined = answered(open, "Two parts of one course")
  expect table_of(joined) == ["Health | Fall, Spring | B | B | 0.5 + 0.5 | 1 | 1"]
  expect figures(joined).1 == "1"
}

test "a repeat at another school keeps apart even the halves that don't overlap each other" {
  halves = [north("Latin", "C", "0.5", 2023, :fall), north("Latin", "C", "0.5", 2023, :spring)]
  open = shorter(halves + [south("Latin", "95", "5", 2024, :spring)])
  expect table_of(open).size == 2
  expect table_of(answered(open, "Repeat of the second half")).size == 3
}

test "two parts in one term name it once, and each has its credit listed" {
  lines = [north("Art", "A", "0.25", 2023, :fall), north("Art", "A", "1/2", 2023, :fall)]
  expect table_of(answered(shorter(lines), "Two parts of one course"))
    == ["Art | Fall | A | A | 0.25 + 1/2 | 3/4 | 3/4"]
}

test "original grades that differ are all listed, each in its line's place" {
  halves = [south("Geometry", "86", "5", 2024, :fall), south("Geometry", "83", "5", 2024, :spring)]
  expect table_of(shorter(halves)) == ["Geometry | Fall, Spring | 86, 83 | B | 5 + 5 | 1 | 1"]
  expect table_of(shorter(in_trimesters("Chemistry", ["P", "CR", "P"])))[0]
    .contains("| P, CR, P | Pass |")
}

test "a record with no lines prints no rows" { expect table_of(shorter([])).is_empty() }

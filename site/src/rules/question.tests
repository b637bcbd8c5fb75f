import ./answers { Difference }
import ./calendar { Term }
import ./course { gather }
import ./fixtures { entries, line, pair, third }
import ./transcript { Line }

fn asked(lines: [Line], given: Answers) -> List<Question> {
  open_questions(gather(entries(lines), given), given)
}

fn only_question(lines: [Line]) -> Question {
  [question] = asked(lines, Answers {}) else panic("there should be one question")
  question
}

fn twelfths(question: Question, fit: Fit) -> List<Int> {
  question.placements(fit).map(placement => placement.from * 12 / one_credit)
}

test "a course in two halves is asked about once, and either half can be the repeat" {
  question = only_question([
    line("Algebra I", "C", "1/2", term: :fall),
    line("Algebra I", "F", "1/2", term: :spring),
    line("Alg 1", "B", "1/2", term: :summer),
  ])
  expect question.repeat_fits().map(fit => (fit.label, twelfths(question, fit)))
    == [("Repeat of the first half", [0, 6, 0]), ("Repeat of the second half", [0, 6, 6])]
}

test "the shorter one may have come first" {
  question = only_question([line("Art", "C", "1/3"), line("Art", "A", year: 2024)])
  expect question.repeat_fits().map(fit => (fit.label, twelfths(question, fit))) == [
    ("Repeat of the first third", [0, 0]),
    ("Repeat of the second third", [4, 0]),
    ("Repeat of the last third", [8, 0]),
  ]
  expect question.joining_fit() is none
}

test "parts that come to more than a whole course overlap" {
  question = only_question([
    line("Biology", "B", "1/2", term: :fall),
    line("Biology", "A", "2/3", term: :trimesters_2_3, at: 3),
  ])
  expect question.joining_fit().map(fit => twelfths(question, fit)) == some([0, 4])
  expect question.repeat_fits().map(fit => fit.label)
    == ["Repeat of the beginning", "Repeat of the end"]
}

test "a repeat can begin where one of the course's parts does" {
  question = only_question([
    line("Art", "C", "1/4", term: :trimester_1, at: 3),
    line("Art", "C", "3/4", term: :trimesters_2_3, at: 3),
    line("Art", "A", "1/2", year: 2024),
  ])
  expect question.repeat_fits().map(fit => (fit.label, twelfths(question, fit))) == [
    ("Repeat of the first half", [0, 3, 0]),
    ("Repeat of the part after 1/4 credit", [0, 3, 3]),
    ("Repeat of the second half", [0, 3, 6]),
  ]
}

test "each answer settles only the courses that it's about" {
  lines = [2023, 2024, 2025].map(year => line("Band", "A", year: year))
  var given = Answers {}
  questions = asked(lines, given)
  expect questions.size == 3
  expect questions[0].namesakes(gather(entries(lines), given)).size == 3

  given.differences.push(Difference { sides: [[1], [3]] })
  expect asked(lines, given).map(one => (one.earlier.id(), one.later.id())) == [(1, 2), (2, 3)]

  questions[0].say_same(questions[0].repeat_fits()[0], edit given)
  expect asked(lines, given).map(one => (one.earlier.line_ids(), one.later.id())) == [([1, 2], 3)]
}

type Pick = Int where 0 <= it <= 3
type SeveralPicks = List<Pick> where it.size <= 5

fn in_term(title: Str, term: Pick) -> Line {
  third(title, "B", "1/3", 2023, [Term.trimester_1, :trimester_2, :trimester_3, :summer][term])
}

test "a line that calls itself a repeat is asked about, and leaves the others joined as they were" (
  terms: SeveralPicks,
  wording: Pick,
  term: Pick,
) {
  plain = terms.map(one => in_term("Geometry", one))
  title =
    ["Geometry (Repeat)", "RETAKE: GEOM", "Geometry Credit Recovery", "Geometry C/retake"][wording]

  for entered_at in 0..=plain.size {
    lines = plain[..entered_at] + [in_term(title, term)] + plain[entered_at..]
    (all, id) = (entries(lines), entered_at + 1)
    others = gather(all.filter(entry => entry.line.id != id), Answers {})
    expect gather(all, Answers {}).filter(course => course.line_ids() != [id]) == others
    expect asked(lines, Answers {}).count(one => one.earlier.id() == id or one.later.id() == id)
      == others.size
  }
}

// Joins the lines as parts of one course, two courses at a time.
fn joined_in_order(lines: [Line], picks: [(Pick, Pick)]) -> Course {
  var given = Answers {}
  for (a, b) in picks {
    parts = pair(gather(entries(lines), given), a, b)
    parts.say_same(parts.joining_fit() else panic("they're parts"), edit given)
  }

  [whole] = gather(entries(lines), given) else panic("they're all joined")
  whole
}

test "a repeat's label names the term that it replaces, in whatever order the terms were joined" (
  picks: [(Pick, Pick); 3],
  is_repeat_earlier: Bool,
) {
  titles = ["Drawing", "Painting", "Clay", "Prints"]
  lines = List.filled_by(4, at => line(titles[at], "C", "1/4", year: 2020 + at))
  whole = joined_in_order(lines, picks)
  again = gather(entries(lines + [line("Art", "A", "1/4", year: 2024)]), Answers {})[4]
  question = if is_repeat_earlier {
    Question { earlier: again, later: whole }
  } else {
    Question { earlier: whole, later: again }
  }

  var replaced = List<Int>()
  for fit in question.repeat_fits() {
    places = question.placements(fit)
    from = places.first_where(one => one.line_id == 5)?.from
    [under] =
      places.filter(one => one.line_id != 5 and from == one.from) else panic("it's over one")
    at = under.line_id - 1
    by_order = "Repeat of the {["first", "second", "third", "fourth"][at]} quarter"
    expect fit.label == by_order or fit.label == "Repeat of {titles[at]} ({lines[at].when()})"
    replaced.push(at)
  }

  expect replaced.sorted() == [0, 1, 2, 3]
}

test "each choice names the line that it replaces, unless all lie as they were taken and titled" (
  years: [Pick; 4],
  picks: [(Pick, Pick); 3],
  is_repeat_earlier: Bool,
) {
  // One of the titles may name no part.
  (count, unnamed) = (each(2, 3, 4), each(0..5))
  lines = List.filled_by(count, at => {
    title = if at == unnamed { "Art" } else { "Art Part {at + 1}" }
    line(title, "C", "1/{count}", year: 2020 + years[at])
  })

  whole = joined_in_order(lines, picks[..count - 1])
  again = gather(entries(lines + [line("Art", "A", "1/{count}", year: 2024)]), Answers {})[count]
  question = if is_repeat_earlier {
    Question { earlier: again, later: whole }
  } else {
    Question { earlier: whole, later: again }
  }

  is_in_order = whole.line_ids() == whole.line_ids().sorted()
    and whole.parts.all(part => part.from == (part.id() - 1) * one_credit / count)
  for fit in question.repeat_fits() {
    [under] = whole.parts.filter(part => part.from == fit.shift.abs()) else panic("it's over one")
    at = under.id() - 1
    names = if is_in_order {
      names_of_stretch(12, at * 12 / count, 12 / count)
    } else {
      [Text("{lines[at].title} ({lines[at].when()})")]
    }

    expect names.any(name => fit.label == "Repeat of {name}")
  }
}

// The words that may name a stretch of a course. All three lengths are in twelfths of a credit.
fn names_of_stretch(whole: Int, start: Int, length: Int) -> List<Text> {
  var names: List<Text> = ["the part after {credit.credit_phrase(start * one_credit / 12)}"]
  if start == 0 { names.push("the beginning") }
  if start + length == whole { names.push("the end") }
  for (pieces, piece) in [(2, "half"), (3, "third"), (4, "quarter")] {
    for at, ordinal in ["first", "second", "third", "fourth"] {
      if whole != pieces * length or start != at * length { continue }
      names.push("the {ordinal} {piece}")
      if at == pieces - 1 { names.push("the last {piece}") }
    }
  }

  names
}

test "however a course was put together, each choice has its own words and says what it replaces" (
  drawn: [(Pick, Pick); 4],
  answers: [(Pick, Pick); 2],
) {
  credits = ["1/4", "1/3", "1/2", "1"]
  lines = drawn.map(((credit, year)) => line("Art", "C", credits[credit], year: 2020 + year))
  var given = Answers {}
  for (at, choice) in answers {
    questions = asked(lines, given)
    question = questions[at % questions.size]
    var fits = question.repeat_fits()
    if question.joining_fit() is some(fit) { fits.insert(0, fit) }
    question.say_same(fits[choice % fits.size], edit given)
  }

  [question] = asked(lines, given) else panic("two courses are left")
  labels = question.repeat_fits().map(fit => fit.label)
  expect Set.of(labels).size == labels.size

  (first, second) = (question.earlier.length(), question.later.length())
  if first == second { return }
  longer = if first > second { question.earlier } else { question.later }
  (whole, length) = (max(first, second), min(first, second))
  for fit in question.repeat_fits() {
    start = fit.shift.abs()
    names =
      names_of_stretch(whole * 12 / one_credit, start * 12 / one_credit, length * 12 / one_credit)
    filling = longer.parts.filter(
      part => part.from - longer.start() == start and part.entry.credit == length
    )
    expect names.any(name => fit.label.starts_with("Repeat of {name}"))
      or fit.label
        == "Repeat of {filling.map(part => "Art ({part.entry.line.when()})").join(" and ")}"
  }
}

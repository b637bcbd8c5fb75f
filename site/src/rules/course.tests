import ./answers { Difference, Placement }
import ./calendar { Term }
import ./fixtures { entries, line }
import ./question
import ./transcript { Line, School }

fn fall() -> Line { line("Chemistry", "B", "1/2", term: :fall) }
fn spring() -> Line { line("Chem I", "A", "1/2", term: :spring, at: 2) }

fn gathered(lines: [Line], given: Answers) -> List<List<Int>> {
  gather(entries(lines), given).map(course => course.line_ids())
}

test "two halves are joined across a move, whichever was entered first" {
  [course] = gather(entries([spring(), fall()]), Answers {}) else panic("they're one course")
  expect course.line_ids() == [2, 1] and course.length() == one_credit
  expect course.spans_schools() and not course.is_repeated()
}

test "a semester is joined to a later trimester" {
  third = Line { ..spring(), school_id: 3, term: :trimester_3, printed_credit: "0.33" }
  expect gather(entries([fall(), third]), Answers {}).map(course => course.length())
    == [one_credit * 5 / 6]
}

test "halves aren't joined if they might be a repeat" {
  pair = each(
    [Line { ..fall(), mark: "F" }, spring()],
    [fall(), Line { ..spring(), year: 2024 }],
    [fall(), Line { ..spring(), term: :fall }],
    [fall(), Line { ..spring(), term: :summer }],
    [fall(), Line { ..spring(), printed_credit: "2/3" }],
    [fall(), Line { ..spring(), title: "Chemistry A" }],
  )
  expect gathered(pair, Answers {}) == [[1], [2]]
}

// The twelfths of the school year that each term takes up. The claims use the calendar's own table,
// so this says it again.
table twelfths(term: Term) -> Str {
  :full_year      => "############"
  :fall           => "######......"
  :spring         => "......######"
  :trimester_1    => "####........"
  :trimester_2    => "....####...."
  :trimester_3    => "........####"
  :trimesters_1_2 => "########...."
  :trimesters_2_3 => "....########"
  :quarter_1      => "###........."
  :quarter_2      => "...###......"
  :quarter_3      => "......###..."
  :quarter_4      => ".........###"
  :summer         => "............"
}

fn school_with(term: Term) -> School {
  calendar = calendar.Calendar.all.first_where(one => one.terms().has(term))
    else panic("some calendar has it")
  School { ..fixtures.school(1), calendar }
}

fn converted(given: Line) -> Converted {
  school_with(given.term).convert(given) catch _ { panic("it converts") }
}

fn half_in(term: Term, mark: Str, id: Int) -> Converted {
  converted(Line { ..fall(), id, term, mark })
}

test "halves are joined for just the terms and grades that README.md gives" {
  for first in Term.all {
    for second in Term.all {
      (a, b) = (twelfths(first), twelfths(second))
      is_before = a.find_last('#') is some(end) and b.find('#') is some(start) and end < start
      is_after = b.find_last('#') is some(end) and a.find('#') is some(start) and end < start
      for mark in ["D-", "P", "IP", "F", "NP", "W"] {
        courses = gather([half_in(first, mark, 1), half_in(second, "B", 2)], Answers {})
        expect (courses.size == 1) == (is_after or (is_before and mark is "D-" | "P" | "IP"))
      }
    }
  }
}

type Pick = Int where 0 <= it <= 5

data DrawnTerm { term: Pick, credit: Pick, is_named: Bool, skips_a_part: Bool }

// Says whether one of their schools has a whole term between these two.
fn has_a_term_between(first: Term, second: Term) -> Bool {
  (school_with(first).calendar.terms() + school_with(second).calendar.terms()).any(term => {
    months = twelfths(term)
    months.find('#') is some(start)
      and (twelfths(first).find_last('#') else 0) < start
      and (months.find_last('#') else 0) < (twelfths(second).find('#') else 0)
  })
}

test "a year's passed terms are one course just if they make a credit or skip nothing" (
  drawn: [DrawnTerm; 4],
) {
  var taken = List<Converted>(), part = 0, named = 0, skips = false
  for one in drawn {
    last = taken.last()?.line.term
    terms = Term.all.filter(
      term => term.from >= (last?.to else 0) and term.to - term.from <= 6 and term != :summer
    )
    if terms.is_empty() { break }
    term = terms.sorted_by(it => it.to)[one.term % terms.size]
    part += 1 + Int(one.skips_a_part and one.is_named)
    skips = skips
      or (one.skips_a_part and one.is_named and named > 0)
      or (last is some(before) and has_a_term_between(before, term))

    // After a second part, a title that names none is asked about for another reason.
    is_named = one.is_named or named > 1
    if is_named { named = part }
    title = if is_named { "Art Part {part}" } else { "Art" }
    printed_credit = ["1/4", "1/4", "1/4", "1/3", "1/2", "1/2"][one.credit]
    taken.push(converted(Line { ..fall(), id: taken.size + 1, title, term, printed_credit }))

    total = taken.sum(entry => entry.credit)
    courses = gather(taken, Answers {})
    expect (courses.size == 1) == (total == one_credit or (total < one_credit and not skips))
    expect courses.map(course => course.id()) == courses.map(course => course.id()).sorted()
  }
}

test "a term between two that were called different doesn't join them" {
  lines = [Term.trimester_1, :trimester_2, :trimester_3].map(
    term => line("Art", "B", "1/3", term: term, at: 3)
  )
  expect gathered(lines, Answers {}) == [[1, 2, 3]]
  expect gathered(lines, Answers { differences: [Difference { sides: [[1], [3]] }] })
    == [[1, 2], [3]]
}

test "a term that names no part doesn't join two that name the same one" {
  lines = [("Art B", Term.trimester_1), ("Art", :trimester_2), ("Art B", :trimester_3)].map(
    ((title, term)) => line(title, "B", "1/3", term: term, at: 3)
  )
  expect gathered(lines, Answers {}) == [[1], [2, 3]]
}

test "titles that name no subject aren't joined, unless one code names them both" {
  (first, second) = each(("ENG101 A", "MTH101 B"), ("ENG101 Honors", "MTH101 Honors"), ("?", "-"))
  expect gathered([Line { ..fall(), title: first }, Line { ..spring(), title: second }], Answers {})
    == [[1], [2]]
}

// The ways to name a course's first part, and its second.
fn part_names(part: Int) -> List<Text> {
  (letter, numeral, word) = [("A", "I", "One"), ("B", "II", "Two")][part - 1]
  (figure, ordinal, season) = [("1st", "First", "Fall"), ("2nd", "Second", "Spring")][part - 1]
  var names: List<Text> = [letter, " {letter}", " {season}", " ({season})"]
  for term in ["Semester", "Term", "Half", "Pt", "Pt.", "Part"] {
    for name in ["{part}", numeral, word] { names.push(" {term} {name}") }
    for name in [figure, ordinal, season] { names.push(" {name} {term}") }
  }

  names
}

type FirstOrSecond = Int where 1 <= it <= 2

data Named { part: FirstOrSecond, way: u8 }

fn Named.title(self, label: Str) -> Text {
  names = part_names(@part)
  "Algebra 1{names[Int(@way) % names.size]}{label}"
}

const labels = ["", " (P)", "(P)", " [P]", " (P/F)", " (H)", " Lab"]

fn titled(first: Str, second: Str) -> List<Course> {
  lines = [Line { ..fall(), title: first }, Line { ..spring(), title: second }]
  gather(entries(lines), Answers {})
}

test "however two titles name their parts, they're joined if it's a first and a second, or else asked" (
  first: Named,
  second: Named,
) {
  for label in labels {
    courses = titled(first.title(label), second.title(label))
    is_next = first.part < second.part
    expect courses.size == 2 - Int(is_next)
    expect question.open_questions(courses, Answers {}).size == 1 - Int(is_next)
  }
}

test "a part looks like its whole course, however it's named" (named: Named) {
  for label in labels {
    expect Title(named.title(label)).looks_like(Title("Algebra I"))
  }
}

test "a part that's taken twice isn't joined, though its titles say in which season" (
  named: Named,
) {
  for label in labels {
    // Of two seasons in one title, the last is its part.
    title = named.title(label)
    if title.contains("Fall") or title.contains("Spring") { continue }
    expect titled("{title} (Fall)", "{title} (Spring)").size == 2
    expect titled("Fall {title}", "Spring {title}").size == 2
  }
}

test "a join can be taken apart" {
  var given = Answers {}
  given.take_apart([1, 2])
  expect gathered([fall(), spring()], given) == [[1], [2]]
}

test "an answer makes lines one course, until one of them is forgotten" {
  lines = [line("Algebra I", "D"), line("Art", "A"), line("Math 1", "B", year: 2024)]
  var given = Answers {}
  given.merge([Placement { line_id: 1, from: 0 }, Placement { line_id: 3, from: 0 }])
  expect gathered(lines, given) == [[1, 3], [2]]
  expect gather(entries(lines), given)[0].is_repeated()
  given.forget(3)
  expect given == Answers {}
}

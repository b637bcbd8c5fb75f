// Schools and lines for the other tests to use.
import unicode
import ./area { Area }
import ./calendar { Term, Year }
import ./course { Course }
import ./grade { Level }
import ./policy { Policy }
import ./question { Question }
import ./record { Record }
import ./report { Report }
import ./scale { Preset }
import ./transcript { Converted, Line, School }

// Each of these prints 1 for a full-year course, and gives letters.
pub fn school(id: Int) -> School {
  School {
    id,
    name: "School {id}",
    place: "",
    calendar: if id == 3 { :trimesters } else { :semesters },
    full_year: 3000,
    scale: Preset.plus_minus.scale(),
  }
}

pub fn line(
  title: Str,
  mark: Str,
  credit: Str = "1",
  year: Year = 2023,
  term: Term = :full_year,
  at: Int = 1,
  level: Level = :regular,
) -> Line {
  Line { id: 0, school_id: at, year, term, title, level, mark, printed_credit: credit }
}

// Converts the lines, and numbers them from 1.
pub fn entries(lines: [Line]) -> List<Converted> {
  List.filled_by(
    lines.size,
    at => school(lines[at].school_id).convert(Line { ..lines[at], id: at + 1 }) catch _ {
      panic("it converts")
    },
  )
}

// A record that's ready to finish, if its lines are. They get the ids from 4 on.
pub fn record_of(lines: [Line]) -> Record {
  var made = Record { student: "Ana", counselor: "Mr. Bell", home_id: 1 }
  for id in 1..=3 { made.put_school(school(id)) }
  for one in lines { made.put_line(one) }
  made
}

// These are lines at the three schools of `transfer`.
pub fn north(title: Str, mark: Str, credit: Str, year: Year, term: Term) -> Line {
  line(title, mark, credit, year: year, term: term, at: 1)
}

pub fn south(title: Str, mark: Str, credit: Str, year: Year, term: Term) -> Line {
  line(title, mark, credit, year: year, term: term, at: 2)
}

pub fn third(title: Str, mark: Str, credit: Str, year: Year, term: Term) -> Line {
  line(title, mark, credit, year: year, term: term, at: 3)
}

// A course at Third in 2026–27, with a mark for each trimester.
pub fn in_trimesters(title: Str, marks: [Str]) -> List<Line> {
  terms = [Term.trimester_1, :trimester_2, :trimester_3]
  List.filled_by(3, at => third(title, marks[at], "0.33", 2026, terms[at]))
}

// A record at North, South and Third, which South sends. South has 100 points, and prints 10 for a
// full-year course. Third has trimesters.
pub fn transfer(lines: [Line]) -> Record {
  var made = Record { student: "Ana", counselor: "Mr. Bell", home_id: 2 }
  made.put_school(School { ..school(1), name: "North" })
  made.put_school(School {
    ..school(2),
    name: "South",
    full_year: 30000,
    scale: Preset.percent.scale(),
  })

  made.put_school(School { ..school(3), name: "Third" })
  for one in lines { made.put_line(one) }
  made
}

pub fn sent_by_third(lines: [Line]) -> Record { Record { ..transfer(lines), home_id: 3 } }

pub fn ticked(given: Record) -> Record { Record { ..given, has_shorter_table: true } }

// A D at North in the fall, and a B in the spring, which is at South if she `has_moved`.
pub fn halves(fall: Str, spring: Str, has_moved: Bool = false) -> Record {
  second = if has_moved {
    south(spring, "85", "5", 2023, :spring)
  } else {
    north(spring, "B", "0.5", 2023, :spring)
  }

  sent_by_third([north(fall, "D", "0.5", 2023, :fall), second])
}

// A D for a full year at North, and a B for the next at South.
pub fn two_years(first: Str, second: Str) -> Record {
  transfer([north(first, "D", "1", 2023, :full_year), south(second, "85", "10", 2024, :full_year)])
}

// Three courses that were each taken in terms at one school, and one that a move cut in half.
pub fn in_terms() -> Record {
  transfer([
    north("English 9", "A", "0.5", 2023, :fall),
    north("English 9", "B", "0.5", 2023, :spring),
    north("Algebra I", "B", "0.5", 2023, :fall),
    north("Algebra I", "C", "0.5", 2023, :spring),
    third("Chemistry", "B", "0.33", 2026, :trimester_1),
    third("Chemistry", "B", "0.33", 2026, :trimester_2),
    third("Chemistry", "B", "0.33", 2026, :trimester_3),
    north("Geometry", "B", "0.5", 2024, :fall),
    south("Geometry", "85", "5", 2024, :spring),
  ])
}

// Two courses in halves, sent by Third. Only English 9 has the same grade in both.
pub fn two_in_halves() -> Record {
  sent_by_third([
    north("English 9", "A", "0.5", 2023, :fall),
    north("Algebra I", "B", "0.5", 2023, :fall),
    north("English 9", "A", "0.5", 2023, :spring),
    north("Algebra I", "B+", "0.5", 2023, :spring),
  ])
}

// Three courses that each have a suggestion. Two get extra points, and one of those is academic.
pub fn with_honors() -> Record {
  lines = [
    line("AP Biology", "95", "10", year: 2024, at: 2, level: :advanced),
    line("English 9", "B"),
    line("Honors Band", "A", level: :honors),
  ]
  Record { ..transfer(lines), policy: Policy { weighting: :everywhere } }
}

// The same as `sent_by_third`, with each line tagged.
pub fn tagged(lines: [(Line, Area)]) -> Record {
  var made = sent_by_third(lines.map(one => one.0))
  for at, (_, area) in lines { made.subjects.tag([4 + at], area) }
  made
}

// Gives the first of the page's choices of a repeat, for the courses that have these two lines.
pub fn call_a_repeat(edit made: Record, line_ids: [Int]) {
  courses = Report(made).courses.filter(one => one.line_ids().any(id => line_ids.has(id)))
  [earlier, later] = courses else panic("they're in two courses")
  asked = Question { earlier, later }
  asked.say_same(asked.repeat_fits()[0], edit made.answers)
}

// Five courses in five areas, among them a repeat, a Pass and a half.
pub fn five_courses() -> Record {
  var made = tagged([
    (line("English 9", "A"), :english),
    (line("Algebra I", "D"), :math),
    (line("Band", "A"), :arts),
    (south("Algebra I", "85", "10", 2024, :full_year), :math),
    (south("Biology", "P", "10", 2024, :full_year), :science),
    (south("PE", "95", "5", 2024, :fall), :pe_and_health),
  ])
  call_a_repeat(edit made, [5, 7])
  made
}

// A repeat whose two lines are tagged with different areas.
pub fn disputed() -> Record {
  var made = tagged([
    (line("Statistics", "C"), :math),
    (south("Data Science", "85", "10", 2024, :full_year), :science),
  ])
  call_a_repeat(edit made, [4, 5])
  made
}

// Any two numbers pick two different courses to ask about.
pub fn pair(courses: [Course], a: Int, b: Int) -> Question {
  require courses.size >= 2

  first = a % courses.size
  second = (first + 1 + b % (courses.size - 1)) % courses.size
  Question { earlier: courses[min(first, second)], later: courses[max(first, second)] }
}

// Any word that has three digits in a row.
pub data CatalogCode { before: Text, number: u16, after: Text }

pub fn CatalogCode.put_before(self, title: Str) -> Text {
  word = unicode.words("{@before}{Int(@number).zero_pad(3)}{@after}").join("")
  "{word} {title}"
}

// Draws whole records, and checks their printed rows against a plain model.
import ./calendar { Term }
import ./fixtures { line, record_of }
import ./policy { Policy }
import ./record { Record }
import ./report { CountedLine, Report }
import ./stay { stays_of }

type Pick = Int where 0 <= it <= 5

data DrawnLine { title: Pick, mark: Pick, term: Pick, oddity: Pick }
data Drawn { policy: Policy, lines: [DrawnLine; 7], answers: [Pick; 4] }

// The lines are short and mostly alike, so that many are one course, and differ in just one thing.
fn Drawn.record(self) -> Record {
  var made = Record { ..record_of([]), policy: @policy, has_shorter_table: true }
  for one in @lines {
    made.put_line(
      line(
        ["Latin", "Latin", "Latin A", "Latin B", "Band", "Band"][one.title],
        ["B", "B", "B", "B+", "P", "CR"][one.mark],
        ["0.25", "1/4"][one.term % 2],
        year: if one.oddity == 3 { 2024 } else { 2023 },
        term: [Term.fall, :spring, :fall, :spring, :full_year, :summer][one.term],
        at: if one.oddity == 4 { 2 } else { 1 },
        level: if one.oddity == 5 { :honors } else { :regular },
      )
    )
  }

  for choice in @answers {
    asked = Report(made).questions.first() else break
    fits = asked.repeat_fits()
    asked.say_same(
      if choice < 5 { asked.joining_fit() else fits[0] } else { fits[0] },
      edit made.answers,
    )
  }

  made
}

fn belong_together(made: Report, a: CountedLine, b: CountedLine) -> Bool {
  if a == b { return true }
  (x, y) = (a.entry.line, b.entry.line)
  if (x.school_id, x.year, x.level) != (y.school_id, y.year, y.level) { return false }
  if a.entry.grade != b.entry.grade { return false }

  made.courses.any(whole => {
    var reached = 0, has_overlap = false
    for part in whole.parts.sorted_by(one => one.from) {
      if part.from < reached { has_overlap = true }
      reached = part.from + part.entry.credit
    }

    whole.line_ids().has(x.id) and whole.line_ids().has(y.id) and not has_overlap
  })
}

fn ids_by_row(made: Report) -> List<List<Int>> {
  table = stays_of(made).flat_map(stay => stay.rows)
  table.map(row => row.lines.map(one => one.id()))
}

test "each line moves up to the first in the long table that it belongs with" (drawn: Drawn) {
  given = drawn.record()
  (made, long) = (Report(given), Report(Record { ..given, has_shorter_table: false }))
  in_order = stays_of(long).flat_map(stay => stay.rows.map(row => row.lines[0]))
  expect in_order.size == long.counted_lines.size

  var expected = List<List<Int>>()
  for counted in in_order {
    mates = in_order.filter(other => belong_together(long, counted, other))
    if mates[0] == counted { expected.push(mates.map(one => one.id())) }
  }

  expect ids_by_row(made) == expected
}

// A college that reads "0.5 + 0.5" beside a passing grade takes it that both halves counted.
test "a shared row hides no line that lost credit or weight to a repeat" (drawn: Drawn) {
  made = Report(drawn.record())
  for row in stays_of(made).flat_map(stay => stay.rows) {
    if row.lines.size == 1 { continue }
    taken = row.lines.sum(one => one.entry.credit)
    is_averaged = made.record.policy.averages(row.lines[0].attempt)
    expect row.earned() == taken and row.weight() == if is_averaged { taken } else { 0 }
  }
}

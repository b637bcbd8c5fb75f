// The rows of the printed table of courses. In the shorter table, one can stand for several lines.
import ./calendar { Year }
import ./grade { Grade, Level }
import ./notes { Note }
import ./report { Report, Row }

pub data PrintedRow { lines: List<Row> } where lines.size > 0

// Lines are printed as one row if they have the same slot. `course` is a position in the report's
// courses.
type Slot =
  | own(line_id: Int)
  | shared(course: Int, school_id: Int, year: Year, level: Level, grade: Grade)

fn slot_of(report: Report, row: Row) -> Slot {
  if not report.record.has_shorter_table { return :own(row.id()) }
  at = report.courses.find_where(one => one.parts.any(part => part.id() == row.id()))
    else panic("every row is in a course")
  if report.courses[at].is_repeated() { return :own(row.id()) }

  line = row.entry.line
  :shared(at, line.school_id, line.year, line.level, row.entry.grade)
}

// Takes some of the report's rows in the order of the table. Each printed row stands where its
// first line stood.
pub fn printed_rows(report: Report, rows: [Row]) -> List<PrintedRow> {
  rows.group_by(row => slot_of(report, row)).values().map(lines => PrintedRow { lines })
}

pub fn PrintedRow.id(self) -> Int { @lines[0].id() }
pub fn PrintedRow.grade(self) -> Grade { @lines[0].entry.grade }
pub fn PrintedRow.earned(self) -> Int { @lines.sum(row => row.earned) }
pub fn PrintedRow.weight(self) -> Int { @lines.sum(row => row.weight) }

pub fn PrintedRow.titles(self) -> List<Text> { each_once(@lines.map(row => row.entry.line.title)) }

pub fn PrintedRow.terms(self) -> List<Text> {
  each_once(@lines.map(row => Text(row.entry.line.term.label)))
}

// An 85 and an 86 can both be a B. Neither may be lost, nor which line had which.
pub fn PrintedRow.marks(self) -> List<Text> {
  marks = @lines.map(row => row.entry.line.mark)
  if marks.all(mark => mark == marks[0]) { [marks[0]] } else { marks }
}

pub fn PrintedRow.credits(self) -> List<Text> { @lines.map(row => row.entry.line.printed_credit) }

pub fn PrintedRow.notes_among(self, notes: [Note]) -> List<Note> {
  notes.filter(note => @lines.any(row => note.line_ids.has(row.id())))
}

fn each_once(texts: [Text]) -> List<Text> {
  var kept = List<Text>()
  for text in texts { kept.push_unique(text) }
  kept
}

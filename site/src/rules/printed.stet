// The rows of the printed table of courses. In the shorter table, one can stand for several lines.
import ./calendar { Year }
import ./grade { Grade, Level }
import ./notes { Note }
import ./printed_guarantees { are_alike, may_share_a_row, must_share_a_row }
import ./report { Report, Row }
import ./texts { each_once }

pub data PrintedRow { lines: List<Row> } where lines.size > 0

// Lines are printed as one row if they have the same slot.
data Slot { owner: Owner, school_id: Int, year: Year, level: Level, grade: Grade }

// `at` is a position in the report's courses.
type Owner = line(id: Int) | course(at: Int)

fn slot_of(report: Report, row: Row) -> Slot {
  line = row.entry.line
  Slot {
    owner: owner_of(report, line.id),
    school_id: line.school_id,
    year: line.year,
    level: line.level,
    grade: row.entry.grade,
  }
}

fn owner_of(report: Report, line_id: Int) -> Owner {
  if report.record.has_shorter_table
      and report.find_course(line_id) is some(at)
      and not report.courses[at].is_repeated() {
    return :course(at)
  }

  :line(line_id)
}

// Takes the report's rows in the order of the table. Each printed row stands where its first line
// stood.
pub fn printed_rows(report: Report, rows: [Row]) -> List<PrintedRow> {
  claim every row: Row {
    result.sum(one => one.lines.count_of(row)) == rows.count_of(row)
  }

  claim every one in result { one.follows_the_rule(report, rows) }

  groups = rows.group_by(row => slot_of(report, row))
  printed = groups.values().map(lines => PrintedRow { lines })
  prove every row: Row {
    printed.sum(one => one.lines.count_of(row)) == rows.count_of(row)
  } by {
    sum_by_groups(rows, one => slot_of(report, one), groups, one => Int(one == row))
    counts_as_a_sum(rows, row)
    prove every entry in groups.entry_list() {
      entry.value.count_of(row) == entry.value.sum(one => Int(one == row))
    } by {
      counts_as_a_sum(entry.value, row)
    }

    sum_same(
      groups.entry_list(),
      entry => entry.value.count_of(row),
      entry => entry.value.sum(one => Int(one == row)),
    )
    prove printed.sum(one => one.lines.count_of(row))
      == groups.entry_list().sum(entry => entry.value.count_of(row))
  }

  prove every a in rows {
    every b in rows {
      if slot_of(report, a) == slot_of(report, b) {
        are_alike(a, b) and (a.id() == b.id() or may_share_a_row(report, a, b))
      } else {
        not must_share_a_row(report, a, b)
      }
    }
  } by {
    slots_follow_the_rule(report, a, b)
  }

  printed
}

proof fn counts_as_a_sum(rows: [Row], row: Row) {
  claim rows.count_of(row) == rows.sum(one => Int(one == row))
}

proof fn slots_follow_the_rule(report: Report, a: Row, b: Row) {
  claim if slot_of(report, a) == slot_of(report, b) {
    are_alike(a, b) and (a.id() == b.id() or may_share_a_row(report, a, b))
  } else {
    not must_share_a_row(report, a, b)
  }
}

// Its lines all belong on one row, and none of the other rows belongs with them.
pub spec fn PrintedRow.follows_the_rule(self, report: Report, rows: [Row]) -> Bool {
  every a in @lines {
    (every b in @lines {
      are_alike(a, b) and (a.id() == b.id() or may_share_a_row(report, a, b))
    }) and every b in rows { @lines.has(b) or not must_share_a_row(report, a, b) }
  }
}

pub fn PrintedRow.id(self) -> Int { @lines[0].id() }
pub fn PrintedRow.grade(self) -> Grade { @lines[0].entry.grade }

// The claims on these two tie what's printed to the sums in `the_table_adds_up`.
pub fn PrintedRow.earned(self) -> Int {
  claim result == @lines.sum(row => row.earned)

  @lines.sum(row => row.earned)
}

pub fn PrintedRow.weight(self) -> Int {
  claim result == @lines.sum(row => row.weight)

  @lines.sum(row => row.weight)
}

pub fn PrintedRow.titles(self) -> List<Text> { each_once(@lines.map(row => row.entry.line.title)) }

pub fn PrintedRow.terms(self) -> List<Text> {
  each_once(@lines.map(row => Text(row.entry.line.term.label)))
}

// An 85 and an 86 can both be a B. Neither may be lost, nor which line had which.
pub fn PrintedRow.marks(self) -> List<Text> {
  claim result.size == 1 or result.size == @lines.size
  claim every at, row in @lines {
    result[if result.size == 1 { 0 } else { at }] == row.entry.line.mark
  }

  marks = @lines.map(row => row.entry.line.mark)
  if marks.all(mark => mark == marks[0]) { [marks[0]] } else { marks }
}

pub fn PrintedRow.credits(self) -> List<Text> { @lines.map(row => row.entry.line.printed_credit) }

pub fn PrintedRow.notes_among(self, notes: [Note]) -> List<Note> {
  // No line loses a note, and no note is repeated or belongs to another row.
  claim every note: Note {
    is_own = any row in @lines { note.line_ids.has(row.id()) }
    result.count_of(note) == if is_own { notes.count_of(note) } else { 0 }
  }

  notes.filter(note => @lines.any(row => note.line_ids.has(row.id())))
}

// The rows of the printed table of courses. In the shorter table, one can stand for several lines.
import ./calendar { Year }
import ./grade { Grade, Level }
import ./notes { Note }
import ./printed_guarantees { are_alike, may_share_a_row, must_share_a_row }
import ./report { CountedLine, Report }
import ./texts { each_once }

pub data PrintedRow { lines: List<CountedLine> } where lines.size > 0

// Lines are printed as one row if they have the same slot.
data Slot { owner: Owner, school_id: Int, year: Year, level: Level, grade: Grade }

// `at` is a position in the report's courses.
type Owner = line(id: Int) | course(at: Int)

fn slot_of(report: Report, counted: CountedLine) -> Slot {
  line = counted.entry.line
  Slot {
    owner: owner_of(report, line.id),
    school_id: line.school_id,
    year: line.year,
    level: line.level,
    grade: counted.entry.grade,
  }
}

fn owner_of(report: Report, line_id: Int) -> Owner {
  if report.record.has_shorter_table
      and report.find_course(line_id) is some(at)
      and not report.courses[at].is_repeated() {
    return :course(at)
  }

  :line(line_id)
}

// Takes the report's lines in the order of the table. Each printed row stands where its first line
// stood.
pub fn printed_rows(report: Report, lines: [CountedLine]) -> List<PrintedRow> {
  claim every counted: CountedLine {
    result.sum(one => one.lines.count_of(counted)) == lines.count_of(counted)
  }

  claim every one in result { one.follows_the_rule(report, lines) }

  groups = lines.group_by(one => slot_of(report, one))
  printed = groups.values().map(group => PrintedRow { lines: group })
  prove every counted: CountedLine {
    printed.sum(one => one.lines.count_of(counted)) == lines.count_of(counted)
  } by {
    sum_by_groups(lines, one => slot_of(report, one), groups, one => Int(one == counted))
    counts_as_a_sum(lines, counted)
    prove every entry in groups.entry_list() {
      entry.value.count_of(counted) == entry.value.sum(one => Int(one == counted))
    } by {
      counts_as_a_sum(entry.value, counted)
    }

    sum_same(
      groups.entry_list(),
      entry => entry.value.count_of(counted),
      entry => entry.value.sum(one => Int(one == counted)),
    )
    prove printed.sum(one => one.lines.count_of(counted))
      == groups.entry_list().sum(entry => entry.value.count_of(counted))
  }

  prove every a in lines {
    every b in lines {
      if slot_of(report, a) == slot_of(report, b) {
        are_alike(a, b) and (a.id() == b.id() or may_share_a_row(report, a, b))
      } else {
        not must_share_a_row(report, a, b)
      }
    }
  } by {
    slots_follow_the_rule(report, a, b)
  }

  printed
}

proof fn counts_as_a_sum(lines: [CountedLine], counted: CountedLine) {
  claim lines.count_of(counted) == lines.sum(one => Int(one == counted))
}

proof fn slots_follow_the_rule(report: Report, a: CountedLine, b: CountedLine) {
  claim if slot_of(report, a) == slot_of(report, b) {
    are_alike(a, b) and (a.id() == b.id() or may_share_a_row(report, a, b))
  } else {
    not must_share_a_row(report, a, b)
  }
}

// Its lines all belong on one row, and none of the other lines belongs with them.
pub spec fn PrintedRow.follows_the_rule(self, report: Report, lines: [CountedLine]) -> Bool {
  every a in @lines {
    (every b in @lines {
      are_alike(a, b) and (a.id() == b.id() or may_share_a_row(report, a, b))
    }) and every b in lines { @lines.has(b) or not must_share_a_row(report, a, b) }
  }
}

pub fn PrintedRow.id(self) -> Int { @lines[0].id() }
pub fn PrintedRow.grade(self) -> Grade { @lines[0].entry.grade }

// The claims on these two tie what's printed to the sums in `the_table_adds_up`.
pub fn PrintedRow.earned(self) -> Int {
  claim result == @lines.sum(one => one.earned)

  @lines.sum(one => one.earned)
}

pub fn PrintedRow.weight(self) -> Int {
  claim result == @lines.sum(one => one.weight)

  @lines.sum(one => one.weight)
}

pub fn PrintedRow.titles(self) -> List<Text> { each_once(@lines.map(one => one.entry.line.title)) }

pub fn PrintedRow.terms(self) -> List<Text> {
  each_once(@lines.map(one => Text(one.entry.line.term.label)))
}

// An 85 and an 86 can both be a B. Neither may be lost, nor which line had which.
pub fn PrintedRow.marks(self) -> List<Text> {
  claim result.size == 1 or result.size == @lines.size
  claim every at, counted in @lines {
    result[if result.size == 1 { 0 } else { at }] == counted.entry.line.mark
  }

  marks = @lines.map(one => one.entry.line.mark)
  if marks.all(mark => mark == marks[0]) { [marks[0]] } else { marks }
}

pub fn PrintedRow.credits(self) -> List<Text> { @lines.map(one => one.entry.line.printed_credit) }

pub fn PrintedRow.notes_among(self, notes: [Note]) -> List<Note> {
  // No line loses a note, and no note is repeated or belongs to another row.
  claim every note: Note {
    is_own = any counted in @lines { note.line_ids.has(counted.id()) }
    result.count_of(note) == if is_own { notes.count_of(note) } else { 0 }
  }

  notes.filter(note => @lines.any(one => note.line_ids.has(one.id())))
}

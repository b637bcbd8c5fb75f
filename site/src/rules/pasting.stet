// Reads the lines of a transcript that have been copied from a spreadsheet or a document.
import unicode
import ./grade { Level }
import ./title { without_code }
import ./transcript { Line, School }

// Each row has a title, a grade and a credit.
pub type Paste { pub readonly text: Text }

pub fn Paste.new(text: Str) -> Paste { Paste { text } }

// `heading` gives the school, the year and the term.
pub fn Paste.lines(self, heading: Line) -> List<Line> {
  @text.lines().filter(row => not row.is_blank()).map(row => read_line(row, heading))
}

pub fn Paste.can_be_added(self, school: School, heading: Line) -> Bool {
  lines = @lines(heading)
  not lines.is_empty() and lines.all(line => school.problem_with(line) is none)
}

// A title can have any number of words, so a row is read from its end.
fn read_line(row: Str, heading: Line) -> Line {
  separator = if row.has('\t') { "\t" } else { " " }
  cells = row.split_text(separator)
    .list()
    .map(cell => unicode.trim(cell))
    .filter(cell => not cell.is_empty())
  if cells.size < 3 {
    return Line { ..heading, title: cells.join(" "), mark: "", printed_credit: "" }
  }

  grade_at = cells.size - 2
  title = cells[..grade_at].join(" ")
  Line {
    ..heading,
    title,
    level: level_of(title),
    mark: cells[grade_at],
    printed_credit: cells[grade_at + 1],
  }
}

// IB only counts at the start, since "Algebra IB" is the second half of Algebra I.
fn level_of(title: Str) -> Level {
  words = " {without_code(title).lower_ascii().replace("(", " ").replace(")", " ")} "
  if words.starts_with(" ap ") or words.starts_with(" ib ") { return :advanced }
  if words.contains(" honors ") { :honors } else { :regular }
}

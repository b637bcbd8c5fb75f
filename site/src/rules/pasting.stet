// Reads the lines of a transcript that have been copied from a spreadsheet or a document.
import unicode
import ./grade { Level }
import ./scale
import ./title { without_code }
import ./title_words
import ./transcript { Line, School }

// Each row has a title, a grade and a credit. A tick says that the course was really failed.
pub data PastedRow { text: Text, is_ticked: Bool }

pub type Paste { pub readonly text: Text, pub readonly rows: List<PastedRow> }

pub fn Paste.new(text: Str) -> Paste {
  claim every row in result.rows { not row.is_ticked }

  rows = text.lines().filter(row => not row.is_blank())
  Paste { text, rows: rows.map(row => PastedRow { text: row, is_ticked: false }) }
}

// Only the rows above and below what has changed keep their ticks.
pub fn Paste.retype(edit self, text: Str) {
  claim every row in @rows { not row.is_ticked or (old @rows).has(row) }

  (was, now) = (@rows, Paste(text).rows)
  most = min(was.size, now.size)
  var above = 0, below = 0
  while above < most and was[above].text == now[above].text { above += 1 }
  while above + below < most and was[was.size - 1 - below].text == now[now.size - 1 - below].text {
    below += 1
  }

  self = Paste { text, rows: was[..above] + now[above..now.size - below] + was[was.size - below..] }
}

pub fn Paste.tick(edit self, at: Int, is_ticked: Bool) { @rows[at].is_ticked = is_ticked }

// `heading` gives the school, the year and the term.
pub fn Paste.lines(self, heading: Line) -> List<Line> {
  @rows.map(row => read_line(row.text, heading))
}

// A credit, or the number in "English 10", can be taken for the mark, and a row can't show that it
// was. Such a number is low, so it's usually a failing one.
pub fn needs_tick(school: School, line: Line) -> Bool {
  scale.is_number(line.mark) and school.scale.band_for(line.mark)?.grade is some(:f | :no_pass)
}

pub fn Paste.can_be_added(self, school: School, heading: Line) -> Bool {
  // No number is added as a failure on the page's own word.
  claim if result {
    every at, line in @lines(heading) {
      every band in school.scale.bands {
        if scale.is_number(line.mark) and band.holds(line.mark) and band.grade is :f | :no_pass {
          @rows[at].is_ticked
        }
      }
    }
  }

  not @rows.is_empty() and @rows.all(row => {
    line = read_line(row.text, heading)
    school.problem_with(line) is none and (row.is_ticked or not needs_tick(school, line))
  })
}

// A title can have any number of words, so a row is read from its end.
fn read_line(row: Str, heading: Line) -> Line {
  separator = if row.has('\t') { "\t" } else { " " }
  cells = row.split_text(separator)
    .list()
    .map(cell => unicode.trim(cell))
    .filter(cell => not cell.is_empty())
  if cells.size < 3 {
    return Line { ..heading, title: cells.join(" "), mark: "", printed_credit: "" }
  }

  grade_at = cells.size - 2
  title = cells[..grade_at].join(" ")
  Line {
    ..heading,
    title,
    level: level_of(title),
    mark: cells[grade_at],
    printed_credit: cells[grade_at + 1],
  }
}

// IB only counts at the start, since "Algebra IB" is the second half of Algebra I.
fn level_of(title: Str) -> Level {
  words = title_words.for_level(without_code(title))
  for at, word in words {
    is_ap = word == "ap" or (word == "advanced" and words.get(at + 1) == "placement")
    if is_ap and (at == 0 or words[at - 1] != "pre") { return :advanced }
  }

  if words.first() == "ib" { return :advanced }
  if words.any(word => word is "honors" | "hon" | "h") { :honors } else { :regular }
}

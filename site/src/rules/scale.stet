// A school's grading scale, which says what each mark on its transcripts converts to.
import json { Json }
import unicode
import ./grade { Grade }

// `marks` is as the counselor typed it, such as "90-100" or "P, CR".
pub data Band { grade: Grade, marks: Text }
pub data Scale { bands: List<Band> }
pub Scale is Json

type Score = Decimal(3)

// A mark on a transcript, or one item of a band. A single number is a range from itself to itself.
type Mark = word(Text) | range(low: Score, high: Score)

fn read_mark(text: Str) -> Mark {
  claim if result is :range(low, high) { low <= high }

  plain = unicode.lower(unicode.trim(text)).replace("–", "-").replace("−", "-")
  (first, second) = plain.cut('-')
  if read_score(first) is some(from) and read_score(second else first) is some(to) {
    return :range(min(from, to), max(from, to))
  }

  :word(plain)
}

pub fn is_number(printed: Str) -> Bool { read_mark(printed) is :range(_, _) }

// A sign would make "+1" a number, and on some scales that's a mark of its own.
fn read_score(text: Str) -> Score? {
  if text.has('+') or text.has('-') { return none }
  Score.read(text.replace("%", "").replace(",", ".").trim())
}

fn Band.items(self) -> List<Mark> {
  claim every item in result {
    if item is :range(low, high) { low <= high }
  }

  @marks.split(',').list().filter(item => not item.is_blank()).map(read_mark)
}

fn Mark.includes(self, other: Mark) -> Bool {
  if self is :range(low, high) and other is :range(from, to) { return low <= from and to <= high }
  self == other
}

fn Mark.overlaps(self, other: Mark) -> Bool {
  if self is :range(low, high) and other is :range(from, to) { return low <= to and from <= high }
  self == other
}

fn Band.includes(self, mark: Mark) -> Bool { @items().any(item => item.includes(mark)) }

// Says whether one of the band's items is the printed word, or has the printed number within its
// ends. If a range was printed, it has to have both ends of that.
pub spec fn Band.holds(self, printed: Str) -> Bool {
  mark = read_mark(printed)
  any item in @items() {
    match (item, mark) {
      (:word(listed), :word(word)) => listed == word
      (:range(low, high), :range(from, to)) => low <= from <= high and low <= to <= high
      else => false
    }
  }
}

// This band holds the mark, and no other does.
pub spec fn Scale.puts(self, printed: Str, band: Band) -> Bool {
  @bands.has(band) and band.holds(printed) and @count_holding(printed) == 1
}

pub spec fn Scale.count_holding(self, printed: Str) -> Int {
  @bands.count(band => band.holds(printed))
}

// Returns the one band that has this mark. It never guesses, so a mark that's in two bands, or
// between them, has none.
pub fn Scale.band_for(self, printed: Str) -> Band? {
  claim if result is some(band) { @puts(printed, band) }
  claim (result is none) == (@count_holding(printed) != 1)

  mark = read_mark(printed)
  prove every band in @bands { band.includes(mark) == band.holds(printed) }
  [band] = @bands.filter(other => other.includes(mark)) else return none
  band
}

spec fn share_a_mark(a: Band, b: Band) -> Bool {
  any x in a.items() {
    any y in b.items() {
      match (x, y) {
        (:word(one), :word(other)) => one == other
        (:range(low, high), :range(from, to)) => max(low, from) <= min(high, to)
        else => false
      }
    }
  }
}

// Returns two grades that share a mark, if there are any.
pub fn Scale.clash(self) -> (Grade, Grade)? {
  claim (result is none) == every b in 0..@bands.size {
    every a in 0..b { not share_a_mark(@bands[a], @bands[b]) }
  }

  for at, band in @bands {
    for earlier in @bands[..at] {
      if band.items().any(a => earlier.items().any(b => a.overlaps(b))) {
        return (earlier.grade, band.grade)
      }
    }
  }

  none
}

pub fn Scale.used_bands(self) -> List<Band> { @bands.filter(band => not band.marks.is_blank()) }

// Scales to start from. `letters` has the marks for each grade from A+ down to F.
pub table Preset | label: Str              | letters: Str {
  plus_minus     | "Letters with + and −"  | "A+|A|A-|B+|B|B-|C+|C|C-|D+|D|D-|F"
  whole_letters  | "Letters A to F"        | "|A|||B|||C|||D||F"
  percent        | "100 points, 60 passes" | "97-100|93-96|90-92|87-89|83-86|80-82|77-79|73-76|70-72|67-69|63-66|60-62|0-59"
  seventy        | "100 points, 70 passes" | "|90-100|||80-89|||70-79|||||0-69"
  four_levels    | "Levels 1 to 4"         | "|4||3.5|3||2.5|2|||1.5||0-1"
  seven_levels   | "Levels 1 to 7"         | "7|6|||5|||4|||3||1-2"
  twenty         | "20 points"             | "16-20|14-15.99||13-13.99|12-12.99|11-11.99||10-10.99|||8-9.99||0-7.99"
}

const ungraded_marks = "P, CR, S|NP, NC, U|IP, I|W"

pub fn Preset.scale(self) -> Scale {
  all_marks = "{@letters}|{ungraded_marks}"
  marks = all_marks.split('|').list()
  Scale { bands: Grade.all.map(grade => Band { grade, marks: marks[Int(grade)] }) }
}

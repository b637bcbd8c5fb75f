import ./fixtures { CatalogCode, line }
import ./scale { Preset }

fn pasted(text: Str) -> List<Text> {
  Paste(text)
    .lines(line("", ""))
    .map(one => "{one.title}|{one.mark}|{one.printed_credit}|{one.level.name}")
}

test "rows are read from a spreadsheet or from plain text" {
  expect pasted("AP Biology\tNot yet\t1 1/2\r\n\n  Algebra IB   88  0.5\nChemistry (Honors) A- 5\n")
    == [
      "AP Biology|Not yet|1 1/2|advanced",
      "Algebra IB|88|0.5|regular",
      "Chemistry (Honors)|A-|5|honors",
    ]
}

test "a row that's too short is kept, to be refused where it can be seen" {
  expect pasted("Art A") == ["Art A|||regular"]
}

test "a catalog code is kept in a row's title, and changes nothing else" (code: CatalogCode) {
  for title in ["AP Biology", "IB History", "Algebra IB", "Honors Art", "Art"] {
    for gap in [" ", "\t"] {
      row = "{title}{gap}95{gap}5"
      plain = read_line(row, line("", ""))
      expect read_line(code.put_before(row), line("", ""))
        == Line { ..plain, title: code.put_before(title) }
    }
  }
}

type Small = Int where 1 <= it <= 12

// Any of these may stand in a row of a transcript, though none is a grade.
fn figures(number: Small) -> List<Text> {
  ["{number}", "{number}.0", "0.{number}", "{number} 1/2", "0,{number}", "{number}%"]
}

test "whatever cells it lacks or has to spare, a paste fails nobody who failed nothing" (
  preset: Preset,
  level: Small,
  credit: Small,
) {
  school = School { ..fixtures.school(1), full_year: 30000, scale: preset.scale() }
  (top, _) = school.scale.used_bands()[0].marks.cut('-')
  var rows: List<Text> = ["English {level} {credit}"]
  for spare in figures(level) {
    rows.extend(["Biology {top} {spare} {credit}", "Biology {top} {credit} {spare}"])
  }

  for row in rows + rows.map(one => one.replace(" ", "\t")) {
    paste = Paste(row)
    if paste.can_be_added(school, line("", "")) {
      expect school.convert(paste.lines(line("", ""))[0]).grade != :f
    }
  }
}

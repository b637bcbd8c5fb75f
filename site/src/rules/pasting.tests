import ./fixtures { CatalogCode, line }
import ./scale { Preset }

fn pasted(text: Str) -> List<Text> {
  Paste(text)
    .lines(line("", ""))
    .map(one => "{one.title}|{one.mark}|{one.printed_credit}|{one.level.name}")
}

test "rows are read from a spreadsheet or from plain text" {
  expect pasted("AP Biology\tNot yet\t1 1/2\r\n\n  Algebra IB   88  0.5\nChemistry (Honors) A- 5\n")
    == [
      "AP Biology|Not yet|1 1/2|advanced",
      "Algebra IB|88|0.5|regular",
      "Chemistry (Honors)|A-|5|honors",
    ]
}

test "a row that's too short is kept, to be refused where it can be seen" {
  expect pasted("Art A") == ["Art A|||regular"]
}

test "a catalog code is kept in a row's title, and changes nothing else" (code: CatalogCode) {
  for title in ["AP Biology", "IB History", "Algebra IB", "Honors Art", "Art"] {
    for gap in [" ", "\t"] {
      row = "{title}{gap}95{gap}5"
      plain = read_line(row, line("", ""))
      expect read_line(code.put_before(row), line("", ""))
        == Line { ..plain, title: code.put_before(title) }
    }
  }
}

type Small = Int where 1 <= it <= 12

// Any of these may stand in a row of a transcript, though none is a grade.
fn figures(number: Small) -> List<Text> {
  ["{number}", "{number}.0", "0.{number}", "{number} 1/2", "0,{number}", "{number}%"]
}

test "whatever cells it lacks or has to spare, a paste fails nobody who failed nothing" (
  preset: Preset,
  level: Small,
  credit: Small,
) {
  school = School { ..fixtures.school(1), full_year: 30000, scale: preset.scale() }
  (top, _) = school.scale.used_bands()[0].marks.cut('-')
  var rows: List<Text> = ["English {level} {credit}"]
  for spare in figures(level) {
    rows.extend(["Biology {top} {spare} {credit}", "Biology {top} {credit} {spare}"])
  }

  for row in rows + rows.map(one => one.replace(" ", "\t")) {
    paste = Paste(row)
    if paste.can_be_added(school, line("", "")) {
      expect school.convert(paste.lines(line("", ""))[0]).grade != :f
    }
  }
}

test "a tick stays with its own row, and only while that's unchanged" {
  (text, ticks) = each(
    ("Art 50 5\nArt 50 5\nBand 40 5", [false, true, false]),
    ("Art 90 5\nArt 50 5\nBand 40 5", [false, true, false]),
    ("Art 50 5\nArt 50 10\nBand 40 5", [false, false, false]),
    ("Gym 30 5\n\nArt 50 5\nArt 50 5", [false, false, false]),
    ("Art 50 5\nArt 50 5\nArt 50 5", [false, true, false]),
  )
  var paste = Paste("Art 50 5\nArt 50 5\nBand 40 5")
  paste.tick(1, true)
  paste.retype(text)
  expect paste.rows.map(row => row.is_ticked) == ticks
}

test "each failing number needs a tick of its own, wherever other rows are put in" {
  school = School { ..fixtures.school(1), scale: Preset.percent.scale() }
  var paste = Paste("Art 50 1")
  paste.tick(0, true)
  paste.retype("Band 90 1\nArt 50 1")
  expect paste.can_be_added(school, line("", ""))
  paste.retype("Band 90 1\nArt 50 1\nArt 50 1")
  expect not paste.can_be_added(school, line("", ""))
  paste.tick(2, true)
  expect paste.can_be_added(school, line("", ""))
}

// Each is how a title may be marked, and the level that this gives.
const markings: List<(Text, Level)> = [
  ("AP", :advanced), ("A.P.", :advanced), ("A. P.", :advanced), ("A/P", :advanced),
  ("Advanced Placement", :advanced), ("Advanced-Placement", :advanced), ("Honors/AP", :advanced),
  ("Pre-AP AP", :advanced), ("Honors", :honors), ("Hon.", :honors), ("H", :honors),
  ("Pre-AP Honors", :honors), ("Pre-AP", :regular), ("Pre A.P.", :regular),
  ("Pre-Advanced Placement", :regular), ("Advanced", :regular), ("Applied", :regular),
  ("Honduran", :regular), ("A&P", :regular), ("A (P)", :regular), ("H.S.", :regular),
]

test "a level is read wherever it stands, whatever the case or the punctuation round it" {
  var misread = List<Text>()
  for (marking, level) in markings {
    for place in [
      "* Biology", "Biology *", "Biology (*)", "Biology-*", "[*]Art 2", "Art,*: 2", "Pre-Calc *",
    ] {
      title = place.replace("*", marking)
      for printed in [title, title.lower_ascii(), title.upper_ascii()] {
        if read_line("{printed} A 1", line("", "")).level != level { misread.push(printed) }
      }
    }
  }

  expect misread == []
}

test level_of {
  "IB Biology"        => :advanced
  "IB: Honors Art"    => :advanced
  "Biology IB"        => :regular
  "Pre-IB Biology"    => :regular
  "Biology IB Honors" => :honors
  "ENG101 AP"         => :advanced
  "ENG101-H"          => :honors
  "AP101"             => :regular
  "MA-201/H Algebra"  => :regular
  "?"                 => :regular
}

import ./fixtures { CatalogCode, line }

fn pasted(text: Str) -> List<Text> {
  read_lines(text, line("", ""))
    .map(one => "{one.title}|{one.mark}|{one.printed_credit}|{one.level.name}")
}

test "rows are read from a spreadsheet or from plain text" {
  expect pasted("AP Biology\tNot yet\t1 1/2\r\n\n  Algebra IB   88  0.5\nChemistry (Honors) A- 5\n")
    == [
      "AP Biology|Not yet|1 1/2|advanced",
      "Algebra IB|88|0.5|regular",
      "Chemistry (Honors)|A-|5|honors",
    ]
}

test "a row that's too short is kept, to be refused where it can be seen" {
  expect pasted("Art A") == ["Art A|||regular"]
}

test "a catalog code is kept in a row's title, and changes nothing else" (code: CatalogCode) {
  for title in ["AP Biology", "IB History", "Algebra IB", "Honors Art", "Art"] {
    for gap in [" ", "\t"] {
      row = "{title}{gap}95{gap}5"
      plain = read_line(row, line("", ""))
      expect read_line(code.put_before(row), line("", ""))
        == Line { ..plain, title: code.put_before(title) }
    }
  }
}

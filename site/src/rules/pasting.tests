import ./fixtures { line }

fn pasted(text: Str) -> List<Text> {
  read_lines(text, line("", ""))
    .map(one => "{one.title}|{one.mark}|{one.printed_credit}|{one.level.name}")
}

test "rows are read from a spreadsheet or from plain text" {
  expect pasted("AP Biology\tNot yet\t1 1/2\r\n\n  Algebra IB   88  0.5\nChemistry (Honors) A- 5\n")
    == [
      "AP Biology|Not yet|1 1/2|advanced",
      "Algebra IB|88|0.5|regular",
      "Chemistry (Honors)|A-|5|honors",
    ]
}

test "a row that's too short is kept, to be refused where it can be seen" {
  expect pasted("Art A") == ["Art A|||regular"]
}

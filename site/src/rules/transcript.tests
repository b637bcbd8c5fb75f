import ./fixtures { line, school }

test "a line is converted by its own school's scale and units" {
  texan = School { ..school(1), full_year: 30_000, scale: scale.Preset.seventy.scale() }
  converted = texan.convert(line("Biology", "88", "5.00", term: :fall))
  expect (converted.line.mark, converted.band, converted.grade) == ("88", "80-89", :b)
  expect credit.credit_text(converted.credit) == "1/2"
}

test "0.33 is a third only at a school with trimesters" {
  expect credit.credit_text(school(3).convert(line("Art", "A", "0.33")).credit) == "1/3"
  expect credit.credit_text(school(1).convert(line("Art", "A", "0.33")).credit) == "33/100"
}

test "a letter in a pass-or-fail course is only a pass or a fail" {
  grades =
    ["A", "F", "IP"].map(mark => school(1).convert(line("PE", mark, level: :pass_fail)).grade)
  expect grades == [:pass, :no_pass, :in_progress]
}

test "a line that can't be converted says why" {
  expect school(1).problem_with(line("Art", "A")) is none
  expect school(1).problem_with(line(" ", "A")) == :no_title
  expect school(1).problem_with(line("Art", "A", term: :trimester_1)) == :unknown_term
  expect school(1).problem_with(line("Art", "91")) == :unknown_mark
  expect school(1).problem_with(line("Art", "A", "0")) == :unreadable_credit
  expect school(1).problem_with(line("Art", "A", "11")) == :too_much_credit
}

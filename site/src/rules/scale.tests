fn grade_of(preset: Preset, printed: Str) -> Grade? { preset.scale().band_for(printed)?.grade }

test "a number finds its band, at both ends" {
  expect ["100", "90", "89", "80", "70", "69", "0"].map(mark => grade_of(:seventy, mark))
    == [:a, :a, :b, :b, :c, :f, :f]
  expect grade_of(:percent, " 88% ") == :b_plus
  expect grade_of(:twenty, "13,5") == :b_plus
}

test "a letter is found whatever its case or its dash" {
  expect ["b-", "B−", "B", "cr", "IP"].map(mark => grade_of(:plus_minus, mark))
    == [:b_minus, :b_minus, :b, :pass, :in_progress]
}

test "a mark that isn't on the scale isn't guessed at" {
  expect grade_of(:seventy, each("89.5", "101", "-5", "B", "", "85-95")) is none
}

test "a mark in two bands is a clash, and has no grade" {
  scale = Scale { bands: [Band { grade: :a, marks: "100-90" }, Band { grade: :b, marks: "80–90" }] }
  expect scale.clash() == some((:a, :b))
  expect scale.band_for("90") is none
  expect scale.band_for("91")?.grade == :a
}

test "every preset is sound" (preset: Preset) {
  expect preset.scale().clash() is none
  expect ["P", "NP", "IP", "W"].map(mark => grade_of(preset, mark))
    == [:pass, :no_pass, :in_progress, :withdrawn]
}

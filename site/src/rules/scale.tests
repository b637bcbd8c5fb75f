fn grade_of(preset: Preset, printed: Str) -> Grade? { preset.scale().band_for(printed)?.grade }

test "a number finds its band, at both ends" {
  expect ["100", "90", "89", "80", "70", "69", "0"].map(mark => grade_of(:seventy, mark))
    == [:a, :a, :b, :b, :c, :f, :f]
  expect grade_of(:percent, " 88% ") == :b_plus
  expect grade_of(:twenty, "13,5") == :b_plus
}

test "a letter is found whatever its case or its dash" {
  expect ["b-", "B−", "B", "cr", "IP"].map(mark => grade_of(:plus_minus, mark))
    == [:b_minus, :b_minus, :b, :pass, :in_progress]
}

test "a mark that's pasted with no-break spaces is still found" {
  expect ["\u{a0}B+\u{a0}", "\u{a0}P"].map(mark => grade_of(:plus_minus, mark)) == [:b_plus, :pass]
}

test "a mark that isn't on the scale isn't guessed at" {
  expect grade_of(:seventy, each("89.5", "101", "-5", "B", "", "85-95")) is none
}

test "a mark in two bands is a clash, and has no grade" {
  scale = Scale { bands: [Band { grade: :a, marks: "100-90" }, Band { grade: :b, marks: "80–90" }] }
  expect scale.clash() == some((:a, :b))
  expect scale.band_for("90") is none
  expect scale.band_for("91")?.grade == :a
}

test "every preset is sound" (preset: Preset) {
  expect preset.scale().clash() is none
  expect ["P", "NP", "IP", "W"].map(mark => grade_of(preset, mark))
    == [:pass, :no_pass, :in_progress, :withdrawn]
}

type Tenths = Int where 0 <= it <= 1100
type Few = Int where 0 <= it <= 12
type Style = Int where 0 <= it <= 3

fn printed(tenths: Int, point: Str) -> Text {
  if tenths % 10 == 0 { "{tenths / 10}" } else { "{tenths / 10}{point}{tenths % 10}" }
}

// The claims begin once the text has been read, so this writes numbers out and has them read back.
test "a band holds just the numbers from one of its ends to the other" (
  low: Tenths,
  width: Few,
  band_style: Style,
  mark_style: Style,
) {
  (from, to) = (printed(low, "."), printed(low + width, "."))
  marks = ["{from}-{to}", "{to}–{from}", "A, {from} - {to} ,", "{from}%−{to}%"][band_style]
  scale = Scale { bands: [Band { grade: :a, marks: "" }, Band { grade: :b, marks }] }
  for tenths in max(0, low - 2)..=low + width + 2 {
    plain = printed(tenths, ".")
    mark = [plain, printed(tenths, ","), " {plain} % ", "0{plain}"][mark_style]
    expect scale.band_for(mark)?.grade == if low <= tenths <= low + width { some(:b) } else { none }
  }
}

test "a sign is part of a mark, and makes it no number" {
  scale = Scale {
    bands: [
      Band { grade: :a, marks: "+1, 1+" },
      Band { grade: :b, marks: "1" },
      Band { grade: :c, marks: "1-, -1" },
    ],
  }

  expect scale.clash() is none
  expect ["+1", "1+", "1.0", "1-", "−1"].map(mark => scale.band_for(mark)?.grade)
    == [:a, :a, :b, :c, :c]
}

// Lists each grade with the lowest whole mark that gets it.
fn lowest_marks(preset: Preset) -> Text {
  Grade.all
    .filter_map(grade => {
      lowest = try List.filled_by(102, n => n).first_where(n => grade_of(preset, "{n}") == grade)
      "{grade.label} {lowest}"
    })
    .join(", ")
}

test lowest_marks {
  :percent      => "A+ 97, A 93, A− 90, B+ 87, B 83, B− 80, C+ 77, C 73, C− 70, D+ 67, D 63, D− 60, F 0"
  :seventy      => "A 90, B 80, C 70, F 0"
  :four_levels  => "A 4, B 3, C 2, F 0"
  :seven_levels => "A+ 7, A 6, B 5, C 4, D 3, F 1"
  :twenty       => "A+ 16, A 14, B+ 13, B 12, B− 11, C 10, D 8, F 0"
}

test "on a scale of letters, each letter is itself" {
  for grade in Grade.all.filter(one => one.points is not none) {
    expect grade_of(:plus_minus, grade.label) == grade
    expect grade_of(:whole_letters, grade.label)
      == if grade.label.size == 1 { some(grade) } else { none }
  }
}

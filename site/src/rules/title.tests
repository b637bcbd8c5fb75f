import ./fixtures { CatalogCode }

test "one course under two names looks alike" {
  (a, b) = each(
    ("Algebra I", "ALG 1"),
    ("Algebra", "Algebra II"),
    ("Algebra IA", "Algebra 1 (Credit Recovery)"),
    ("English I", "Language Arts 9"),
    ("U.S. History", "American Hist."),
    ("P.E.", "Physical Education"),
    ("Chemistry", "AP Chemistry"),
    ("Chemistry", "Chemsitry"),
    ("Geometry", "Geomtry"),
    ("Pre-Calculus", "Precalc Honors"),
    ("Biology", "Marine Biology"),
    ("Geometry", "Geometry Four-Week Intensive"),
    ("Français 2", "Francais II"),
    ("数学", "数学"),
    ("Honors", "Honors"),
  )
  expect Title(a).looks_like(Title(b)) and Title(b).looks_like(Title(a))
}

test "different courses don't" {
  (a, b) = each(
    ("Spanish I", "Spanish II"),
    ("English 9", "English 10"),
    ("Physics", "Physical Education"),
    ("Calculus", "Pre-Calculus"),
    ("World History", "US History"),
    ("W Hist", "Am Hist"),
    ("Geometry", "Geography"),
    ("Honors", "Honors Biology"),
    ("数学", "物理"),
  )
  expect not Title(a).looks_like(Title(b)) and not Title(b).looks_like(Title(a))
}

test "a term carries on from another unless its title says otherwise" {
  expect Title("Chem Honors").carries_on(Title("Chemistry I"))
  expect Title("Algebra 2 S2").carries_on(Title("Algebra II A"))
  expect not Title("Algebra 1A").carries_on(Title("Algebra I"))
  expect not Title("Algebra I").carries_on(Title(each("Algebra 1B", "Algebra I T3")))
  expect not Title("Marine Biology").carries_on(Title("Biology"))
  expect not Title("Health").carries_on(Title("Health"))
}

test "two terms of a one-term subject are never joined, even if they name their parts" {
  subject = each(
    "Health",
    "US Govt",
    "Economics",
    "Civics",
    "AP Psychology",
    "Sociology",
    "Speech",
    "Personal Finance",
  )
  expect not Title(subject).carries_on(Title(subject))
  expect not Title(subject).carries_on(Title("{subject} A"))
  expect not Title("{subject} B").carries_on(Title("{subject} A"))
}

test "a year of a subject reads the same however it's numbered" {
  years = ["1 I 9 Freshman", "2 II 10 Sophomore", "3 III 11 Junior", "4 IV 12 Senior", "5 V"]
  for at, names in years {
    for name in names.words() {
      expect Title("English {name}")
        == Title { words: ["english"], number: at + 1, says_repeat: false }
    }
  }
}

// The ways to write each of a subject's four years, and each of a year's three parts.
const year_spellings = ["1 I 01 9 09 One", "2 II 02 10 Two", "3 III 03 11 Three", "4 IV 04 12 Four"]

const part_spellings = [
  "A|S1|Sem 01|Semester I|Semester One|1st Sem|(First Semester)|1ST TRI",
  "B|S2|Sem 02|Semester II|Semester Two|2nd Sem|(Second Semester)|2ND TRI",
  "C|T3|Tri 03|Trimester III|Trimester Three|3rd Tri|(Third Trimester)",
]

// Every title that names this year and this part of English.
fn spellings_of(year: Int, part: Int) -> List<Text> {
  var titles = List<Text>()
  for number in year_spellings[year].words() {
    for name in part_spellings[part].split('|') {
      titles.push("English {number} {name}")
      titles.push("English {number}-{name}")
      titles.push("{name} English {number}")
    }
  }

  for number in year_spellings[year].words().list()[..2] {
    titles.push("English {number}{["A", "B", "C"][part]}")
  }

  titles
}

test "however a year and a part are written, they're compared as the plain figures are" {
  var misread = List<Text>()
  for year in 0..4 {
    for part in 0..3 {
      for text in spellings_of(year, part) {
        title = Title(text)
        is_right = title.is_same_course(Title("English {year + 1}")) and title.part == part + 1
        if not is_right { misread.push(text) }
      }
    }

    for number in year_spellings[year].words().list()[..2] {
      honors = "English {number}H"
      if Title(honors) != Title("English {year + 1}") { misread.push(honors) }
    }
  }

  expect misread == []
}

test "IB is a half only where it can be the end of a year's name" {
  for text in ["IB Biology", "Biology 2 IB", "Economics IB"] { expect Title(text).part is none }
  expect Title("Biology S1 IB").part == 1
  expect Title("Spanish IB 3").looks_like(Title("Spanish III"))
}

test "an ordinal that names no term is part of the subject" {
  expect not Title("English as a Second Language 1")
    .is_same_course(Title("English as a Second Language 2"))
}

test "how or when a course was taught doesn't make it another course" {
  wording = each(
    "Honors",
    "Hon.",
    "H",
    "AP",
    "Pre-AP",
    "IB",
    "CP",
    "Adv",
    "Advanced",
    "Advanced Placement",
    "General",
    "Intro to",
    "Introduction to",
    "Summer",
    "Online",
  )
  expect Title("{wording} Biology") == Title("Biology")
}

test "a season names a part only if nothing else does" {
  expect Title("Rise and Fall of Rome (Spring)").carries_on(Title("Rise and Fall of Rome (Fall)"))
  for (text, part) in [
    ("Fall Biology", 1), ("Biology (Spring)", 2), ("Biology A Spring", 1), ("Biology IB Fall", 2),
  ] {
    expect Title(text) == Title { ..Title("Biology"), part }
  }
}

test "A.P. is a level, wherever it stands and whatever follows it" {
  for level in ["A.P.", "A. P.", "A P", "A-P", "A/P", "(A.P.)"] {
    expect Title("{level} Biology") == Title("Biology")
      and Title("Biology 2 {level}") == Title("Biology 2")
    expect Title("{level} Biology A (P)") == Title("Biology A (P)")
  }
}

test "a P after a part hides neither the part nor a repeat" {
  expect Title(each("Algebra 1A-P", "Algebra 1A P", "Algebra IA (P)")) == Title("Algebra 1A (P)")
  expect Title("Algebra 1A (P)").looks_like(Title("Algebra 1 CR"))
  expect Title("ENG101 B (P)").carries_on(Title("ENG101 A (P)"))
  expect not Title("MTH101 B (P)").looks_like(Title("ENG101 A (P)"))
  expect not Title("B (P)").carries_on(Title("A (P)"))
}

const everyday_abbreviations = [
  ("Alg", "Algebra"), ("Am", "American"), ("Amer", "American"), ("Bio", "Biology"),
  ("Chem", "Chemistry"), ("Econ", "Economics"), ("Eng", "English"), ("Geom", "Geometry"),
  ("Gov", "Government"), ("Govt", "Government"), ("Hist", "History"), ("Lit", "Literature"),
  ("PE", "Physical Education"), ("Span", "Spanish"), ("US", "American"), ("W", "World"),
  ("Wld", "World"), ("Wrld", "World"),
]

test "an everyday abbreviation reads just as its word does, whatever follows it" (rest: Text) {
  for (short, full) in everyday_abbreviations {
    for start in ["", "Modern ", "SS200 AP "] {
      for printed in ["{short}", "{short}.", short.upper_ascii()] {
        expect Title("{start}{printed} {rest}") == Title("{start}{full} {rest}")
      }
    }
  }
}

test "a phrase is read both times when it comes twice in a row" {
  expect Title("Physical Education: Physical Education 1") == Title("PE: PE 1")
}

test "a title says that it's a repeat only in whole words" {
  for title in [
    "Art (Repeat)",
    "ART RETAKE",
    "retake: Art",
    "Art Credit  Recovery",
    "Art Credit-Recovery",
  ] {
    expect Title(title).says_repeat
  }

  for title in ["Art", "Repeating Patterns", "Consumer Credit", "Disaster Recovery"] {
    expect not Title(title).says_repeat
  }
}

test "any two titles can be compared, in either order" (a: Text, b: Text) {
  expect Title(a).looks_like(Title(b)) == Title(b).looks_like(Title(a))
}

test without_code {
  "1200310 Algebra 1"       => "Algebra 1"
  " MA-201/H  Algebra 1"    => "Algebra 1"
  "SC340\u{a0}AP Biology"   => "AP Biology"
  "MA201 1200310 Algebra 1" => "Algebra 1"
  "EN100 English 101"       => "English 101"
  "English 101 Honors"      => "English 101 Honors"
  "ENG101 "                 => "ENG101"
  "ENG101 Honors"           => "ENG101 Honors"
  "EN100 ENG101 B"          => "ENG101 B"
  "EN100 ENG101"            => "ENG101"
  "20th Century History"    => "20th Century History"
  "27.09 Algebra"           => "27.09 Algebra"
  ""                        => ""
}

test "any title that names a subject reads the same after any catalog codes" (
  title: Text,
  codes: List<CatalogCode>,
) {
  named = if read_words(title).names_subject() { copy title } else { "{title} Art" }
  var coded = copy named
  for code in codes {
    coded = code.put_before(coded)
    expect Title(coded) == Title(named)
  }
}

type CodeNumber = Int where 100 <= it <= 9_999_999

// None of these names a subject.
const wordings = [
  "Honors", "(H)", "AP", "Pre-AP", "IB", "Online", "A", "B", "S2", "2nd Semester", "II", "Two", "2",
  "(Repeat)", "Credit Recovery", "Honors B Retake", "-",
]

test "a course that's named by its code keeps that name, whatever else is said of it" (
  number: CodeNumber,
) {
  for letters in ["ENG", "MTH-", "H", "S", "A", ""] {
    code = "{letters}{number}"
    for wording in wordings { expect Title("{code} {wording}").looks_like(Title(code)) }
    expect Title("{code} B").carries_on(Title("{code} A"))
    expect not Title("{code} B").carries_on(Title("{letters}{number + 1} A"))
    expect not Title("{code} B").looks_like(Title("PHYS{number} A"))
  }
}

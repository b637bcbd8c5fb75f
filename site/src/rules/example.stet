// A made-up senior, with three schools, two moves in the middle of a year and three open questions.
import ./calendar { Calendar, Term, Year }
import ./credit { ticks_per_unit }
import ./grade { Level }
import ./policy { Policy }
import ./record { Record, unsaved }
import ./scale { Preset }
import ./transcript { Line, School }

pub fn record() -> Record {
  var example = Record {
    student: "Marisol Vega",
    student_number: "27-0418",
    counselor: "Daniel Okafor",
    contact: "d.okafor@aldercreek.example",
    statement: "Marisol's family moved twice for her mother's work, each time in the middle of a school year. She made up a semester of algebra in summer school, and has chosen harder courses every year since.",
    policy: Policy { weighting: :everywhere },
  }

  add_first_school(edit example)
  add_second_school(edit example)
  add_third_school(edit example)
  example
}

fn add_first_school(edit example: Record) {
  id = example.put_school(school("Pecan Valley High", "Abilene, Texas", :semesters, 1, :seventy))
  add(edit example, id, 2023, :full_year, "1.0", [
    ("English I", "91"), ("Biology", "88"), ("World Geography", "85"), ("Spanish I", "95"),
    ("Physical Education", "P"),
  ])
  add(edit example, id, 2023, :fall, "0.5", [("Algebra I", "74")])
  add(edit example, id, 2023, :spring, "0.5", [("Algebra I", "62")])
  add(edit example, id, 2024, :fall, "0.5", [
    ("English II", "90"), ("Geometry", "83"), ("Chemistry", "86"), ("Concert Choir", "97"),
  ])
}

fn add_second_school(edit example: Record) {
  id = example.put_school(
    school("Harbor Point High", "Oxnard, California", :semesters, 10, :plus_minus)
  )
  add(edit example, id, 2024, :spring, "5.00", [("English 10", "A-"), ("Geometry", "B+")])
  add(edit example, id, 2024, :spring, "5.00", [("Chem Honors", "B")], level: :honors)
  add(edit example, id, 2024, :summer, "5.00", [("Algebra 1B", "A-")])
  add(edit example, id, 2025, :fall, "5.00", [("English 11", "A-"), ("Algebra 2", "B+")])
  add(edit example, id, 2025, :fall, "5.00", [("AP US History", "B+")], level: :advanced)
}

fn add_third_school(edit example: Record) {
  id = example.put_school(
    school("Alder Creek High", "Astoria, Oregon", :trimesters, 1, :four_levels)
  )
  example.home_id = id
  add(edit example, id, 2025, :trimester_2, "0.33", [("Health", "P")])
  add(edit example, id, 2025, :trimesters_2_3, "0.67", [("Algebra II", "3.5"), ("Choir", "4")])
  add(edit example, id, 2025, :trimester_3, "0.33", [("Junior English", "4")])
  add(
    edit example,
    id,
    2025,
    :trimester_3,
    "0.33",
    [("AP American History", "3")],
    level: :advanced,
  )
  add(edit example, id, 2026, :trimester_1, "0.33", [("Pre-Calculus", "3.5"), ("Government", "4")])
  add(edit example, id, 2026, :trimester_1, "0.33", [("AP Literature", "4")], level: :advanced)
  add(edit example, id, 2026, :trimesters_2_3, "0.67", [("Pre-Calculus", "IP")])
  add(edit example, id, 2026, :trimesters_2_3, "0.67", [("AP Literature", "IP")], level: :advanced)
}

fn school(name: Str, place: Str, calendar: Calendar, units: Int, preset: Preset) -> School {
  School {
    id: unsaved,
    name,
    place,
    calendar,
    full_year: units * ticks_per_unit,
    scale: preset.scale(),
  }
}

fn add(
  edit example: Record,
  school_id: Int,
  year: Year,
  term: Term,
  printed_credit: Str,
  marks: [(Str, Str)],
  level: Level = :regular,
) {
  for (title, mark) in marks {
    example.put_line(Line {
      id: unsaved,
      school_id,
      year,
      term,
      title,
      level,
      mark,
      printed_credit,
    })
  }
}

import json
import ./area { area_text }
import ./fixtures { call_a_repeat, line, north, south, transfer }
import ./record { Record }
import ./report { Report }
import ./transcript { Line, School }

fn areas(given: Record) -> List<Text> {
  Report(given).courses.map(one => area_text(given.subjects.area_of(one)))
}

// Only the fall half was there to be tagged.
fn geometry() -> Record {
  var given = transfer([north("Geometry", "B", "0.5", 2024, :fall)])
  given.subjects.tag([4], :math)
  given.put_line(south("Geometry", "85", "5", 2024, :spring))
  given
}

test "a half that joins a tagged one is in its area, and is left untagged when they're reopened" {
  var given = geometry()
  expect areas(given) == ["Math"]
  given.answers.take_apart([4, 5])
  expect areas(given) == ["Math", "Not placed"]
}

test "only a new title clears a tag" {
  was = geometry().lines[0]
  (corrected, is_kept) = each(
    (Line { ..was, title: "Geometry A" }, false),
    (Line { ..was, title: "MA201 Geometry" }, true),
    (Line { ..was, mark: "A" }, true),
    (Line { ..was, mark: "P", level: :honors }, true),
    (Line { ..was, year: 2023, term: :full_year, printed_credit: "1" }, true),
  )
  var given = geometry()
  given.put_line(corrected)
  given.put_school(School { ..given.schools[0], full_year: 6000 })
  expect areas(given)[0] == if is_kept { "Math" } else { "Not placed" }
}

test "a tag goes with its line, or its school" {
  var given = geometry()
  if each(true, false) { given.remove_line(4) } else { given.remove_school(1) }
  expect given.subjects == Subjects {}
}

test "a course whose tags disagree isn't placed, until it's reopened or an area is chosen" {
  var given = transfer([
    north("Statistics", "C", "1", 2023, :full_year),
    south("Data Science", "85", "10", 2024, :full_year),
  ])
  given.subjects.tag([4], :math)
  given.subjects.tag([5], :science)
  call_a_repeat(edit given, [4, 5])
  expect areas(given) == ["Not placed"]

  var reopened = copy given
  reopened.answers.take_apart([4, 5])
  expect areas(reopened) == ["Math", "Science"]

  given.subjects.tag(Report(given).courses[0].line_ids(), :math)
  expect areas(given) == ["Math"]
}

test "tags read back" {
  expect json.try_decode<Record>(json.encode(geometry())) == geometry()
}

fn suggestions(given: Record) -> List<Area?> {
  Report(given).courses.map(one => given.subjects.suggestion_for(one))
}

test "a title's words suggest an area if they point to just one" {
  (title, area) = each(
    ("Algebra II", some(Area.math)),
    ("AP Biology", :science),
    ("W HIST", :social_studies),
    ("Spanish 3", :world_language),
    ("ENG 2", :english),
    ("Concert Band", :arts),
    ("PE", :pe_and_health),
    ("Art History", none),
    ("Advisory", none),
    ("Language Arts", :english),
    ("Physical Education", :pe_and_health),
    ("Physical Science", :science),
    ("Pre-Calculus", :math),
    ("ART101 Chemistry", :science),
    ("Computer Science", none),
  )
  expect suggestions(transfer([line(title, "A")])) == [area]
}

test "every title of a course has a say in its suggestion" {
  (title, area) = each(("Credit Recovery", some(Area.math)), ("Data Science", none))
  var given = transfer([line(title, "C"), line("Statistics", "B", year: 2024)])
  call_a_repeat(edit given, [4, 5])
  expect suggestions(given) == [area]
}

test "a course gets a suggestion only while it has no tag, and that places nothing" {
  var given = geometry()
  expect suggestions(given) == [none]
  given.subjects.tag([5], :arts)
  expect suggestions(given) == [none]

  given = geometry()
  given.put_line(Line { ..given.lines[0], title: "Geometry A" })
  expect suggestions(given) == [:math] and areas(given) == ["Not placed"]
}

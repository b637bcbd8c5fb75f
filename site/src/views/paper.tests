import test_tabs { BrowserTab, css }
import ../rules/area { Area }
import ../rules/example
import ../rules/fixtures { disputed, five_courses, in_terms, with_honors }
import ./pages { open_report }

with test_tabs

// The cells of one row of the table of courses, counting from 0.
fn cells(tab: BrowserTab, row: Int) -> List<Text> {
  tab.texts(css(".line td"))[row * 7..row * 7 + 7]
}

test "the report's figures are those that were worked out by hand" {
  tab = open_report(example.settled())
  expect tab.texts(css(".figures dd")) == ["3.461", "3.571", "14 1/6", "1 1/3"]
  expect tab.texts(css(".total td")) == ["14 1/6", "12 5/6"]
  expect tab.texts(css(".arithmetic")) == [
    "44 5/12 grade points ÷ 12 5/6 credits = 3.461, to three places. With 1 5/12 extra points, it's 3.571.",
  ]
}

test "a split year is listed under each of its schools" {
  tab = open_report(example.settled())
  expect tab.texts(css(".stay > *")) == [
    "2023–24 · Pecan Valley High", "5 1/2 credits earned",
    "2024–25 · Pecan Valley High", "2 credits earned",
    "2024–25 · Harbor Point High", "2 credits earned",
    "2025–26 · Harbor Point High", "1 1/3 credits earned",
    "2025–26 · Alder Creek High", "2 1/3 credits earned",
    "2026–27 · Alder Creek High", "1 credit earned",
  ]
}

test "every original grade is beside its converted one" {
  tab = open_report(example.settled())
  expect tab.texts(css(".original")).join(" ")
    == "91 88 85 95 P 74 62 90 83 86 97 A- B+ B A- A- B+ B+ P 3.5 4 4 3 3.5 4 4 IP IP"
  expect tab.texts(css(".original + td .converted")).join(" ")
    == "A B B A Pass C F A B B A A− B+ B A− A− B+ B+ Pass B+ A A B B+ A A In progress In progress"
}

// There are 9 notes on courses, then 5, 3 and 5 on grades, 2 on bonuses, and 2, 1 and 2 on
// credits.
test "a row's markers lead to its own notes" {
  tab = open_report(example.settled())
  expect cells(tab, 6) == ["Algebra I [1]", "Spring", "62", "F (0.0) [13]", "0.5 [26]", "0", "—"]
  expect cells(tab, 16)
    == ["Algebra 2 [7]", "Fall", "B+", "B+ (3.3) [16]", "5.00 [27]", "1/3", "1/3"]

  expect tab.texts(css(".notes b")) == List.filled_by(29, at => "{at + 1}")
  notes = tab.texts(css(".notes span"))
  expect notes[13 - 1] == "Pecan Valley High: 0-69 converts to F, or 0.0."
  expect notes[26 - 1]
    == "Pecan Valley High: a full-year course is 1, so 0.5 converts to 1/2 credit."
}

test "a pass earns credit that isn't averaged, and an F is averaged but earns none" {
  tab = open_report(example.record())
  expect cells(tab, 4)[5..] == ["1", "—"] and cells(tab, 6)[5..] == ["0", "1/2"]
}

test "the report describes each school, and names its counselor" {
  tab = open_report(example.settled())
  expect tab.texts(css(".attended span:last-child")) == [
    "Semesters, 1 for a full-year course",
    "Semesters, 10 for a full-year course",
    "Trimesters, 1 for a full-year course",
  ]
  expect tab.texts(css(".signature strong")) == ["Daniel Okafor"]
}

test "a report with open questions says that it's a draft" {
  tab = open_report(example.record())
  expect tab.texts(css(".draft"))
    == ["Draft, not for colleges. With 3 possible repeats unresolved, credit may be counted twice."]
}

test "the timeline shows when the student was at each school" {
  tab = open_report(example.settled())
  expect tab.texts(css(".years span")) == ["2023–24", "2024–25", "2025–26", "2026–27"]
  expect [0, 1, 2].map(color => tab.count(css(".track.school-{color} i"))) == [2, 1, 2]

  // Four years have 56 steps. Harbor Point runs from the second spring to the end of the third
  // fall.
  track = tab.bounding_box(css(".track.school-1"))
  bar = tab.bounding_box(css(".track.school-1 i"))
  expect ((bar.x - track.x) / track.width * 56.0).round() == 20.0
  expect (bar.width / track.width * 56.0).round() == 14.0
}

fn area_rows(tab: BrowserTab) -> List<Text> {
  tab.texts(css(".area td")).chunks(6).map(row => row.join(" | "))
}

test "the report has the table of areas, each line's area and the academic average" {
  var given = five_courses()
  given.put_line(fixtures.line("Geometry", "IP", "2/3", year: 2026, term: :trimesters_2_3, at: 3))
  given.subjects.tag([10], :math)
  for (area, ticks) in [(Area.english, 3000), (:math, 4500), (:elective, 9000)] {
    given.subjects.set_required(area, ticks)
  }

  tab = open_report(given)
  expect tab.texts(css(".figures dt"))[..2] == ["Grade average, of 4.0", "Academic average"]
  expect tab.texts(css(".figures dd")) == ["3.714", "3.500", "4 1/2", "2/3"]
  expect area_rows(tab) == [
    "English | 1 | 1 | 0 | 4.000 | Met",
    "Math | 1 1/2 | 1 | 2/3 | 3.000 | On track",
    "Science | — | 1 | 0 | — | —",
    "Social studies | — | 0 | 0 | — | —",
    "World language | — | 0 | 0 | — | —",
    "Arts | — | 1 | 0 | 4.000 | —",
    "PE and health | — | 1/2 | 0 | 4.000 | —",
    "Elective | 3 | 0 | 0 | — | Short by 1/3",
  ]
  expect tab.texts(css(".given")) == [
    "Other areas give Elective 2 1/2 credits, and 1/6 credit more if everything in progress is passed.",
  ]
  expect tab.texts(css(".line-area"))
    == ["English", "Math", "Arts", "Math", "Science", "PE and health", "Math"]
  expect tab.texts(css(".area-method .arithmetic"))
    == ["7 grade points ÷ 2 credits = 3.500, to three places."]
}

test "a policy that weights gives a weighted academic average too" {
  var given = with_honors()
  courses = Report(given).courses
  given.subjects.accept_suggestions(courses)
  expect open_report(given).texts(css(".figures dd")) == ["3.667", "4.167", "3.500", "4.000", "3"]
}

test "a draft shows the courses that aren't placed, whatever their lines' tags" {
  tab = open_report(disputed())
  expect tab.texts(css(".draft"))
    == ["Draft, not for colleges. It has 1 course not placed in a subject area."]
  expect tab.texts(css(".line-area")) == ["Not placed", "Not placed"]
  expect area_rows(tab)[8..] == ["Not placed | — | 1 | 0 | 3.000 | —"]
  expect tab.texts(css(".figures dd")) == ["3.000", "—", "1"]
}

test "with no tag and no requirement, the report says nothing about subjects" {
  tab = open_report(in_terms())
  expect tab.count(css(".areas, .line-area, .area-method")) == 0
  expect tab.texts(css(".figures dt")) == ["Grade average, of 4.0", "Credits earned"]
}

test "the courses still fit a sheet of A4 with their areas" {
  var given = example.settled()
  courses = Report(given).courses
  given.subjects.accept_suggestions(courses)
  tab = open_report(given)
  tab.resize(673, 900)
  tab.set_printing(true)
  expect tab.count(css(".line-area")) == 28 and not tab.overflows_horizontally(css("html"))
}

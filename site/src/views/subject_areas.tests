import json
import test_tabs { BrowserTab, css, open_tab }
import ../rules/fixtures { disputed, five_courses, two_in_halves }
import ./pages { go_to, open_subjects }

with test_tabs

fn enter(tab: BrowserTab, area: Str, figure: Str) {
  tab.type("Required in {area}", figure)
  tab.press("enter")
}

fn table_rows(tab: BrowserTab) -> List<Text> {
  tab.texts(css(".standings tbody td")).chunks(6).map(cells => cells.join(" | "))
}

test "the step shows how each area stands against what he requires" {
  set_time_limit(120s)
  tab = open_subjects(five_courses())
  expect tab.count(css(".course-title")) == 5
  for (area, figure) in [("English", "1"), ("Math", "2"), ("Arts", "0.5"), ("Elective", "2")] {
    enter(tab, area, figure)
  }

  expect table_rows(tab) == [
    "English | 1 | 1 | 0 | 4.000 | Met",
    "Math | 2 | 1 | 0 | 3.000 | Short by 1",
    "Science | — | 1 | 0 | — | —",
    "Social studies | — | 0 | 0 | — | —",
    "World language | — | 0 | 0 | — | —",
    "Arts | 1/2 | 1 | 0 | 4.000 | Met",
    "PE and health | — | 1/2 | 0 | 4.000 | —",
    "Elective | 2 | 0 | 0 | — | Met",
  ]
  expect tab.texts(css(".standings .given")) == ["Other areas give Elective 2 credits."]
  expect tab.texts(css(".academic")) == ["Academic average: 3.500"]

  enter(tab, "Science", "1")
  expect table_rows(tab)[7] == "Elective | 2 | 0 | 0 | — | Short by 1"
  expect tab.texts(css(".standings .given")) == ["Other areas give Elective 1 credit."]
  go_to(tab, "Report")
  expect not tab.is_disabled("Finish report")
}

test "the step and the report say what other areas give Elective only if it requires something" {
  set_time_limit(120s)
  var given = two_in_halves()
  given.subjects.tag([4, 6], :english)
  given.subjects.tag([5, 7], :math)
  tab = open_subjects(given)
  expect tab.count(css(".standings, .areas")) == 2 and tab.count(css(".given")) == 0
  enter(tab, "Math", "1")
  expect tab.count(css(".given")) == 0

  enter(tab, "Elective", "2")
  expect tab.texts(css(".standings .given")) == ["Other areas give Elective 1 credit."]
  expect table_rows(tab)[7] == "Elective | 2 | 0 | 0 | — | Short by 1"
  go_to(tab, "Report")
  expect tab.texts(css(".areas .given")) == ["Other areas give Elective 1 credit."]
  expect tab.texts(css(".area:last-child td:last-child")) == ["Short by 1"]

  tab.click("Undo")
  expect tab.is_visible(css(".areas")) and not tab.screen().contains("give Elective")
}

test "a figure that can't be read is refused, and the requirement stays until it's undone" {
  set_time_limit(120s)
  tab = open_subjects(five_courses())
  enter(tab, "Math", "2")
  for figure in ["-1", "two", "1/7"] {
    enter(tab, "Math", figure)
    expect tab.is_visible("“{figure}” wasn't saved as the requirement in Math.")
    expect tab.attribute("Required in Math", "aria-invalid") == "true"
    expect table_rows(tab)[1] == "Math | 2 | 1 | 0 | 3.000 | Short by 1"
  }

  tab.click("Undo")
  expect tab.value("Required in Math") == "" and tab.count(css("small.danger")) == 0
  expect tab.stored(:unsent, "record") == json.encode(five_courses())
}

test "a course that isn't placed has a row" {
  expect table_rows(open_subjects(disputed()))[8..] == ["Not placed | — | 1 | 0 | 3.000 | —"]
}

test "tags and requirements from two tabs are all kept, and open from a saved file" {
  set_time_limit(120s)
  (one, two) = (open_subjects(five_courses()), open_tab("/"))
  go_to(two, "Subjects")
  one.type("Required in Math", "1 1/2")
  two.type("Area of Band, Full year 2023–24", "Math")
  one.press("enter")
  expect two.value("Required in Math") == "1 1/2"
  expect table_rows(two)[1] == "Math | 1 1/2 | 2 | 0 | 3.500 | Met"

  one.click("Save file")
  [file] = one.downloads() else panic("one file is saved")
  other = open_tab("/", browser: "home")
  other.add_file(file.name, "application/json", file.body)
  other.type(css("input[type=file]"), file.name)
  go_to(other, "Subjects")
  expect table_rows(other) == table_rows(two)
}

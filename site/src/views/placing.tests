import json
import test_tabs { BrowserTab, css }
import time
import ../rules/fixtures { disputed, in_terms, with_honors }
import ../rules/record { Record }
import ./pages { go_to, open_subjects }

with test_tabs

test "an older report opens finished, and once a course is tagged they all have to be" {
  set_time_limit(120s)
  signed = json.encode(Record { ..in_terms(), finished_on: time.Date.of(2027, 1, 4) })
  older = signed.cut_text(`,"subjects":`).0 + signed[signed.find_bytes(`,"finished_on"`) else 0..]
  tab = open_subjects(in_terms())
  tab.store(:unsent, "record", older)
  expect tab.texts(css(".course-title")) == ["English 9", "Algebra I", "Geometry", "Chemistry"]
  go_to(tab, "Report")
  expect tab.is_visible("Print report") and tab.count(css(".checklist li")) == 6

  go_to(tab, "Subjects")
  tab.type("Area of English 9, Fall 2023–24", "English")
  expect tab.texts(css(".waiting")) == ["3"]
  for (course, area) in [
    ("Algebra I, Fall 2023–24", "Math"),
    ("Geometry, Fall 2024–25", "Math"),
    ("Chemistry, Trimester 1 2026–27", "Science"),
  ] {
    go_to(tab, "Report")
    expect tab.is_disabled("Finish report") and tab.is_visible(css(".draft"))
    tab.click("Put every course in an area")
    tab.type("Area of {course}", area)
  }

  go_to(tab, "Report")
  tab.click("Finish report")
  expect tab.is_visible("Print report") and tab.is_visible("Every course is in an area")
}

test "an area can be changed, cleared and undone" {
  set_time_limit(120s)
  tab = open_subjects(in_terms())
  field = "Area of Geometry, Fall 2024–25"
  for area in ["Arts", "Math", "Not placed"] { tab.type(field, area) }
  expect tab.stored(:unsent, "record") == json.encode(in_terms())
  tab.click("Undo")
  expect tab.value(field) == "math"
  tab.click("Undo")
  expect tab.value(field) == "arts"
}

test "tags that disagree block finishing, until he chooses an area or clears them" {
  set_time_limit(120s)
  tab = open_subjects(disputed())
  expect tab.texts(css(".course-title")) == ["Statistics / Data Science"]
  expect tab.texts(css(".area-choice small")) == ["Tagged Math and Science"]
  go_to(tab, "Report")
  expect tab.is_disabled("Finish report")

  go_to(tab, "Subjects")
  if each(true, false) {
    tab.type("Area of Statistics, Full year 2023–24", "Math")
  } else {
    tab.click("Clear the tags of Statistics, Full year 2023–24")
  }

  go_to(tab, "Report")
  expect not tab.is_disabled("Finish report")
}

fn chosen(tab: BrowserTab) -> List<Text> {
  courses = [
    "English 9, Full year 2023–24",
    "Honors Band, Full year 2023–24",
    "AP Biology, Full year 2024–25",
  ]
  courses.map(course => tab.value("Area of {course}"))
}

test "one click accepts every suggestion, and one Undo takes them all back" {
  set_time_limit(120s)
  tab = open_subjects(with_honors())
  expect tab.texts(css(".suggestion"))
    == ["Suggested: English", "Suggested: Arts", "Suggested: Science"]
  tab.click("Accept all suggestions")
  expect chosen(tab) == ["english", "arts", "science"] and tab.is_disabled("Accept all suggestions")
  tab.click("Undo")
  expect chosen(tab) == ["", "", ""]
  tab.click("Accept Arts for Honors Band, Full year 2023–24")
  expect chosen(tab) == ["", "arts", ""]
}

test "accepting all leaves what he chose" {
  set_time_limit(120s)
  tab = open_subjects(with_honors())
  tab.type("Area of English 9, Full year 2023–24", "Elective")
  tab.click("Accept all suggestions")
  expect chosen(tab) == ["elective", "arts", "science"]
}

test "a record of 128 courses can be placed at once, and the last of them changed" {
  set_time_limit(120s)
  tab = open_subjects(
    fixtures.transfer(List.filled_by(128, at => fixtures.line("Spanish {at + 20}", "B")))
  )
  tab.click("Accept all suggestions")

  // Only the rows in view are drawn.
  tab.scroll_by(css("html"), 0.0, 5600.0)
  tab.type("Area of Spanish 147, Full year 2023–24", "Elective")
  go_to(tab, "Report")
  expect tab.texts(css(".area td:nth-child(3)")) == ["0", "0", "0", "0", "127", "0", "0", "1"]
}

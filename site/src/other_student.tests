// What becomes of a form that's half done when another student's report takes the place of its own.
import json
import test_tabs { BrowserTab, css, open_tab }
import ./rules/fixtures { line, record_of }
import ./rules/record { Record }
import ./views/pages { go_to, open_with }

with test_tabs

// The two have the same ids for their schools and their lines, as any two reports are likely to.
fn ana() -> Record { record_of([line("Latin", "A")]) }

fn ben() -> Record {
  Record { ..record_of([line("Physics", "C")]), student: "Ben" }
}

fn open_file(tab: BrowserTab, record: Record) {
  tab.add_file("report.json", "application/json", json.encode(record).bytes)
  tab.type(css("input[type=file]"), "report.json")
  tab.click("Replace")
}

test "a correction isn't saved over the course of a student whom another tab has opened" {
  set_time_limit(120s)
  (one, other) = (open_with(ana()), open_tab("/"))
  go_to(one, "Courses")
  one.click("Edit Latin, Full year 2023–24")
  open_file(other, ben())
  if one.is_visible("Save course") { one.click("Save course") }
  expect one.texts(css(".summary h1")) == ["Ben"] and one.texts(css(".course-title")) == ["Physics"]
}

test "a half-typed line isn't carried into the next student's report" {
  set_time_limit(120s)
  tab = open_with(ana())
  go_to(tab, "Courses")
  tab.type("Course title", "Greek")
  tab.type("Credit attempted", "10")
  open_file(tab, ben())
  go_to(tab, "Courses")
  expect tab.value("Course title") == "" and tab.value("Credit attempted") == ""
}

// Each of these changes the report later, when its dialog is answered.
const dialogs = [
  ("Schools", "Add a school"),
  ("Schools", "Edit School 1"),
  ("Schools", "Remove School 1"),
  ("Courses", "Paste several"),
  ("Courses", "Edit Latin, Full year 2023–24"),
  ("Courses", "Remove Latin, Full year 2023–24"),
]

test "a dialog stays open while the report is its own student's, and no longer" {
  set_time_limit(120s)
  tab = open_with(ana())
  var outlasting = List<Text>()
  for (step, button) in dialogs {
    tab.store(:unsent, "record", json.encode(ana()))
    go_to(tab, step)
    tab.click(button)
    tab.store(:unsent, "record", json.encode(Record { ..ana(), counselor: "Ms. Ito" }))
    expect tab.count(css("dialog")) == 1

    tab.store(:unsent, "record", json.encode(ben()))
    if tab.count(css("dialog")) > 0 {
      outlasting.push(button)
      tab.click("Cancel")
    }

    expect tab.stored(:unsent, "record") == json.encode(ben())
  }

  expect outlasting == []
}

test "a half-typed requirement isn't carried into the next student's report" {
  set_time_limit(120s)
  tab = open_with(ana())
  go_to(tab, "Subjects")
  tab.type("Required in Math", "3")
  tab.store(:unsent, "record", json.encode(ben()))
  expect tab.value("Required in Math") == ""
  go_to(tab, "Report")
  expect tab.stored(:unsent, "record") == json.encode(ben())
}

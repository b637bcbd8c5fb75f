import json
import test_tabs { css, open_tab }
import ../rules/example
import ./pages { answer, go_to, open_with, totals }

with test_tabs

test "an answer can be undone and redone" {
  tab = open_with(example.record())
  expect tab.is_disabled("Undo")
  go_to(tab, "Repeats")
  answer(tab, "Repeat of the first half")
  expect totals(tab)[1] == "13 5/6"
  tab.click("Undo")
  expect totals(tab)[1] == "14 1/3" and tab.count(css(".question")) == 3
  tab.click("Redo")
  expect totals(tab)[1] == "13 5/6"
}

test "a burst of typing in one field is one step" {
  tab = open_with(example.record())
  tab.type("Counselor's name", "Bell")
  for name in ["A", "An", "Ana"] { tab.type("Student's name", name) }
  tab.click("Undo")
  expect tab.value("Student's name") == "Marisol Vega" and tab.value("Counselor's name") == "Bell"
}

test "Undo can't erase another tab's work" {
  (one, other) = (open_with(example.record()), open_tab("/"))
  one.type("Student's name", "Ana")
  other.type("Counselor's name", "Bell")
  expect one.value("Counselor's name") == "Bell" and one.is_disabled("Undo")
}

test "a new report asks first, and can be undone" {
  tab = open_with(example.record())
  for (reply, name) in [("Cancel", "Marisol Vega"), ("Replace", "")] {
    tab.click("New")
    tab.click("Blank report")
    tab.click(reply)
    expect tab.value("Student's name") == name
  }

  tab.click("Undo")
  expect tab.value("Student's name") == "Marisol Vega"
}

test "a saved file opens in another browser, with its answers" {
  tab = open_with(example.settled())
  tab.click("Save file")
  [file] = tab.downloads() else panic("one file is saved")
  expect file.name == "Marisol Vega school report.json"

  other = open_tab("/", browser: "home")
  other.add_file(file.name, "application/json", file.body)
  other.type(css("input[type=file]"), file.name)
  expect totals(other) == ["3.461", "14 1/6"]
}

test "a file that isn't a report changes nothing" {
  tab = open_with(example.record())
  text = each(
    Text("hello"),
    `{"name":"something else"}`,
    json.encode(example.record()).replace("3000", "0"),
  )
  tab.add_file("other.json", "application/json", text.bytes)
  tab.type(css("input[type=file]"), "other.json")
  expect tab.is_visible("That file doesn't hold a saved report.")
  expect totals(tab) == ["3.331", "14 1/3"]
}

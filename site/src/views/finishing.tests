import test_tabs { css, open_tab }
import time
import ../rules/answers { Difference }
import ../rules/example
import ../rules/fixtures { halves, north, south, transfer }
import ../rules/record { Record }
import ./pages { answer, go_to, open_repeats, open_with, questions, totals }

with test_tabs

test "an unresolved possible repeat blocks finishing, down to the last one" {
  tab = open_with(example.record())
  for choice in ["Repeat of the second half", "Two parts of one course", "Different courses"] {
    go_to(tab, "Report")
    expect tab.is_disabled("Finish report") and tab.is_visible(css(".draft"))
    tab.click("Settle the possible repeats")
    answer(tab, choice)
  }

  go_to(tab, "Report")
  tab.click("Finish report")
  tab.reload()
  go_to(tab, "Report")
  expect tab.is_visible("Print report") and not tab.is_visible(css(".draft"))
  expect tab.has_text(css(".signature .date"), "Finished on")
}

test "a change makes a finished report a draft again, and the page says so" {
  tab = open_with(example.settled())
  go_to(tab, "Report")
  tab.click("Finish report")
  tab.type("A word to the college (optional)", "She has moved twice.")
  expect tab.is_visible("The report has changed, so it's a draft again.")
  expect tab.is_visible(css(".draft")) and tab.texts(css(".statement")) == ["She has moved twice."]
}

test "an empty report lists what's missing" {
  tab = open_tab("/")
  tab.click("Start a report")
  for step in ["Courses", "Repeats", "Policy", "Subjects", "Report"] { tab.click("Next: {step}") }
  expect tab.texts(css(".checklist button"))
    == ["Name the student", "Name the counselor", "Say which school is yours", "Enter the courses"]
  expect tab.is_disabled("Finish report")
}

test "a report that was saved as finished keeps its answers, but a new question makes it a draft" {
  var saved = transfer([
    north("Band", "A", "1", 2023, :full_year),
    south("Band", "95", "10", 2024, :full_year),
    north("Geometry", "D", "0.5", 2024, :fall),
    south("Geometry (Repeat)", "85", "5", 2024, :spring),
  ])
  saved.answers.differences.push(Difference { sides: [[4], [5]] })
  saved.finished_on = time.Date.of(2027, 1, 7)
  tab = open_repeats(saved)
  expect questions(tab) == ["Does Geometry (Repeat) repeat Geometry?"]
  expect tab.is_visible("Reopen Band and Band")
  go_to(tab, "Report")
  expect tab.is_visible(css(".draft")) and tab.is_disabled("Finish report")
  tab.click("Settle the possible repeats")
  answer(tab, "It's a repeat")
  go_to(tab, "Report")
  tab.click("Finish report")
  expect not tab.is_visible(css(".draft")) and totals(tab) == ["3.800", "2 1/2"]
}

test "a report that was finished with the same half joined twice opens as a draft" {
  saved = halves("Algebra I Term 1", "Algebra I Term 1")
  tab = open_repeats(Record { ..saved, finished_on: time.Date.of(2027, 1, 7) })
  expect questions(tab) == ["Does Algebra I Term 1 repeat Algebra I Term 1?"]
  go_to(tab, "Report")
  expect tab.is_visible(css(".draft")) and tab.is_disabled("Finish report")
}

// An earlier version of the page saved this, under "Latest grade". It has a D, an A and a Pass in
// Art, which were joined as parts that come to 1 1/3 credits.
const finished_report: Str = embed "golden/finished_report.json"

test "a finished report that was saved earlier opens finished, and its Pass still gives way" {
  tab = open_tab("/")
  tab.add_file("report.json", "application/json", finished_report.bytes)
  tab.type(css("input[type=file]"), "report.json")
  go_to(tab, "Report")
  expect tab.is_visible("Print report") and not tab.is_visible(css(".draft"))
  expect tab.texts(css(".figures dd")) == ["2.200", "1"]
  expect tab.texts(css(".line .earned")) == ["1/2", "1/3", "1/6"]
}

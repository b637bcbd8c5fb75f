import test_tabs { css, open_tab }
import ../rules/example
import ./pages { answer, go_to, open_with }

with test_tabs

test "an unresolved possible repeat blocks finishing, down to the last one" {
  tab = open_with(example.record())
  for choice in ["Repeat of the second half", "Two parts of one course", "Different courses"] {
    go_to(tab, "Report")
    expect tab.is_disabled("Finish report") and tab.is_visible(css(".draft"))
    tab.click("Settle the possible repeats")
    answer(tab, choice)
  }

  go_to(tab, "Report")
  tab.click("Finish report")
  tab.reload()
  go_to(tab, "Report")
  expect tab.is_visible("Print report") and not tab.is_visible(css(".draft"))
  expect tab.has_text(css(".signature .date"), "Finished on")
}

test "a change makes a finished report a draft again, and the page says so" {
  tab = open_with(example.settled())
  go_to(tab, "Report")
  tab.click("Finish report")
  tab.type("A word to the college (optional)", "She has moved twice.")
  expect tab.is_visible("The report has changed, so it's a draft again.")
  expect tab.is_visible(css(".draft")) and tab.texts(css(".statement")) == ["She has moved twice."]
}

test "an empty report lists what's missing" {
  tab = open_tab("/")
  tab.click("Start a report")
  for step in ["Courses", "Repeats", "Policy", "Subjects", "Report"] { tab.click("Next: {step}") }
  expect tab.texts(css(".checklist button"))
    == ["Name the student", "Name the counselor", "Say which school is yours", "Enter the courses"]
  expect tab.is_disabled("Finish report")
}

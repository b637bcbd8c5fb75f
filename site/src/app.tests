import test_tabs { BrowserTab, css, open_tab }
import ./views/pages { answer, go_to, questions, totals }

with test_tabs

fn add_school(tab: BrowserTab, name: Str, units: Str, scale: Str, is_ours: Bool = false) {
  tab.click("Add a school")
  tab.type("School's name", name)
  tab.type("Credit for a full-year course", units)
  tab.click("Common scales")
  tab.click(scale)
  if is_ours { tab.click("This is our school, which sends the report") }
  tab.click("Save school")
}

fn add_course(tab: BrowserTab, term: Str, title: Str, mark: Str, credit: Str) {
  tab.type("Term", term)
  tab.type("Course title", title)
  tab.type("Grade as printed", mark)
  tab.type("Credit attempted", credit)
  tab.click("Add course")
}

test "a counselor goes from a blank page to a finished report" {
  set_time_limit(120s)
  tab = open_tab("/")
  tab.click("Start a report")
  tab.type("Student's name", "Ana Ruiz")
  tab.type("Counselor's name", "Sam Bell")
  add_school(tab, "North", "10", "100 points, 60 passes")
  add_school(tab, "South", "1", "Letters A to F", is_ours: true)

  tab.click("Next: Courses")
  add_course(tab, "Fall", "Biology", "88", "5")
  add_course(tab, "Fall", "Economics", "65", "5")
  tab.click(css(".school-name", text: "South"))
  tab.type("Level", "Pass or fail")
  add_course(tab, "Spring", "Swimming", "F", "0.25")
  add_course(tab, "Spring", "Bio", "C", "0.5")
  add_course(tab, "Spring", "Econ", "A", "0.5")

  tab.click("Next: Repeats")
  expect tab.is_visible("Joined across a move")
  answer(tab, "It's a repeat")
  go_to(tab, "Report")
  tab.click("Finish report")

  // The average is of 3.3, 2.0 and 4.0. The D was replaced, and the F was pass-or-fail.
  expect tab.texts(css(".figures dd")) == ["3.100", "1 1/2"]
  expect tab.texts(css(".line .earned")) == ["1/2", "0", "0", "1/2", "1/2"]
  expect tab.texts(css(".paper address")) == ["South"] and not tab.is_visible(css(".draft"))
}

test "a new report is empty, and keeps a name after a reload" {
  tab = open_tab("/")
  tab.click("Start a report")
  expect totals(tab) == ["—", "0"]
  tab.type("Student's name", "Ana Ruiz")
  tab.type("Student number (optional)", "42")
  tab.type("Email or phone (optional)", "555-0100")
  tab.reload()
  go_to(tab, "Report")
  expect tab.texts(css(".paper h2")) == ["Ana Ruiz"]
  expect tab.is_visible("Student number 42") and tab.has_text(css(".signature"), "555-0100")
}

test "the example's totals are provisional" {
  tab = open_tab("/")
  tab.click("Try it with an example")
  expect tab.texts(css(".totals dt")) == ["Average, provisional", "Credits, provisional"]

  // The F and the overlap in Algebra 2 still count, for 44.9667 points over 13 1/2 credits.
  expect totals(tab) == ["3.331", "14 1/3"]
}

test "the example runs as README.md shows it" {
  set_time_limit(120s)
  tab = open_tab("/")
  if each(true, false) {
    tab.click("Try it with an example")
  } else {
    tab.click("Start a report")
    tab.type("Student's name", "Ana Ruiz")
    for button in ["New", "The example", "Replace"] { tab.click(button) }
  }

  expect tab.texts(css(".summary h1")) == ["Marisol Vega"] and totals(tab) == ["3.331", "14 1/3"]
  go_to(tab, "Repeats")
  expect tab.texts(css(".waiting")) == ["3"]
  for (question, choice, average, credits) in [
    ("Does Algebra 1B repeat Algebra I?", "Repeat of the second half", "3.459", "14 1/3"),
    ("Does Algebra II repeat Algebra 2?", "Two parts of one course", "3.461", "14 1/6"),
    ("Does Choir repeat Concert Choir?", "Different courses", "3.461", "14 1/6"),
  ] {
    expect questions(tab)[0] == question and tab.is_visible("Average, provisional")
    answer(tab, choice)
    expect totals(tab) == [average, credits]
  }

  expect tab.texts(css(".totals dt")) == ["Average", "Credits"]
  go_to(tab, "Report")
  expect tab.texts(css(".figures dd")) == ["3.461", "3.571", "14 1/6", "1 1/3"]
  expect tab.is_visible(css(".draft"))
  tab.click("Finish report")
  expect not tab.is_visible(css(".draft")) and tab.has_text(css(".signature .date"), "Finished on")
  expect tab.is_visible("Print report")
}

test "the page says so if what was saved can't be read" {
  tab = open_tab("/")
  tab.store(:unsent, "record", "not a record")
  tab.reload()
  expect tab.is_visible("The report that this browser had saved can't be read.")
}

test "printing from any step gives the report and nothing else" {
  tab = open_tab("/")
  tab.click("Try it with an example")
  expect tab.is_visible("Student's name") and not tab.is_visible(css(".paper"))
  tab.set_printing(true)
  expect tab.is_visible(css(".paper")) and not tab.is_visible("Student's name")
}

test "every step fits a phone" {
  tab = open_tab("/")
  tab.resize(360, 800)
  expect not tab.overflows_horizontally(css("html"))
  tab.click("Try it with an example")
  for step in Step.all {
    go_to(tab, step.label)
    expect not tab.overflows_horizontally(css("html"))
  }

  expect not tab.overflows_horizontally(css(".steps [role=tablist]"))
}

test "random clicks and typing never break the page" {
  set_time_limit(120s)
  tab = open_tab("/")
  tab.click("Try it with an example")
  go_to(tab, Step.all[each(0..Step.all.size)].label)
  tab.run_random_steps(40)
}

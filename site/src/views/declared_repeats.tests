// Lines that call themselves repeats, whether or not another line looks like them.
import test_tabs { css, open_tab }
import ../rules/fixtures { line, north, south, transfer, two_years }
import ../rules/record { Record }
import ./pages { answer, can_finish, go_to, open_repeats, questions, totals }

with test_tabs

test "a credit recovery blocks finishing until he picks the course that it repeats" {
  tab = open_repeats(two_years("Algebra I", "Credit Recovery"))
  expect not can_finish(tab)
  expect tab.texts(css(".waiting")) == ["1"]
  expect not tab.is_visible("No possible repeat is waiting for an answer.")
  go_to(tab, "Report")
  expect tab.has_text(css(".draft"), "With 1 possible repeat unresolved")
  tab.click("Settle the possible repeats")
  tab.type("The course that it repeats", "Algebra I, Full year 2023–24")
  answer(tab, "It's a repeat")
  expect can_finish(tab) and totals(tab) == ["3.000", "1"]
}

test "a line that repeats nothing counts in full, with a note, until that's undone or reopened" {
  set_time_limit(120s)
  tab = open_repeats(two_years("Algebra I", "Credit Recovery"))
  tab.click("It repeats nothing on this record")
  tab.click("Undo")
  expect not can_finish(tab)
  tab.click("Redo")
  tab.click("Save file")
  [file] = tab.downloads() else panic("one file is saved")

  other = open_tab("/", browser: "home")
  other.add_file(file.name, "application/json", file.body)
  other.type(css("input[type=file]"), file.name)
  go_to(other, "Report")
  other.click("Finish report")
  expect other.texts(css(".figures dd")) == ["2.000", "2"] and not other.is_visible(css(".draft"))
  expect other.has_text(
    css(".notes"),
    "The counselor answered that Credit Recovery (South, Full year 2024–25) repeats nothing on this record.",
  )

  go_to(other, "Repeats")
  other.click("Reopen Credit Recovery")
  expect not can_finish(other)
}

test "a half that calls itself a repeat is asked about, and blocks finishing" {
  (title, choice, credits, average) = each(
    ("Geometry (Repeat)", "It's a repeat", "1/2", "3.000"),
    ("Geometry (Repeat)", "Two parts of one course", "1", "2.000"),
    ("GEOMETRY RETAKE", "It's a repeat", "1/2", "3.000"),
    ("GEOMETRY RETAKE", "Two parts of one course", "1", "2.000"),
  )
  tab = open_repeats(transfer([
    north("Geometry", "D", "0.5", 2024, :fall),
    south(title, "85", "5", 2024, :spring),
  ]))
  expect questions(tab) == ["Does {title} repeat Geometry?"]
  go_to(tab, "Report")
  expect tab.is_disabled("Finish report")
  tab.click("Settle the possible repeats")
  answer(tab, choice)
  if choice == "Two parts of one course" { tab.click("It repeats nothing on this record") }
  go_to(tab, "Report")
  tab.click("Finish report")
  expect tab.texts(css(".figures dd")) == [average, credits]
}

test "a look-alike that's called different, or a part, has still to be explained" {
  (choice, at_north, at_south, credits) =
    each(("Different courses", "1", "10", "2"), ("Two parts of one course", "0.5", "5", "1"))
  tab = open_repeats(transfer([
    north("Band", "D", at_north, 2023, :full_year),
    south("Band (Repeat)", "85", at_south, 2024, :full_year),
  ]))
  answer(tab, choice)
  expect not can_finish(tab)
  tab.click("It repeats nothing on this record")
  expect can_finish(tab) and totals(tab) == ["2.000", credits]
}

test "a look-alike that's called a repeat is settled in one click" {
  tab = open_repeats(two_years("Band", "Band (Repeat)"))
  answer(tab, "It's a repeat")
  expect can_finish(tab) and totals(tab) == ["3.000", "1"]
}

fn recovered_twice() -> Record {
  transfer([
    north("Algebra I", "D", "1", 2023, :full_year),
    line("Credit Recovery", "85", "10", year: 2025, at: 2),
    line("Credit Recovery", "55", "10", year: 2024, at: 2),
  ])
}

test "a credit recovery that's repeated by another has still to be explained" {
  tab = open_repeats(recovered_twice())
  answer(tab, "It's a repeat")
  expect not can_finish(tab)
  expect tab.texts(css(".unexplained .label small")) == ["South · Full year 2024–25 · 1 credit"]

  if each(true, false) {
    tab.type("The course that it repeats", "Algebra I, Full year 2023–24")
    answer(tab, "It's a repeat")
    expect totals(tab) == ["3.000", "1"]
  } else {
    tab.click("It repeats nothing on this record")
    expect totals(tab) == ["2.000", "2"]
  }

  expect can_finish(tab)
}

test "the first still repeats nothing once the second is called a repeat of it" {
  var given = recovered_twice()
  for id in [5, 6] { given.answers.say_repeats_nothing(id) }
  tab = open_repeats(given)
  answer(tab, "It's a repeat")
  expect can_finish(tab) and totals(tab) == ["2.000", "2"]
  expect tab.texts(css(".settled .badge"))
    == ["Credit counted once", "Repeats nothing on this record"]
}

// What the page asks and reports when titles are copied just as the transcripts print them.
import test_tabs { BrowserTab, css }
import time
import ./rules/answers { Difference }
import ./rules/fixtures { halves, north, south, transfer, two_years }
import ./views/pages { answer, go_to, open_repeats, paste, questions, totals }

with test_tabs

test "a half that calls itself a repeat is asked about, and blocks finishing" {
  (title, choice, credits, average) = each(
    ("Geometry (Repeat)", "It's a repeat", "1/2", "3.000"),
    ("Geometry (Repeat)", "Two parts of one course", "1", "2.000"),
    ("GEOMETRY RETAKE", "It's a repeat", "1/2", "3.000"),
    ("GEOMETRY RETAKE", "Two parts of one course", "1", "2.000"),
  )
  tab = open_repeats(transfer([
    north("Geometry", "D", "0.5", 2024, :fall),
    south(title, "85", "5", 2024, :spring),
  ]))
  expect questions(tab) == ["Does {title} repeat Geometry?"]
  go_to(tab, "Report")
  expect tab.is_disabled("Finish report")
  tab.click("Settle the possible repeats")
  answer(tab, choice)
  if choice == "Two parts of one course" { tab.click("It repeats nothing on this record") }
  go_to(tab, "Report")
  tab.click("Finish report")
  expect tab.texts(css(".figures dd")) == [average, credits]
}

test "plain halves are joined beside a credit recovery, whichever was entered first" {
  recovery = south("Geometry Credit Recovery", "85", "5", 2024, :spring)
  plain = south("Geometry", "95", "5", 2024, :spring)
  (second, third) = each((recovery, plain), (plain, recovery))
  tab = open_repeats(transfer([north("Geometry", "D", "0.5", 2024, :fall), second, third]))
  expect questions(tab) == ["Does Geometry Credit Recovery repeat Geometry?"]
  expect tab.is_visible("Joined across a move")
  answer(tab, "Repeat of the first half")
  expect tab.texts(css(".earns")) == ["earns 0", "earns 1/2", "earns 1/2"]
  expect questions(tab).is_empty() and totals(tab) == ["3.500", "1"]
}

test "a report that was saved as finished keeps its answers, but a new question makes it a draft" {
  var saved = transfer([
    north("Band", "A", "1", 2023, :full_year),
    south("Band", "95", "10", 2024, :full_year),
    north("Geometry", "D", "0.5", 2024, :fall),
    south("Geometry (Repeat)", "85", "5", 2024, :spring),
  ])
  saved.answers.differences.push(Difference { sides: [[4], [5]] })
  saved.finished_on = time.Date.of(2027, 1, 7)
  tab = open_repeats(saved)
  expect questions(tab) == ["Does Geometry (Repeat) repeat Geometry?"]
  expect tab.is_visible("Reopen Band and Band")
  go_to(tab, "Report")
  expect tab.is_visible(css(".draft")) and tab.is_disabled("Finish report")
  tab.click("Settle the possible repeats")
  answer(tab, "It's a repeat")
  go_to(tab, "Report")
  tab.click("Finish report")
  expect not tab.is_visible(css(".draft")) and totals(tab) == ["3.800", "2 1/2"]
}

test "a repeat is asked about under two schools' catalog codes, which are still printed" {
  tab = open_repeats(two_years("1200310 Algebra 1", "MA201 Algebra 1"))
  expect questions(tab) == ["Does MA201 Algebra 1 repeat 1200310 Algebra 1?"]
  answer(tab, "It's a repeat")
  go_to(tab, "Report")
  expect tab.texts(css(".figures dd")) == ["3.000", "1"]
  expect tab.texts(css(".line .title")) == ["1200310 Algebra 1 [1]", "MA201 Algebra 1 [1]"]
}

test "halves with catalog codes are joined across a move" {
  tab = open_repeats(transfer([
    north("2000310 Biology", "B", "0.5", 2024, :fall),
    south("SC110 Biology", "95", "5", 2024, :spring),
  ]))
  expect questions(tab).is_empty() and tab.is_visible("Joined across a move")
  go_to(tab, "Report")
  expect tab.texts(css(".figures dd")) == ["3.500", "1"]
  expect tab.has_text(
    css(".paper"),
    "2000310 Biology (North, Fall 2024–25) and SC110 Biology (South, Spring 2024–25) are one course. Each part keeps its own grade, and together they earn 1 credit.",
  )
}

test "a number later in a title still tells courses apart" {
  tab = open_repeats(transfer([
    north("1200310 Algebra 1", "B", "1", 2023, :full_year),
    south("MA301 Algebra 2", "85", "10", 2024, :full_year),
    south("English 101", "85", "5", 2024, :fall),
    south("English 102", "85", "5", 2024, :spring),
  ]))
  expect questions(tab).is_empty() and tab.count(css(".settled")) == 0
  expect totals(tab) == ["3.000", "3"]
}

test "a pasted row's level is read from after its catalog code" {
  tab = paste("South", "SC340 AP Biology 95 5")
  expect tab.texts(css(".pasted span")) == ["AP, IB or college · 95 → A · 1/2 credit"]
  tab.click("Add them all")
  expect tab.texts(css(".course-title")) == ["SC340 AP Biology"]
  expect totals(tab) == ["4.000", "1/2"]
}

test "a repeat is asked about when World or American is cut short" {
  (full, short) = each(("World History", "W HIST"), ("US History", "Am History"))
  tab = open_repeats(two_years(full, short))
  expect questions(tab) == ["Does {short} repeat {full}?"]
  answer(tab, "It's a repeat")
  expect totals(tab) == ["3.000", "1"]
}

test "a repeat is asked about when its number or its half is written another way" {
  (first, again) = each(
    ("English III", "English IIIB"),
    ("English 9", "ENGLISH 09"),
    ("Geometry", "Geometry 2nd Semester"),
  )
  tab = open_repeats(transfer([
    north(first, "D", "1", 2023, :full_year),
    south(again, "85", "5", 2024, :fall),
  ]))
  expect questions(tab) == ["Does {again} repeat {first}?"]
  answer(tab, "Repeat of the second half")
  expect totals(tab) == ["2.000", "1"]
}

test "a half that's taken twice in one year is asked about, in Roman numerals too" {
  title = each("Algebra IB", "English IIIA")
  tab = open_repeats(transfer([
    north(title, "D", "0.5", 2024, :fall),
    south(title, "85", "5", 2024, :spring),
  ]))
  expect questions(tab) == ["Does {title} repeat {title}?"]
}

test "a course that's named by its code is asked about when it's taken again" {
  again = each("ENG101 Honors", "ENG101 (Repeat)")
  tab = open_repeats(two_years("ENG101", again))
  expect questions(tab) == ["Does {again} repeat ENG101?"]
  answer(tab, "It's a repeat")
  expect totals(tab) == ["3.000", "1"]
}

test "halves that are named by their codes are joined only if it's one code" {
  (fall, spring, joined) =
    each(("ENG101 A", "ENG101 B", 1), ("1200310 A", "1200310 B", 1), ("ENG101 A", "MTH101 B", 0))
  tab = open_repeats(halves(fall, spring, has_moved: true))
  expect questions(tab).is_empty() and tab.count(css(".settled")) == joined
  expect totals(tab) == ["2.000", "1"]
}

test "a likely repeat is asked about, though its titles name parts" {
  (fall, spring) =
    each(("Health S1", "Health S2"), ("Health A", "Health B"), ("Algebra 1B", "Algebra 1"))
  tab = open_repeats(halves(fall, spring, has_moved: true))
  expect questions(tab) == ["Does {spring} repeat {fall}?"]
  answer(tab, "It's a repeat")
  expect totals(tab) == ["3.000", "1/2"]
}

test "plain halves are still joined unasked" {
  (fall, spring) =
    each(("Algebra 1A", "Algebra 1B"), ("Algebra 1A", "Algebra 1"), ("Geometry", "Geometry"))
  tab = open_repeats(halves(fall, spring, has_moved: true))
  expect questions(tab).is_empty() and tab.is_visible("Joined across a move")
  expect totals(tab) == ["2.000", "1"]
}

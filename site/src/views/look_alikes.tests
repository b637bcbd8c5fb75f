// Which titles the page takes for one course's, when they're copied just as they were printed.
import test_tabs { css }
import ../rules/fixtures { north, south, transfer, two_years }
import ./pages { answer, go_to, open_repeats, questions, totals }

with test_tabs

test "a repeat is asked about when World or American is cut short" {
  (full, short) = each(("World History", "W HIST"), ("US History", "Am History"))
  tab = open_repeats(two_years(full, short))
  expect questions(tab) == ["Does {short} repeat {full}?"]
  answer(tab, "It's a repeat")
  expect totals(tab) == ["3.000", "1"]
}

test "a repeat is asked about when its number or its half is written another way" {
  (first, again) = each(
    ("English III", "English IIIB"),
    ("English 9", "ENGLISH 09"),
    ("Geometry", "Geometry 2nd Semester"),
  )
  tab = open_repeats(transfer([
    north(first, "D", "1", 2023, :full_year),
    south(again, "85", "5", 2024, :fall),
  ]))
  expect questions(tab) == ["Does {again} repeat {first}?"]
  answer(tab, "Repeat of the second half")
  expect totals(tab) == ["2.000", "1"]
}

test "a repeat is asked about under two schools' catalog codes, which are still printed" {
  tab = open_repeats(two_years("1200310 Algebra 1", "MA201 Algebra 1"))
  expect questions(tab) == ["Does MA201 Algebra 1 repeat 1200310 Algebra 1?"]
  answer(tab, "It's a repeat")
  go_to(tab, "Report")
  expect tab.texts(css(".figures dd")) == ["3.000", "1"]
  expect tab.texts(css(".line .title")) == ["1200310 Algebra 1 [1]", "MA201 Algebra 1 [1]"]
}

test "a course that's named by its code is asked about when it's taken again" {
  again = each("ENG101 Honors", "ENG101 (Repeat)")
  tab = open_repeats(two_years("ENG101", again))
  expect questions(tab) == ["Does {again} repeat ENG101?"]
  answer(tab, "It's a repeat")
  expect totals(tab) == ["3.000", "1"]
}

test "a number later in a title still tells courses apart" {
  tab = open_repeats(transfer([
    north("1200310 Algebra 1", "B", "1", 2023, :full_year),
    south("MA301 Algebra 2", "85", "10", 2024, :full_year),
    south("English 101", "85", "5", 2024, :fall),
    south("English 102", "85", "5", 2024, :spring),
  ]))
  expect questions(tab).is_empty() and tab.count(css(".settled")) == 0
  expect totals(tab) == ["3.000", "3"]
}

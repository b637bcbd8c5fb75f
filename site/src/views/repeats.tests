import test_tabs { css }
import ../rules/example
import ../rules/fixtures { line, north, record_of, south, transfer }
import ./pages { answer, open_repeats, questions, totals }

with test_tabs

test "answering the example's questions gives the figures that were worked out by hand" {
  tab = open_repeats(example.record())
  expect tab.texts(css(".waiting")) == ["3"]
  expect questions(tab) == [
    "Does Algebra 1B repeat Algebra I?",
    "Does Algebra II repeat Algebra 2?",
    "Does Choir repeat Concert Choir?",
  ]
  answer(tab, "Repeat of the second half")
  expect tab.is_visible("The 1/6 credit that they share is earned once.")
  answer(tab, "Two parts of one course")
  answer(tab, "Different courses")
  expect tab.is_visible("No possible repeat is waiting for an answer.")
  expect totals(tab) == ["3.461", "14 1/6"]
  expect tab.texts(css(".totals dt")) == ["Average", "Credits"]
}

test "the ruler puts a repeat under the half that it repeats" {
  tab = open_repeats(example.settled())
  expect tab.texts(css(".settled:first-child .earns")) == ["earns 1/2", "earns 0", "earns 1/2"]
  [fall, spring, summer] = [2, 3, 4].map(
    at => tab.bounding_box(css(".settled:first-child .part:nth-child({at}) i"))
  ) else panic("there are three")
  expect (fall.x + fall.width - spring.x).abs() < 1.0
  expect (summer.x, summer.width) == (spring.x, spring.width)
}

test "an answer's sketch shows the half that it names" {
  tab = open_repeats(example.record())
  bars = ".question:first-of-type .choice:nth-child(2) i"
  whole = tab.bounding_box(css("{bars}:first-child"))
  half = tab.bounding_box(css("{bars}:last-child"))
  expect (half.x - whole.x, half.width) == (whole.width / 2.0, whole.width / 2.0)
}

test "an answer can be reopened" {
  tab = open_repeats(example.settled())
  tab.click("Reopen Concert Choir and Choir")
  tab.click("Reopen Algebra 2")
  expect questions(tab) == ["Does Algebra II repeat Algebra 2?", "Does Choir repeat Concert Choir?"]
}

test "halves that were joined by mistake can be called a repeat" {
  tab = open_repeats(example.settled())
  expect tab.count(css(".badge", text: "Joined across a move")) == 5
  tab.click("Reopen Geometry")
  answer(tab, "It's a repeat")
  expect totals(tab)[1] == "13 2/3"
}

test "one answer settles four years of band" {
  tab = open_repeats(record_of([2023, 2024, 2025, 2026].map(year => line("Band", "A", year: year))))
  expect questions(tab).size == 6
  answer(tab, "All 4 with this title are different")
  expect questions(tab).is_empty() and totals(tab) == ["4.000", "4"]
}

test "an answer about years of band doesn't settle a line that calls itself a repeat" {
  years = [2023, 2024, 2025].map(year => line("Band", "D", year: year))
  tab = open_repeats(record_of(years + [line("Band (Repeat)", "A", year: 2026)]))
  expect questions(tab)[0] == "Does Band repeat Band?"
  tab.click(css(".question:first-of-type .choice:last-child"))
  expect questions(tab) == List.filled(3, Text("Does Band (Repeat) repeat Band?"))
}

test "a course that was taken three times earns credit once" {
  tab = open_repeats(record_of([
    line("Art", "D"),
    line("Art", "A", year: 2024),
    line("Art", "C", year: 2025),
  ]))
  answer(tab, "It's a repeat")
  answer(tab, "It's a repeat")
  expect questions(tab).is_empty() and totals(tab) == ["4.000", "1"]
}

test "a repeat of the last trimester replaces it, though the middle one was joined after it" {
  tab = open_repeats(record_of([
    line("Algebra", "B", "1/3", term: :trimester_1, at: 3),
    line("Algebra Lab", "C", "1/3", term: :trimester_2, at: 3),
    line("Algebra", "F", "1/3", term: :trimester_3, at: 3),
    line("Algebra", "A", "1/3", term: :summer, at: 3),
  ]))
  tab.click(css(".question:nth-of-type(2) strong", text: "Two parts of one course"))
  answer(tab, "Two parts of one course")
  choice = tab.texts(css(".choice strong"))
      .first_where(label => label.contains("the last third") or label.contains("Trimester 3"))
    else panic("it's offered")
  answer(tab, choice)
  expect totals(tab) == ["3.000", "1"]
}

test "a double click answers only one question" {
  tab = open_repeats(record_of(["Art", "Art", "Band", "Band"].map(title => line(title, "A"))))
  tab.resize(1280, 900)
  choice = css(".question:first-of-type .choice:first-child")
  expect tab.bounding_box(choice).y < 900.0
  tab.double_click(choice)
  expect questions(tab) == ["Does Band repeat Band?"]
}

test "courses with unlike titles can be compared by hand" {
  tab = open_repeats(record_of([line("Algebra I", "D"), line("Integrated Math", "B", year: 2024)]))
  expect questions(tab).is_empty() and totals(tab) == ["2.000", "2"]
  tab.type("One course", "Integrated Math, Full year 2024–25")
  tab.type("The other course", "Integrated Math, Full year 2024–25")
  expect questions(tab).is_empty()
  tab.type("The other course", "Algebra I, Full year 2023–24")
  answer(tab, "It's a repeat")
  expect questions(tab).is_empty() and totals(tab) == ["3.000", "1"]
}

test "each choice for a course that's already repeated reads differently, and names its stretch" {
  (stretch, average, credits) = each(
    ("the first third", "2.167", "5/6"),
    ("the second third", "1.833", "2/3"),
    ("the last third", "1.500", "1/2"),
  )
  tab = open_repeats(transfer([
    north("Geometry", "B", "0.5", 2023, :spring),
    south("Geometry", "55", "10", 2024, :full_year),
    line("Geometry", "C", "0.33", year: 2025, term: :trimester_1, at: 3),
  ]))
  answer(tab, "Repeat of the second half")
  labels = tab.texts(css(".choice strong"))
  expect Set.of(labels).size == labels.size
  [choice] = labels.filter(label => label.contains(stretch)) else panic("one choice names it")
  answer(tab, choice)
  expect totals(tab) == [average, credits]
}

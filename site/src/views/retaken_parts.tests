// Retakes of some of a course's parts.
import test_tabs { css }
import ../rules/fixtures { north, sent_by_third, third }
import ./pages { answer, can_finish, open_repeats, questions, totals }

with test_tabs

test "retakes of the first and last trimesters each replace their own F" {
  (a, b, c) =
    each(("Chemistry A", "Chemistry B", "Chemistry C"), ("Chemistry", "Chemistry", "Chemistry"))
  tab = open_repeats(sent_by_third([
    third(a, "F", "0.33", 2023, :trimester_1),
    third(b, "B", "0.33", 2023, :trimester_2),
    third(c, "F", "0.33", 2023, :trimester_3),
    third(a, "A", "0.33", 2024, :trimester_1),
    third(c, "A", "0.33", 2024, :trimester_3),
  ]))
  answer(tab, "Two parts of one course")
  answer(tab, "Repeat of the first third")
  answer(tab, "Repeat of {c} (Trimester 3 2023–24)")
  expect can_finish(tab) and totals(tab) == ["3.667", "1"]
  expect tab.texts(css(".earns")) == ["earns 0", "earns 1/3", "earns 0", "earns 1/3", "earns 1/3"]
}

test "two halves are still joined across an empty trimester" {
  tab = open_repeats(sent_by_third([
    third("Geometry A", "B", "0.5", 2023, :trimester_1),
    third("Geometry B", "A", "0.5", 2023, :trimester_3),
  ]))
  expect questions(tab).is_empty() and totals(tab) == ["3.500", "1"]
}

test "a trimester is still joined to a spring, since no whole term lies between them" {
  tab = open_repeats(sent_by_third([
    third("Geometry", "B", "0.33", 2023, :trimester_1),
    north("Geometry", "A", "0.5", 2023, :spring),
  ]))
  expect questions(tab).is_empty() and totals(tab) == ["3.600", "5/6"]
}

test "each choice names the half that it replaces, if the second was taken before the first" {
  (choice, average) = each(
    ("Repeat of Geometry Semester 2 (Spring 2023–24)", "3.000"),
    ("Repeat of Geometry Semester 1 (Fall 2024–25)", "2.500"),
  )
  tab = open_repeats(sent_by_third([
    north("Geometry Semester 2", "D", "0.5", 2023, :spring),
    north("Geometry Semester 1", "C", "0.5", 2024, :fall),
    north("Geometry Semester 2", "A", "0.5", 2024, :summer),
  ]))
  answer(tab, "Two parts of one course")
  expect tab.texts(css(".choice strong")) == [
    "Repeat of Geometry Semester 2 (Spring 2023–24)",
    "Repeat of Geometry Semester 1 (Fall 2024–25)",
    "Different courses",
  ]
  answer(tab, choice)
  expect totals(tab) == [average, "1"]
}

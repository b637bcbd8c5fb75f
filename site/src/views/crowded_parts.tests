// What becomes of two passed halves that were joined with a third line.
import test_tabs { BrowserTab, css }
import ../rules/fixtures { north, sent_by_third, third }
import ./pages { answer, can_finish, go_to, open_repeats, questions, totals }

with test_tabs

fn joined_after(first_mark: Str) -> BrowserTab {
  tab = open_repeats(sent_by_third([
    third("Geometry", first_mark, "0.33", 2023, :trimester_1),
    north("Geometry", "A", "0.5", 2024, :fall),
    north("Geometry", "C", "0.5", 2025, :spring),
  ]))
  answer(tab, "Two parts of one course")
  answer(tab, "Two parts of one course")
  tab
}

test "a withdrawal gives way to the two halves" {
  tab = joined_after("W")
  expect totals(tab) == ["3.000", "1"] and can_finish(tab)
  expect tab.texts(css(".earns")) == ["earns 0", "earns 1/2", "earns 1/2"]
}

test "a withdrawal or a No pass gives way before a Pass does" {
  tab = open_repeats(sent_by_third([
    third("Art", "P", "0.33", 2023, :trimester_1),
    north("Art", "A", "0.5", 2024, :fall),
    north("Art", each("W", "NP"), "0.5", 2025, :spring),
  ]))
  answer(tab, "Two parts of one course")
  answer(tab, "Two parts of one course")
  expect tab.texts(css(".earns")) == ["earns 1/3", "earns 1/2", "earns 0"]
}

test "the halves are asked about again when the grade that pushed them together is removed" {
  set_time_limit(120s)
  tab = joined_after("B")
  expect totals(tab) == ["3.333", "1"]
  go_to(tab, "Courses")
  tab.click(css(".school-name", text: "Third"))
  tab.click("Remove Geometry, Trimester 1 2023–24")
  tab.click("Remove")
  expect not can_finish(tab) and questions(tab) == ["Does Geometry repeat Geometry?"]

  (choice, average, credits) =
    each(("Two parts of one course", "3.000", "1"), ("It's a repeat", "4.000", "1/2"))
  answer(tab, choice)
  expect totals(tab) == [average, credits] and can_finish(tab)
}

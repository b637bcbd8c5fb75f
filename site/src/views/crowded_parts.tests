// What becomes of two passed halves that were joined with a third line.
import test_tabs { BrowserTab, css }
import ../rules/fixtures { north, sent_by_third, trimester }
import ./pages { answer, can_finish, open_repeats, totals }

with test_tabs

fn joined_after(first_mark: Str) -> BrowserTab {
  tab = open_repeats(sent_by_third([
    trimester("Geometry", first_mark, 2023, :trimester_1),
    north("Geometry", "A", "0.5", 2024, :fall),
    north("Geometry", "C", "0.5", 2025, :spring),
  ]))
  answer(tab, "Two parts of one course")
  answer(tab, "Two parts of one course")
  tab
}

test "a withdrawal gives way to the two halves" {
  tab = joined_after("W")
  expect totals(tab) == ["3.000", "1"] and can_finish(tab)
  expect tab.texts(css(".earns")) == ["earns 0", "earns 1/2", "earns 1/2"]
}

test "a withdrawal or a No pass gives way before a Pass does" {
  tab = open_repeats(sent_by_third([
    trimester("Art", "P", 2023, :trimester_1),
    north("Art", "A", "0.5", 2024, :fall),
    north("Art", each("W", "NP"), "0.5", 2025, :spring),
  ]))
  answer(tab, "Two parts of one course")
  answer(tab, "Two parts of one course")
  expect tab.texts(css(".earns")) == ["earns 1/3", "earns 1/2", "earns 0"]
}

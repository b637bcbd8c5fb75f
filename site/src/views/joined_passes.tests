// What a Pass does to a course whose parts come to more than one credit.
import test_tabs { BrowserTab, css }
import ../rules/fixtures { line, north, transfer }
import ../rules/policy { Policy, RepeatRule }
import ../rules/record { Record }
import ./pages { answer, go_to, open_repeats, questions, totals }

with test_tabs

fn art(first_mark: Str) -> Record {
  transfer([
    line("Art", first_mark, "0.33", term: :trimester_1, at: 3),
    north("Art", "D", "0.5", 2024, :fall),
    north("Art", "A", "0.5", 2025, :fall),
  ])
}

fn join_all(tab: BrowserTab) {
  while not questions(tab).is_empty() { answer(tab, "Two parts of one course") }
}

test "a Pass that was joined first gives way to the two halves" {
  tab = open_repeats(art(each("P", "NP")))
  join_all(tab)
  go_to(tab, "Report")
  expect tab.texts(css(".figures dd")) == ["2.500", "1"]
  expect tab.texts(css(".line td:last-child")) == ["—", "1/2", "1/2"]
}

test "a Pass gives way in the other orders of joining too" {
  tab = open_repeats(art("P"))
  tab.click(css(".question:nth-of-type({each(2, 3)}) strong", text: "Two parts of one course"))
  join_all(tab)
  expect totals(tab) == ["2.500", "1"]
}

test "the graded parts earn their own credit under every policy, though the Pass came last" {
  given = transfer([
    north("Art", "D", "0.5", 2023, :fall),
    north("Art", "A", "1/3", 2024, :fall),
    north("Art", "P", "0.5", 2025, :fall),
  ])
  repeats = each(RepeatRule.highest, :latest, :all_grades)
  tab = open_repeats(Record { ..given, policy: Policy { repeats } })
  join_all(tab)
  expect tab.texts(css(".earns")) == ["earns 1/2", "earns 1/3", "earns 1/6"]
}

test "a grade that's later corrected to a Pass gives way too" {
  set_time_limit(120s)
  tab = open_repeats(art("C"))
  join_all(tab)
  go_to(tab, "Courses")
  tab.click(css(".school-name", text: "Third"))
  tab.click("Edit Art, Trimester 1 2023–24")
  tab.type(css("dialog .printed label:nth-child(2) input"), "P")
  tab.click("Save course")
  go_to(tab, "Repeats")
  join_all(tab)
  expect totals(tab) == ["2.500", "1"]
}

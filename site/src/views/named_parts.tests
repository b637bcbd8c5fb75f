// Titles that say which part of a course they are.
import test_tabs { css }
import time
import ../rules/fixtures { halves, north, sent_by_third }
import ../rules/record { Record }
import ./pages { answer, can_finish, go_to, open_repeats, paste, questions, totals }

with test_tabs

test "the same half, taken twice, is asked about and earns credit once" {
  set_time_limit(120s)
  (fall, spring) = each(
    ("Algebra I Term 1", "Algebra I Term 1"),
    ("Algebra I Term 2", "Algebra I Term 2"),
    ("Algebra I First Half", "Algebra I First Half"),
    ("Algebra I 2nd Half", "Algebra I 2nd Half"),
    ("Algebra I Pt 1", "Algebra I Pt 1"),
    ("Algebra I (Fall)", "Algebra I (Fall)"),
    ("Algebra 1A (P)", "Algebra 1A (P)"),
    ("Biology A (P)", "Biology A (P)"),
    ("Geometry", "Geometry Fall"),
  )
  tab = open_repeats(halves(fall, spring))
  expect questions(tab) == ["Does {spring} repeat {fall}?"] and not can_finish(tab)
  answer(tab, "It's a repeat")
  expect totals(tab) == ["3.000", "1/2"]
}

test "a report that was finished with the same half joined twice opens as a draft" {
  saved = halves("Algebra I Term 1", "Algebra I Term 1")
  tab = open_repeats(Record { ..saved, finished_on: time.Date.of(2027, 1, 7) })
  expect questions(tab) == ["Does Algebra I Term 1 repeat Algebra I Term 1?"]
  go_to(tab, "Report")
  expect tab.is_visible(css(".draft")) and tab.is_disabled("Finish report")
}

test "a first half and a second are joined unasked" {
  (fall, spring) = each(
    ("Algebra I Term 1", "Algebra I Term 2"),
    ("Algebra I (Fall)", "Algebra I (Spring)"),
    ("Algebra 1A (P)", "Algebra 1B (P)"),
    ("Biology (P)", "Biology (P)"),
  )
  tab = open_repeats(halves(fall, spring))
  expect questions(tab).is_empty() and tab.is_visible("Joined") and totals(tab) == ["2.000", "1"]
}

test "a pasted A.P. Biology is advanced, and looks like Biology" {
  tab = paste("North", "A.P. Biology A 1\nBiology D 1")
  expect tab.texts(css(".pasted span"))[0] == "AP, IB or college · A → A · 1 credit"
  tab.click("Add them all")
  go_to(tab, "Repeats")
  expect questions(tab) == ["Does Biology repeat A.P. Biology?"]
}

test "a summer retake of the second half is asked about" {
  again = each("Biology Term 2", "Biology 2nd Half", "Biology Pt 2")
  tab = open_repeats(sent_by_third([
    north("Biology", "D", "1", 2023, :full_year),
    north(again, "B", "0.5", 2023, :summer),
  ]))
  expect questions(tab) == ["Does {again} repeat Biology?"]
  answer(tab, "Repeat of the second half")
  expect totals(tab) == ["2.000", "1"]
}

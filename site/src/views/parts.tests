// How the parts of a course join, as the counselor sees it. First come those that are joined
// unasked, then those that are asked about, then retakes of a part, and last the parts that come to
// more than one credit.
import test_tabs { BrowserTab, css }
import ../rules/calendar { Term }
import ../rules/fixtures { halves, line, north, school, sent_by_third, south, third, transfer }
import ../rules/policy { Policy, RepeatRule }
import ../rules/record { Record, unsaved }
import ../rules/transcript { Line, School }
import ./pages { answer, can_finish, go_to, open_repeats, questions, totals }

with test_tabs

// These parts are joined without asking.

test "plain halves are joined unasked" {
  (fall, spring) =
    each(("Algebra 1A", "Algebra 1B"), ("Algebra 1A", "Algebra 1"), ("Geometry", "Geometry"))
  tab = open_repeats(halves(fall, spring, has_moved: true))
  expect questions(tab).is_empty() and tab.is_visible("Joined across a move")
  expect totals(tab) == ["2.000", "1"]
}

test "a first half and a second are joined unasked" {
  (fall, spring) = each(
    ("Algebra I Term 1", "Algebra I Term 2"),
    ("Algebra 1A Term 1", "Algebra 1A Term 2"),
    ("Algebra I (Fall)", "Algebra I (Spring)"),
    ("Algebra 1A (P)", "Algebra 1B (P)"),
    ("Biology (P)", "Biology (P)"),
  )
  tab = open_repeats(halves(fall, spring))
  expect questions(tab).is_empty() and tab.is_visible("Joined") and totals(tab) == ["2.000", "1"]
}

test "halves with catalog codes are joined across a move" {
  tab = open_repeats(transfer([
    north("2000310 Biology", "B", "0.5", 2024, :fall),
    south("SC110 Biology", "95", "5", 2024, :spring),
  ]))
  expect questions(tab).is_empty() and tab.is_visible("Joined across a move")
  go_to(tab, "Report")
  expect tab.texts(css(".figures dd")) == ["3.500", "1"]
  expect tab.has_text(
    css(".paper"),
    "2000310 Biology (North, Fall 2024–25) and SC110 Biology (South, Spring 2024–25) are one course. Each part keeps its own grade, and together they earn 1 credit.",
  )
}

test "halves that are named by their codes are joined only if it's one code" {
  (fall, spring, joined) =
    each(("ENG101 A", "ENG101 B", 1), ("1200310 A", "1200310 B", 1), ("ENG101 A", "MTH101 B", 0))
  tab = open_repeats(halves(fall, spring, has_moved: true))
  expect questions(tab).is_empty() and tab.count(css(".settled")) == joined
  expect totals(tab) == ["2.000", "1"]
}

test "two halves are joined across an empty trimester" {
  tab = open_repeats(sent_by_third([
    third("Geometry A", "B", "0.5", 2023, :trimester_1),
    third("Geometry B", "A", "0.5", 2023, :trimester_3),
  ]))
  expect questions(tab).is_empty() and totals(tab) == ["3.500", "1"]
}

test "a trimester is joined to a spring, since no whole term lies between them" {
  tab = open_repeats(sent_by_third([
    third("Geometry", "B", "0.33", 2023, :trimester_1),
    north("Geometry", "A", "0.5", 2023, :spring),
  ]))
  expect questions(tab).is_empty() and totals(tab) == ["3.600", "5/6"]
}

test "plain halves are joined beside a credit recovery, whichever was entered first" {
  recovery = south("Geometry Credit Recovery", "85", "5", 2024, :spring)
  plain = south("Geometry", "95", "5", 2024, :spring)
  (second, third) = each((recovery, plain), (plain, recovery))
  tab = open_repeats(transfer([north("Geometry", "D", "0.5", 2024, :fall), second, third]))
  expect questions(tab) == ["Does Geometry Credit Recovery repeat Geometry?"]
  expect tab.is_visible("Joined across a move")
  answer(tab, "Repeat of the first half")
  expect tab.texts(css(".earns")) == ["earns 0", "earns 1/2", "earns 1/2"]
  expect questions(tab).is_empty() and totals(tab) == ["3.500", "1"]
}

// These may be repeats, so they're asked about.

test "the same half, taken twice, is asked about and earns credit once" {
  set_time_limit(120s)
  (fall, spring) = each(
    ("Algebra I Term 1", "Algebra I Term 1"),
    ("Algebra I Term 2", "Algebra I Term 2"),
    ("Algebra I First Half", "Algebra I First Half"),
    ("Algebra I 2nd Half", "Algebra I 2nd Half"),
    ("Algebra I Pt 1", "Algebra I Pt 1"),
    ("Algebra I (Fall)", "Algebra I (Fall)"),
    ("Algebra 1A (P)", "Algebra 1A (P)"),
    ("Biology A (P)", "Biology A (P)"),
    ("Geometry", "Geometry Fall"),
  )
  tab = open_repeats(halves(fall, spring))
  expect questions(tab) == ["Does {spring} repeat {fall}?"] and not can_finish(tab)
  answer(tab, "It's a repeat")
  expect totals(tab) == ["3.000", "1/2"]
}

test "a half that's taken twice in one year is asked about, in Roman numerals too" {
  title = each("Algebra IB", "English IIIA")
  tab = open_repeats(transfer([
    north(title, "D", "0.5", 2024, :fall),
    south(title, "85", "5", 2024, :spring),
  ]))
  expect questions(tab) == ["Does {title} repeat {title}?"]
}

test "a likely repeat is asked about, though its titles name parts" {
  (fall, spring) =
    each(("Health S1", "Health S2"), ("Health A", "Health B"), ("Algebra 1B", "Algebra 1"))
  tab = open_repeats(halves(fall, spring, has_moved: true))
  expect questions(tab) == ["Does {spring} repeat {fall}?"]
  answer(tab, "It's a repeat")
  expect totals(tab) == ["3.000", "1/2"]
}

test "halves are asked about if only one has a P after its part" {
  tab = open_repeats(halves("Algebra 1A (P)", "Algebra 1B"))
  expect questions(tab) == ["Does Algebra 1B repeat Algebra 1A (P)?"]
  answer(tab, "Two parts of one course")
  expect totals(tab) == ["2.000", "1"]
}

// Fourth has quarters, and she has no line for the third of them.
fn three_quarters() -> Record {
  var given = sent_by_third([])
  id = given.put_school(School { ..school(unsaved), name: "Fourth", calendar: :quarters })
  for (mark, term) in [("A", Term.quarter_1), ("B", :quarter_2), ("C", :quarter_4)] {
    given.put_line(line("Biology", mark, "0.25", term: term, at: id))
  }

  given
}

test "quarters that skip one are asked about, and can be joined" {
  tab = open_repeats(three_quarters())
  expect questions(tab) == ["Does Biology repeat Biology?"]
  answer(tab, "Two parts of one course")
  expect can_finish(tab) and totals(tab) == ["3.000", "3/4"]
}

test "the question goes once the missing quarter is entered" {
  var given = three_quarters()
  given.put_line(Line { ..given.lines[1], id: unsaved, term: :quarter_3 })
  tab = open_repeats(given)
  expect questions(tab).is_empty() and totals(tab) == ["3.000", "1"]
}

// A retake of one part replaces only that part.

test "a summer retake of the second half is asked about" {
  again = each("Biology Term 2", "Biology 2nd Half", "Biology Pt 2")
  tab = open_repeats(sent_by_third([
    north("Biology", "D", "1", 2023, :full_year),
    north(again, "B", "0.5", 2023, :summer),
  ]))
  expect questions(tab) == ["Does {again} repeat Biology?"]
  answer(tab, "Repeat of the second half")
  expect totals(tab) == ["2.000", "1"]
}

test "retakes of the first and last trimesters each replace their own F" {
  (a, b, c) =
    each(("Chemistry A", "Chemistry B", "Chemistry C"), ("Chemistry", "Chemistry", "Chemistry"))
  tab = open_repeats(sent_by_third([
    third(a, "F", "0.33", 2023, :trimester_1),
    third(b, "B", "0.33", 2023, :trimester_2),
    third(c, "F", "0.33", 2023, :trimester_3),
    third(a, "A", "0.33", 2024, :trimester_1),
    third(c, "A", "0.33", 2024, :trimester_3),
  ]))
  answer(tab, "Two parts of one course")
  answer(tab, "Repeat of the first third")
  answer(tab, "Repeat of {c} (Trimester 3 2023–24)")
  expect can_finish(tab) and totals(tab) == ["3.667", "1"]
  expect tab.texts(css(".earns")) == ["earns 0", "earns 1/3", "earns 0", "earns 1/3", "earns 1/3"]
}

test "each choice names the half that it replaces, if the second was taken before the first" {
  (choice, average) = each(
    ("Repeat of Geometry Semester 2 (Spring 2023–24)", "3.000"),
    ("Repeat of Geometry Semester 1 (Fall 2024–25)", "2.500"),
  )
  tab = open_repeats(sent_by_third([
    north("Geometry Semester 2", "D", "0.5", 2023, :spring),
    north("Geometry Semester 1", "C", "0.5", 2024, :fall),
    north("Geometry Semester 2", "A", "0.5", 2024, :summer),
  ]))
  answer(tab, "Two parts of one course")
  expect tab.texts(css(".choice strong")) == [
    "Repeat of Geometry Semester 2 (Spring 2023–24)",
    "Repeat of Geometry Semester 1 (Fall 2024–25)",
    "Different courses",
  ]
  answer(tab, choice)
  expect totals(tab) == [average, "1"]
}

// When parts come to more than one credit, a Pass, a No pass or a withdrawal gives way.

// Three parts of Art that come to 1 1/3 credits.
fn art(first_mark: Str) -> Record {
  transfer([
    third("Art", first_mark, "0.33", 2023, :trimester_1),
    north("Art", "D", "0.5", 2024, :fall),
    north("Art", "A", "0.5", 2025, :fall),
  ])
}

fn join_all(tab: BrowserTab) {
  while not questions(tab).is_empty() { answer(tab, "Two parts of one course") }
}

fn joined_after(first_mark: Str) -> BrowserTab {
  tab = open_repeats(sent_by_third([
    third("Geometry", first_mark, "0.33", 2023, :trimester_1),
    north("Geometry", "A", "0.5", 2024, :fall),
    north("Geometry", "C", "0.5", 2025, :spring),
  ]))
  answer(tab, "Two parts of one course")
  answer(tab, "Two parts of one course")
  tab
}

test "a Pass that was joined first gives way to the two halves" {
  tab = open_repeats(art(each("P", "NP")))
  join_all(tab)
  go_to(tab, "Report")
  expect tab.texts(css(".figures dd")) == ["2.500", "1"]
  expect tab.texts(css(".line td:last-child")) == ["—", "1/2", "1/2"]
}

test "a Pass gives way in the other orders of joining too" {
  tab = open_repeats(art("P"))
  tab.click(css(".question:nth-of-type({each(2, 3)}) strong", text: "Two parts of one course"))
  join_all(tab)
  expect totals(tab) == ["2.500", "1"]
}

test "the graded parts earn their own credit under every policy, though the Pass came last" {
  given = transfer([
    north("Art", "D", "0.5", 2023, :fall),
    north("Art", "A", "1/3", 2024, :fall),
    north("Art", "P", "0.5", 2025, :fall),
  ])
  repeats = each(RepeatRule.highest, :latest, :all_grades)
  tab = open_repeats(Record { ..given, policy: Policy { repeats } })
  join_all(tab)
  expect tab.texts(css(".earns")) == ["earns 1/2", "earns 1/3", "earns 1/6"]
}

test "a withdrawal gives way to the two halves" {
  tab = joined_after("W")
  expect totals(tab) == ["3.000", "1"] and can_finish(tab)
  expect tab.texts(css(".earns")) == ["earns 0", "earns 1/2", "earns 1/2"]
}

test "a withdrawal or a No pass gives way before a Pass does" {
  tab = open_repeats(sent_by_third([
    third("Art", "P", "0.33", 2023, :trimester_1),
    north("Art", "A", "0.5", 2024, :fall),
    north("Art", each("W", "NP"), "0.5", 2025, :spring),
  ]))
  answer(tab, "Two parts of one course")
  answer(tab, "Two parts of one course")
  expect tab.texts(css(".earns")) == ["earns 1/3", "earns 1/2", "earns 0"]
}

// Such parts may be asked about again, after a correction or a removal.

test "a grade that's later corrected to a Pass gives way too" {
  set_time_limit(120s)
  tab = open_repeats(art("C"))
  join_all(tab)
  go_to(tab, "Courses")
  tab.click(css(".school-name", text: "Third"))
  tab.click("Edit Art, Trimester 1 2023–24")
  tab.type(css("dialog .printed label:nth-child(2) input"), "P")
  tab.click("Save course")
  go_to(tab, "Repeats")
  join_all(tab)
  expect totals(tab) == ["2.500", "1"]
}

fn remove_trimester(tab: BrowserTab) {
  go_to(tab, "Courses")
  tab.click(css(".school-name", text: "Third"))
  tab.click("Remove Geometry, Trimester 1 2023–24")
  tab.click("Remove")
}

test "the halves are asked about again when the grade that pushed them together is removed" {
  set_time_limit(120s)
  tab = joined_after("B")
  expect totals(tab) == ["3.333", "1"]
  remove_trimester(tab)
  expect not can_finish(tab) and questions(tab) == ["Does Geometry repeat Geometry?"]

  (choice, average, credits) =
    each(("Two parts of one course", "3.000", "1"), ("It's a repeat", "4.000", "1/2"))
  answer(tab, choice)
  expect totals(tab) == [average, credits] and can_finish(tab)
}

test "one Undo brings back that grade and the answers, and Redo the question" {
  set_time_limit(120s)
  tab = joined_after("B")
  remove_trimester(tab)
  go_to(tab, "Repeats")
  tab.click("Undo")
  expect questions(tab).is_empty() and totals(tab) == ["3.333", "1"]
  expect tab.count(css(".settled .part")) == 3
  tab.click("Redo")
  expect questions(tab) == ["Does Geometry repeat Geometry?"]
}

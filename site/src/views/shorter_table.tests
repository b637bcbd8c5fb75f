import json
import test_tabs { BrowserTab, css, open_tab }
import time
import ../rules/calendar { Term }
import ../rules/fixtures {
  in_trimesters, north, sent_by_third, south, ticked, transfer, two_in_halves,
}
import ../rules/record { Record }
import ../rules/report { Report }
import ../rules/transcript { Line }
import ./pages { answer, go_to, open_report, open_with, rows }

with test_tabs

fn open_ticked(given: Record) -> BrowserTab { open_report(ticked(given)) }

test "the tick prints halves with one grade as one row, and changes no figure or note" {
  tab = open_with(two_in_halves())
  go_to(tab, "Report")
  expect not tab.is_checked("Shorter table") and rows(tab).size == 4
  rest = css(".figures dd, .stay > *, .total td, .arithmetic, .notes li")
  before = tab.texts(rest)

  tab.click("Shorter table")
  expect rows(tab) == [
    "English 9 [1] | Fall, Spring | A | A (4.0) [2] | 0.5 + 0.5 [5] | 1 | 1",
    "Algebra I [1] | Fall | B | B (3.0) [4] | 0.5 [5] | 1/2 | 1/2",
    "Algebra I [1] | Spring | B+ | B+ (3.3) [3] | 0.5 [5] | 1/2 | 1/2",
  ]
  expect tab.texts(css(".figures dd")) == ["3.575", "2"] and tab.texts(rest) == before

  tab.click("Shorter table")
  expect rows(tab).size == 4
}

test "the Courses step still lists every line" {
  tab = open_ticked(two_in_halves())
  go_to(tab, "Courses")
  tab.click(css(".school-name", text: "North"))
  expect tab.texts(css(".step td.wrap")) == ["English 9", "Algebra I", "English 9", "Algebra I"]
}

test "a shared row that isn't averaged has a dash" {
  lines = in_trimesters("Chemistry", ["B", "IP", "IP"]) + in_trimesters("Band", ["P", "P", "P"])
  expect rows(open_ticked(sent_by_third(lines))) == [
    "Chemistry [1] | Trimester 1 | B | B (3.0) [2] | 0.33 [5] | 1/3 | 1/3",
    "Band [1] | Trimester 1, Trimester 2, Trimester 3 | P | Pass [3] | 0.33 + 0.33 + 0.33 [5] | 1 | —",
    "Chemistry [1] | Trimester 2, Trimester 3 | IP | In progress [4] | 0.33 + 0.33 [5] | 0 | —",
  ]
}

test "a shared row has both titles, and both original grades if they differ" {
  (mark, shown) = each(("85", "85"), ("86", "85, 86"))
  lines = [
    south("Geometry A", "85", "5", 2024, :fall),
    south("Geometry B", mark, "5", 2024, :spring),
  ]
  expect rows(open_ticked(sent_by_third(lines)))
    == ["Geometry A / Geometry B [1] | Fall, Spring | {shown} | B (3.0) [2] | 5 + 5 [3] | 1 | 1"]
}

test "a shared row has the markers that only one of its lines has" {
  lines = [south("Choir", "95", "5", 2024, :fall), south("Choir", "75", "2.5", 2024, :spring)]
  tab = open_ticked(sent_by_third(lines.map(one => Line { ..one, level: :pass_fail })))
  expect rows(tab) == ["Choir [1] | Fall, Spring | 95, 75 | Pass [2, 3] | 5 + 2.5 [4, 5] | 3/4 | —"]
}

test "an answer about a repeat decides whether its lines share a row" {
  (choice, count, credit) = each(
    ("It's a repeat", 2, "1/2"),
    ("Different courses", 2, "1"),
    ("Two parts of one course", 1, "1"),
  )
  lines = [north("Health", "B", "0.5", 2023, :fall), north("Health", "B", "0.5", 2023, :spring)]
  tab = open_ticked(sent_by_third(lines))
  expect rows(tab).size == 2 and tab.is_disabled("Finish report")

  go_to(tab, "Repeats")
  answer(tab, choice)
  go_to(tab, "Report")
  expect rows(tab).size == count and tab.texts(css(".figures dd")) == ["3.000", credit]
  expect not tab.is_disabled("Finish report")
}

test "an older report opens finished and unticked, and the tick is undone like any change" {
  signed = json.encode(Record { ..two_in_halves(), finished_on: time.Date.of(2027, 1, 4) })
  older = signed.replace(`"has_shorter_table":false,`, "")
  expect not older.contains("shorter")
  tab = open_tab("/")
  tab.store(:unsent, "record", older)
  tab.reload()
  go_to(tab, "Report")
  expect tab.is_visible("Print report") and not tab.is_checked("Shorter table")
  expect rows(tab).size == 4

  tab.click("Shorter table")
  expect tab.is_visible(css(".draft")) and rows(tab).size == 3
  tab.click("Finish report")
  expect tab.is_visible("Print report") and rows(tab).size == 3

  // Finishing is a step of its own.
  tab.click("Undo")
  expect tab.is_visible(css(".draft")) and rows(tab).size == 3
  tab.click("Undo")
  expect tab.is_visible("Print report") and not tab.is_checked("Shorter table")
  expect rows(tab).size == 4
  tab.click("Redo")
  expect tab.is_checked("Shorter table") and rows(tab).size == 3
}

test "the tick is the same in another tab, and after Save file and Open file" {
  is_ticked = each(true, false)
  one = open_with(Record { ..two_in_halves(), has_shorter_table: not is_ticked })
  two = open_tab("/")
  for tab in [one, two] { go_to(tab, "Report") }
  one.click("Shorter table")
  expect two.is_checked("Shorter table") == is_ticked

  two.click("Save file")
  [file] = two.downloads() else panic("one file is saved")
  other = open_tab("/", browser: "home")
  other.add_file(file.name, "application/json", file.body)
  other.type(css("input[type=file]"), file.name)
  go_to(other, "Report")
  expect other.is_checked("Shorter table") == is_ticked
  expect rows(other).size == if is_ticked { 3 } else { 4 }
}

test "a shared row shows its area once" {
  var given = two_in_halves()
  given.subjects.tag([4, 6], :english)
  given.subjects.tag([5, 7], :math)
  expect open_ticked(given).texts(css(".line-area")) == ["English", "Math", "Math"]
}

test "wide rows fit a sheet of A4 with their areas, and two halves still take one line of it" {
  var given = two_in_halves()
  for one in in_trimesters("Chemistry", ["IP", "IP", "I"]) { given.put_line(one) }
  for one in in_trimesters("World History", ["B+", "B+", "B+"]) { given.put_line(one) }
  courses = Report(given).courses
  given.subjects.accept_suggestions(courses)
  tab = open_ticked(given)
  tab.resize(673, 900)
  tab.set_printing(true)
  expect tab.count(css(".line-area")) == 5 and not tab.overflows_horizontally(css("html"))

  heights = [2, 3].map(at => tab.bounding_box(css(".school-0 .line:nth-child({at})")).height)
  expect (heights[0] - heights[1]).abs() < 1.0
}

test "a record of 128 courses in halves is ticked down to 128 rows" {
  set_time_limit(120s)
  lines = List.filled_by(
    256,
    at => north("Spanish {at / 2 + 20}", "B", "0.5", 2023, [Term.fall, :spring][at % 2]),
  )
  tab = open_with(transfer(lines))
  go_to(tab, "Report")
  expect tab.count(css(".line")) == 256
  tab.click("Shorter table")
  expect tab.texts(css(".line .earned")) == List.filled(128, Text("1"))
  expect tab.texts(css(".total td")) == ["128", "128"]
}

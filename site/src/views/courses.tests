import test_tabs { BrowserTab, css, open_tab }
import ../rules/example
import ./pages { go_to, open_with, totals }

with test_tabs

fn open_transcript(name: Str) -> BrowserTab {
  tab = open_with(example.record())
  go_to(tab, "Courses")
  tab.click(css(".school-name", text: name))
  tab
}

fn fill(tab: BrowserTab, title: Str, mark: Str, credit: Str) {
  tab.type("Course title", title)
  tab.type("Grade as printed", mark)
  tab.type("Credit attempted", credit)
}

test "a transcript shows only its own lines, each beside its conversion" {
  tab = open_transcript("Harbor Point High")
  expect tab.texts(css(".course-title")).join(", ")
    == "English 10, Geometry, Chem Honors, Algebra 1B, English 11, Algebra 2, AP US History"
  expect tab.texts(css(".conversion"))[..4] == ["A- → A−", "5.00 → 1/2", "B+ → B+", "5.00 → 1/2"]
  expect tab.texts(css(".taken"))[2..5] == ["Spring 2024–25", "Summer 2025", "Fall 2025–26"]
}

test "a line is converted as it's typed, and added once if Enter is pressed twice" {
  tab = open_transcript("Harbor Point High")
  fill(tab, "Ceramics", "b+", "2.5")
  expect tab.texts(css(".outcome")) == ["b+ converts to B+, and 2.5 to 1/4 credit."]
  tab.press("enter")
  expect tab.is_focused("Course title") and tab.value("Credit attempted") == "2.5"
  tab.press("enter")
  expect totals(tab)[1] == "14 7/12"
}

test "a mark that's not on the scale is refused, and is still there after a look at the scale" {
  tab = open_transcript("Harbor Point High")
  fill(tab, "Ceramics", "88", "5")
  tab.click("Add course")
  expect tab.texts(css(".outcome")) == ["“88” isn't on this school's grading scale."]
  go_to(tab, "Schools")
  go_to(tab, "Courses")
  expect tab.value("Course title") == "Ceramics" and totals(tab)[1] == "14 1/3"
}

test "a credit isn't carried over to another term or school" {
  tab = open_transcript("Alder Creek High")
  tab.type("Credit attempted", "1")
  tab.type("Term", "Trimester 2")
  expect tab.value("Credit attempted") == ""
  tab.type("Credit attempted", "0.33")
  tab.click(css(".school-name", text: "Harbor Point High"))
  expect tab.value("Credit attempted") == "" and tab.value("Term") == "full_year"
}

test "a credit isn't carried over from a school that has been removed" {
  tab = open_transcript("Harbor Point High")
  tab.type("Credit attempted", "10")
  go_to(tab, "Schools")
  tab.click("Remove Harbor Point High")
  tab.click("Remove")
  go_to(tab, "Courses")
  expect tab.value("Credit attempted") == ""
}

test "a pasted term is added whole, once every row can be converted" {
  tab = open_transcript("Harbor Point High")
  tab.type("School year", "2025–26")
  tab.type("Term", "Summer")
  tab.click("Paste several")
  tab.type(css("dialog textarea"), "Ceramics Honors\tB+\t5\nDrama 91 2.5")
  expect tab.texts(css(".pasted span"))
    == ["Honors · B+ → B+ · 1/2 credit", "“91” isn't on this school's grading scale."]
  expect tab.is_disabled("Add them all")

  tab.type(css("dialog textarea"), "Ceramics Honors\tB+\t5\nDrama A 2.5")
  tab.click("Add them all")
  expect tab.texts(css(".taken"))[7..] == ["Summer 2026", "Summer 2026"]
  expect totals(tab)[1] == "15 1/12"
  tab.click("Undo")
  expect totals(tab)[1] == "14 1/3"
}

test "a line can be corrected, and removed" {
  tab = open_transcript("Pecan Valley High")
  tab.click("Edit Biology, Full year 2023–24")
  tab.type(css("dialog .printed label:nth-child(2) input"), "68")
  tab.click("Save course")

  // An F for a B takes 3 from 44.9667 points, and then its credit goes from the 13 1/2.
  expect totals(tab) == ["3.109", "13 1/3"]
  tab.click("Remove Biology, Full year 2023–24")
  tab.click("Remove")
  expect totals(tab) == ["3.357", "13 1/3"]
}

test "lines that a changed calendar has no term for are marked" {
  tab = open_with(example.record())
  tab.click("Edit Pecan Valley High")
  tab.type("Calendar", "Whole years")
  tab.click("Save school")
  tab.click("Next: Courses")
  expect tab.is_visible("6 to mend")
  expect tab.texts(css(".problem"))[0] == "“Fall” isn't a term in this school's calendar."
}

test "two tabs can each add a course, and one can remove a school that the other is correcting" {
  (one, other) = (open_transcript("Harbor Point High"), open_tab("/"))
  go_to(other, "Courses")
  fill(one, "Ceramics", "A", "10")
  fill(other, "Drama", "90", "1")
  one.click("Add course")
  other.click("Add course")
  expect totals(one)[1] == "16 1/3" and totals(other)[1] == "16 1/3"

  one.click("Edit Geometry, Spring 2024–25")
  go_to(other, "Schools")
  other.click("Remove Harbor Point High")
  other.click("Remove")
  expect one.count(css("dialog")) == 0 and totals(one)[1] == "11 5/6"
}

test "with no school, the step says what to do first" {
  tab = open_tab("/")
  tab.click("Start a report")
  go_to(tab, "Courses")
  tab.click("Go to Schools")
  expect tab.is_visible("Add a school")
}

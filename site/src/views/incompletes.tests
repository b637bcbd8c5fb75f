// Lines that never got a final grade.
import test_tabs { BrowserTab, css }
import ../rules/fixtures { line, north, sent_by_third, tagged, third, ticked }
import ../rules/policy { Policy, RepeatRule }
import ../rules/record { Record }
import ./pages { answer, go_to, open_repeats, open_report, open_with, paste, rows }

with test_tabs

// Math requires 1 credit.
fn senior() -> Record {
  var made = tagged([
    (north("Algebra I", "I", "1", 2023, :full_year), :math),
    (line("Art", "A", "0.33", year: 2026, term: :trimester_1, at: 3), :arts),
  ])
  made.subjects.set_required(:math, 3000)
  made
}

fn math(tab: BrowserTab) -> Text { tab.texts(css(".area:nth-child(2) td")).join(" | ") }

test "an Incomplete from an earlier year isn't in progress, and doesn't block finishing" {
  tab = open_report(senior())
  tab.click("Finish report")
  expect math(tab) == "Math | 1 | 0 | 0 | — | Short by 1"
  expect tab.texts(css(".original")) == ["I", "A"]
  expect tab.texts(css(".converted")) == ["Incomplete", "A"]
  expect tab.texts(css(".figures dd")) == ["4.000", "—", "1/3"]
    and not tab.is_visible(css(".draft"))
  expect tab.is_visible(
    "North: IP, I converts to Incomplete, which has no final grade, earns no credit and isn't averaged."
  )
}

test "only the latest year's line is in progress" {
  var given = senior()
  given.put_line(line("Geometry", "IP", year: 2026, at: 3))
  given.subjects.tag([6], :math)
  converted: List<Text> = if each(true, false) {
    ["Incomplete", "A", "In progress"]
  } else {
    for id in [5, 6] { given.remove_line(id) }
    ["In progress"]
  }

  tab = open_report(given)
  expect tab.texts(css(".converted")) == converted
  expect math(tab) == "Math | 1 | 0 | 1 | — | On track"
  expect tab.texts(css(".figures div:last-child > *")) == ["Credits in progress", "1"]
}

test "a line is in progress through the summer after its year, and no longer" {
  tab = open_report(sent_by_third([
    third("Physics", "IP", "1", 2026, :full_year),
    north("Art", "A", "0.5", 2026, :summer),
  ]))
  expect tab.texts(css(".converted")) == ["In progress", "A"]
  expect tab.texts(css(".figures dd")) == ["4.000", "1/2", "1"]

  next_fall = open_report(sent_by_third([
    third("Physics", "IP", "1", 2026, :full_year),
    north("Art", "A", "0.5", 2027, :fall),
  ]))
  expect next_fall.texts(css(".converted")) == ["Incomplete", "A"]
  expect next_fall.texts(css(".figures dd")) == ["4.000", "1/2"]
}

test "an Incomplete that's repeated earns nothing and isn't averaged, under each rule" {
  given = sent_by_third([
    north("Algebra I", "I", "1", 2023, :full_year),
    third("Algebra I", "B", "1", 2024, :full_year),
  ])
  repeats = each(RepeatRule.highest, :latest, :all_grades)
  tab = open_repeats(Record { ..given, policy: Policy { repeats } })
  answer(tab, "It's a repeat")
  go_to(tab, "Report")
  expect tab.texts(css(".figures dd")) == ["3.000", "1"]
  expect rows(tab)[0] == "Algebra I [1] | Full year | I | Incomplete [2] | 1 [4] | 0 | —"
}

test "two Incompletes of one course share a row of the shorter table" {
  tab = open_report(ticked(sent_by_third([
    north("Chemistry", "I", "0.5", 2025, :fall),
    north("Chemistry", "IP", "0.5", 2025, :spring),
    third("Art", "A", "1", 2026, :full_year),
  ])))
  expect rows(tab) == [
    "Chemistry [1] | Fall, Spring | I, IP | Incomplete [2] | 0.5 + 0.5 [4] | 0 | —",
    "Art | Full year | A | A (4.0) [3] | 1 [5] | 1 | 1",
  ]
  expect tab.texts(css(".figures dd")) == ["4.000", "1"]
}

test "the Repeats step calls it Incomplete too" {
  var given = senior()
  given.put_line(line("Algebra I", "IP", year: 2026, at: 3))
  tab = open_with(given)
  go_to(tab, "Repeats")
  expect tab.texts(css(".question .label strong")) == ["I → Incomplete", "IP → In progress"]
}

test "so does the Courses step, as a line is corrected" {
  tab = open_with(senior())
  go_to(tab, "Courses")
  expect tab.texts(css(".conversion")) == ["I → Incomplete", "1 → 1"]
  tab.click("Edit Algebra I, Full year 2023–24")
  expect tab.texts(css("dialog .outcome")) == ["I converts to Incomplete, and 1 to 1 credit."]
}

test "and so does the preview of a paste" {
  tab = paste("North", "Art A 1")
  tab.type(css("dialog .when label:first-child select"), "2026–27")
  tab.click("Add them all")
  tab.click("Paste several")
  tab.type(css("dialog textarea"), "Algebra I I 1")
  expect tab.texts(css(".pasted span")) == ["Regular · I → In progress · 1 credit"]
  tab.type(css("dialog .when label:first-child select"), "2025–26")
  expect tab.texts(css(".pasted span")) == ["Regular · I → Incomplete · 1 credit"]
}

// What the page asks and reports when titles are copied just as the transcripts print them.
import test_tabs { BrowserTab, css }
import time
import ./rules/answers { Difference }
import ./rules/calendar { Term, Year }
import ./rules/fixtures { line, school }
import ./rules/record { Record }
import ./rules/scale { Preset }
import ./rules/transcript { Line, School }
import ./views/pages { answer, go_to, open_repeats, questions, totals }

with test_tabs

fn north(title: Str, mark: Str, credit: Str, year: Year, term: Term) -> Line {
  line(title, mark, credit, year: year, term: term, at: 1)
}

fn south(title: Str, mark: Str, credit: Str, term: Term) -> Line {
  line(title, mark, credit, year: 2024, term: term, at: 2)
}

// The lines get the ids from 3 on.
fn transfer(lines: [Line]) -> Record {
  var made = Record { student: "Ana", counselor: "Mr. Bell", home_id: 2 }
  made.put_school(School { ..school(1), name: "North" })
  made.put_school(School {
    ..school(2),
    name: "South",
    full_year: 30000,
    scale: Preset.percent.scale(),
  })

  for one in lines { made.put_line(one) }
  made
}

test "a half that calls itself a repeat is asked about, and blocks finishing" {
  (title, choice, credits, average) = each(
    ("Geometry (Repeat)", "It's a repeat", "1/2", "3.000"),
    ("Geometry (Repeat)", "Two parts of one course", "1", "2.000"),
    ("GEOMETRY RETAKE", "It's a repeat", "1/2", "3.000"),
    ("GEOMETRY RETAKE", "Two parts of one course", "1", "2.000"),
  )
  tab = open_repeats(transfer([
    north("Geometry", "D", "0.5", 2024, :fall),
    south(title, "85", "5", :spring),
  ]))
  expect questions(tab) == ["Does {title} repeat Geometry?"]
  go_to(tab, "Report")
  expect tab.is_disabled("Finish report")
  tab.click("Settle the possible repeats")
  answer(tab, choice)
  go_to(tab, "Report")
  tab.click("Finish report")
  expect tab.texts(css(".figures dd")) == [average, credits]
}

test "plain halves are joined beside a credit recovery, whichever was entered first" {
  recovery = south("Geometry Credit Recovery", "85", "5", :spring)
  plain = south("Geometry", "95", "5", :spring)
  (second, third) = each((recovery, plain), (plain, recovery))
  tab = open_repeats(transfer([north("Geometry", "D", "0.5", 2024, :fall), second, third]))
  expect questions(tab) == ["Does Geometry Credit Recovery repeat Geometry?"]
  expect tab.is_visible("Joined across a move")
  answer(tab, "Repeat of the first half")
  expect tab.texts(css(".earns")) == ["earns 0", "earns 1/2", "earns 1/2"]
  expect questions(tab).is_empty() and totals(tab) == ["3.500", "1"]
}

test "a report that was saved as finished keeps its answers, but a new question makes it a draft" {
  var saved = transfer([
    north("Band", "A", "1", 2023, :full_year),
    south("Band", "95", "10", :full_year),
    north("Geometry", "D", "0.5", 2024, :fall),
    south("Geometry (Repeat)", "85", "5", :spring),
  ])
  saved.answers.differences.push(Difference { sides: [[3], [4]] })
  saved.finished_on = time.Date.of(2027, 1, 7)
  tab = open_repeats(saved)
  expect questions(tab) == ["Does Geometry (Repeat) repeat Geometry?"]
  expect tab.is_visible("Reopen Band and Band")
  go_to(tab, "Report")
  expect tab.is_visible(css(".draft")) and tab.is_disabled("Finish report")
  tab.click("Settle the possible repeats")
  answer(tab, "It's a repeat")
  go_to(tab, "Report")
  tab.click("Finish report")
  expect not tab.is_visible(css(".draft")) and totals(tab) == ["3.800", "2 1/2"]
}

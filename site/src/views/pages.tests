// Helpers for the page's tests.
import json
import test_tabs { BrowserTab, css, open_tab }
import ../rules/fixtures { transfer }
import ../rules/record { Record }

pub fn open_with(record: Record) -> BrowserTab {
  tab = open_tab("/")
  tab.store(:unsent, "record", json.encode(record))
  tab.reload()
  tab
}

pub fn go_to(tab: BrowserTab, step: Str) { tab.click(css(".step-name", text: step)) }

fn open_at(step: Str, record: Record) -> BrowserTab {
  tab = open_with(record)
  go_to(tab, step)
  tab
}

pub fn open_repeats(record: Record) -> BrowserTab { open_at("Repeats", record) }
pub fn open_subjects(record: Record) -> BrowserTab { open_at("Subjects", record) }
pub fn open_report(record: Record) -> BrowserTab { open_at("Report", record) }

// Pastes rows at North or South, and leaves the preview open.
pub fn paste(school: Str, rows: Str) -> BrowserTab {
  tab = open_with(transfer([]))
  go_to(tab, "Courses")
  tab.click(css(".school-name", text: school))
  tab.click("Paste several")
  tab.type(css("dialog textarea"), rows)
  tab
}

pub fn questions(tab: BrowserTab) -> List<Text> { tab.texts(css(".question h3")) }

// The average and the credits at the top of the page.
pub fn totals(tab: BrowserTab) -> List<Text> { tab.texts(css(".totals dd")) }

// Looks at the Report step, and comes back to Repeats.
pub fn can_finish(tab: BrowserTab) -> Bool {
  go_to(tab, "Report")
  is_ready = not tab.is_disabled("Finish report")
  go_to(tab, "Repeats")
  is_ready
}

// Answers the question that's at the top of the list.
pub fn answer(tab: BrowserTab, choice: Str) {
  tab.click(css(".question:first-of-type .choice strong", text: choice))
}

// The printed table of courses, if it has no column of areas.
pub fn rows(tab: BrowserTab) -> List<Text> {
  tab.texts(css(".line td")).chunks(7).map(cells => cells.join(" | "))
}

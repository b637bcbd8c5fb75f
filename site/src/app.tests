import test_tabs { css, open_tab }
import ./views/pages { go_to, totals }

with test_tabs

test "a new report is empty, and keeps a name after a reload" {
  tab = open_tab("/")
  tab.click("Start a report")
  expect totals(tab) == ["—", "0"]
  tab.type("Student's name", "Ana Ruiz")
  tab.reload()
  go_to(tab, "Report")
  expect tab.texts(css(".paper h2")) == ["Ana Ruiz"]
}

test "the example's totals are provisional" {
  tab = open_tab("/")
  tab.click("Try it with an example")
  expect tab.texts(css(".totals dt")) == ["Average, provisional", "Credits, provisional"]

  // The F and the overlap in Algebra 2 still count, for 44.9667 points over 13 1/2 credits.
  expect totals(tab) == ["3.331", "14 1/3"]
}

test "the page says so if what was saved can't be read" {
  tab = open_tab("/")
  tab.store(:unsent, "record", "not a record")
  tab.reload()
  expect tab.is_visible("The report that this browser had saved can't be read.")
}

test "printing from any step gives the report and nothing else" {
  tab = open_tab("/")
  tab.click("Try it with an example")
  expect tab.is_visible("Student's name") and not tab.is_visible(css(".paper"))
  tab.set_printing(true)
  expect tab.is_visible(css(".paper")) and not tab.is_visible("Student's name")
}

test "every step fits a phone" {
  tab = open_tab("/")
  tab.resize(360, 800)
  expect not tab.overflows_horizontally(css("html"))
  tab.click("Try it with an example")
  for step in Step.all {
    go_to(tab, step.label)
    expect not tab.overflows_horizontally(css("html"))
  }
}

test "random clicks and typing never break the page" {
  set_time_limit(120s)
  tab = open_tab("/")
  tab.click("Try it with an example")
  go_to(tab, Step.all[each(0..Step.all.size)].label)
  tab.run_random_steps(40)
}

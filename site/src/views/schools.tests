import test_tabs { BrowserTab, css, open_tab }
import ../rules/example
import ./pages { open_with, totals }

with test_tabs

fn open_form() -> BrowserTab {
  tab = open_tab("/")
  tab.click("Start a report")
  tab.click("Add a school")
  tab
}

test "a school is added with its calendar, its units and a scale that's been adjusted" {
  tab = open_form()
  tab.type("School's name", "Lycée Ampère")
  tab.type("Calendar", "Trimesters")
  tab.type("Credit for a full-year course", "1.5")
  tab.click("This is our school, which sends the report")
  tab.click("Common scales")
  tab.click("Levels 1 to 7")
  tab.type("Marks for A+", "")
  tab.type("Marks for A", "6-7")
  tab.click("Save school")
  expect tab.texts(css(".facts .badge")) == ["Trimesters", "Full-year course = 1 1/2", "Our school"]
  expect tab.texts(css(".key dt"))[..5] == ["6-7", "5", "4", "3", "1-2"]
  expect tab.texts(css(".key dd"))[..5] == ["A", "B", "C", "D", "F"]
}

test "a mistake is explained, and nothing is saved" {
  (field, typed, message) = each(
    ("School's name", " ", "needs a name"),
    ("Credit for a full-year course", "0", "as a number"),
    ("Credit for a full-year course", "17", "can't be divided exactly by 17"),
    ("Marks for B", "B, a", "A and B share a mark"),
  )
  tab = open_form()
  tab.type("School's name", "North")
  tab.type(field, typed)
  tab.click("Save school")
  expect tab.has_text(css("dialog .alert"), message)
  tab.click("Cancel")
  expect tab.count(css(".school")) == 0
}

test "new units convert the school's courses again" {
  tab = open_with(example.record())
  tab.click("Edit Pecan Valley High")
  tab.type("Credit for a full-year course", "2")
  tab.click("Save school")

  // Its 7 1/2 credits have been halved.
  expect totals(tab)[1] == "10 7/12"
}

test "only one school is ours, and editing another leaves it so" {
  tab = open_with(example.record())
  tab.click("Edit Pecan Valley High")
  tab.click("Save school")
  expect tab.count(css(".school-2 .success")) == 1
  tab.click("Edit Pecan Valley High")
  tab.click("This is our school, which sends the report")
  tab.click("Save school")
  expect (tab.count(css(".school-0 .success")), tab.count(css(".school-2 .success"))) == (1, 0)
}

test "removing a school asks first, and takes its courses" {
  tab = open_with(example.record())
  tab.click("Remove Pecan Valley High")
  expect tab.is_visible("Its 11 courses will go too.")
  tab.click("Cancel")
  expect totals(tab)[1] == "14 1/3"
  tab.click("Remove Pecan Valley High")
  tab.click("Remove")
  expect totals(tab)[1] == "6 5/6"
}

import test_tabs { css }
import ./pages { go_to, paste, questions, totals }

with test_tabs

test "a row that may have been misread as an F can't be added at once, and the preview says why" {
  set_time_limit(120s)
  tab = paste("South", "")
  for row in ["Biology 88 10 10", "English 10 5", "Biology\t88\t10\t10", "English\t10\t5"] {
    tab.type(css("dialog textarea"), row)
    expect tab.is_disabled("Add them all")
    expect tab.has_text(css(".pasted"), "“10” is read as a failing grade")
  }
}

test "a failing number is added once it's ticked" {
  set_time_limit(120s)
  tab = paste("South", "English 10 55 5")
  tab.click("English 10 was really failed")
  tab.click("Add them all")
  expect tab.texts(css(".conversion")) == ["55 → F", "5 → 1/2"] and totals(tab) == ["0.000", "0"]
}

test "changing a row clears its tick, and changing it back doesn't restore it" {
  set_time_limit(120s)
  tab = paste("South", "English 10 55 5")
  tab.click("English 10 was really failed")
  for row in ["English 10 45 5", "English 10 55 5"] {
    tab.type(css("dialog textarea"), row)
    expect not tab.is_checked("English 10 was really failed") and tab.is_disabled("Add them all")
  }
}

test "a passing number and a failing letter need no tick" {
  set_time_limit(120s)
  (school, row) = each(("South", "English 10 88 5"), ("North", "Biology F 1"))
  tab = paste(school, row)
  expect tab.count(css(".pasted input")) == 0 and not tab.is_disabled("Add them all")
}

test "a pasted course's level is read from anywhere in its title" {
  set_time_limit(120s)
  tab = paste("North", "")
  for (level, titles) in [
    ("AP, IB or college", "Biology AP|A.P. Biology|Advanced Placement Biology|AP Biology Honors"),
    ("Honors", "Biology Hon|Biology (H)|Biology-Honors"),
    ("Regular", "Pre-AP Biology|Algebra IB|Applied Math"),
  ] {
    rows = titles.split('|').list().map(title => "{title} A 1")
    tab.type(css("dialog textarea"), rows.join("\n"))
    expect tab.texts(css(".pasted span")) == rows.map(_ => "{level} · A → A · 1 credit")
  }
}

test "a pasted row's level is read from after its catalog code" {
  tab = paste("South", "SC340 AP Biology 95 5")
  expect tab.texts(css(".pasted span")) == ["AP, IB or college · 95 → A · 1/2 credit"]
  tab.click("Add them all")
  expect tab.texts(css(".course-title")) == ["SC340 AP Biology"]
  expect totals(tab) == ["4.000", "1/2"]
}

test "a pasted A.P. Biology is advanced, and looks like Biology" {
  tab = paste("North", "A.P. Biology A 1\nBiology D 1")
  expect tab.texts(css(".pasted span"))[0] == "AP, IB or college · A → A · 1 credit"
  tab.click("Add them all")
  go_to(tab, "Repeats")
  expect questions(tab) == ["Does Biology repeat A.P. Biology?"]
}

test "a P after a part sets no level, though A-P does" {
  tab = paste("North", "Algebra 1A (P) B 0.5\nBiology A-P A 1\nHonors Chemistry Pt 2 B 0.5")
  expect tab.texts(css(".pasted span")) == [
    "Regular · B → B · 1/2 credit",
    "AP, IB or college · A → A · 1 credit",
    "Honors · B → B · 1/2 credit",
  ]
}

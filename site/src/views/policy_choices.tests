import test_tabs { css }
import ../rules/fixtures { line, record_of }
import ./pages { answer, go_to, open_with, totals }

test "each choice shows the average that it gives, and the report follows it" with test_tabs {
  tab = open_with(record_of([
    line("Algebra I", "B+", at: 2, level: :honors),
    line("Algebra I", "C", year: 2024),
    line("Biology", "A", level: :advanced),
    line("Health", "P"),
  ]))
  go_to(tab, "Repeats")
  answer(tab, "It's a repeat")
  go_to(tab, "Policy")
  expect [1, 2, 3, 4].map(at => tab.texts(css(".group:nth-of-type({at}) .would-be")).join(" "))
    == ["3.650 3.000 3.100", "3.650 3.000", "3.650 3.500", "3.650 4.150 4.400"]

  tab.click(css(".option strong", text: "Every grade"))
  expect totals(tab) == ["3.100", "3"]
  tab.click(css(".option strong", text: "Ignore them"))
  tab.click(css(".option strong", text: "Our courses"))
  go_to(tab, "Report")
  expect tab.texts(css(".figures dd")) == ["3.000", "3.333", "3"]
  expect tab.has_text(css(".method"), "Every grade in a repeated course is averaged.")
  expect tab.has_text(css(".method"), "Plus and minus are ignored")
}

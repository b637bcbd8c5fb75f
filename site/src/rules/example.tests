import ./answers { Difference }
import ./ledger { gpa_text }
import ./report { Report }

// The example, with each of its questions answered as its counselor would.
pub fn settled() -> Record {
  var example = record()
  [algebra_1, algebra_2, choir] = Report(example).questions else panic("there are three questions")
  algebra_1.say_same(algebra_1.repeat_fits()[1], edit example.answers)
  algebra_2.say_same(algebra_2.joining_fit() else panic("they're parts"), edit example.answers)
  example.answers.tell_apart(Difference {
    sides: [choir.earlier.line_ids(), choir.later.line_ids()],
  })

  example
}

// By hand, with each year's credit earned, its credit in the average, and its grade points:
//   2023   5 1/2   4 1/2   4 + 3 + 3 + 4 + 2/2                             = 15
//   2024   4       4       (4 + 3 + 3 + 4 + 3.7 + 3.3 + 3 + 3.7)/2         = 13.85
//   2025   3 2/3   3 1/3   3.7/2 + 3.3 + 3.3/2 + 4 × 2/3 + 4/3 + 3/3       = 11.8
//   2026   1       1       (3.3 + 4 + 4)/3                                 = 3.7667
// That's 44.4167 over 12 5/6. The bonuses are 0.5/2 + 1/2 + 1/3 + 1/3, or 1.4167.
test "the example comes to what was worked out by hand" {
  made = Report(settled())
  expect made.can_finish()
  expect credit.credit_text(made.earned()) == "14 1/6"
  expect credit.credit_text(made.average().weight) == "12 5/6"
  expect gpa_text(made.average().unweighted()) == "3.461"
  expect gpa_text(made.average().weighted()) == "3.571"
}

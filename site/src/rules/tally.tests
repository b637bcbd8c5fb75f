import ./area { area_text }
import ./credit { credit_text }
import ./fixtures { disputed, five_courses, north, south, tagged, with_honors }
import ./ledger { gpa_text }
import ./policy { Policy }
import ./record { Record }
import ./transcript { Line }

// The credit earned and the average of each area that has earned any.
fn earning(given: Record) -> List<Text> {
  tallies_of(Report(given))
    .filter(one => one.earned > 0)
    .map(
      one => "{area_text(one.area)} {credit_text(one.earned)} {gpa_text(one.average.unweighted())}"
    )
}

// The grade average, and the academic one.
fn averages(given: Record) -> List<Text> {
  made = Report(given)
  [made.average(), academic_average(made)].map(one => gpa_text(one.unweighted()))
}

test "a repeat earns its area one credit, and a Pass gives its area no average" {
  expect earning(five_courses())
    == ["English 1 4.000", "Math 1 3.000", "Science 1 —", "Arts 1 4.000", "PE and health 1/2 4.000"]
  expect averages(five_courses()) == ["3.714", "3.500"]
  expect tallies_of(Report(five_courses())).size == 8
}

test "the areas' averages follow the policy, and their credits don't" {
  every_grade = Record { ..five_courses(), policy: Policy { repeats: :all_grades } }
  expect averages(every_grade) == ["3.111", "2.667"] and earning(every_grade)[1] == "Math 1 2.000"

  credit_only = Record { ..five_courses(), policy: Policy { transfers: :credit_only } }
  expect averages(credit_only) == ["—", "—"]
  expect earning(credit_only)
    == ["English 1 —", "Math 1 —", "Science 1 —", "Arts 1 —", "PE and health 1/2 —"]
}

test "a course whose tags disagree earns its credit in no area" {
  var given = disputed()
  expect earning(given) == ["Not placed 1 3.000"] and averages(given) == ["3.000", "—"]
  if each(true, false) {
    given.answers.take_apart([4, 5])
    expect earning(given) == ["Math 1 2.000", "Science 1 3.000"]
  } else {
    given.subjects.tag([4, 5], :math)
    expect earning(given) == ["Math 1 3.000"]
  }
}

test "an untagged half counts in its course's area" {
  var given = tagged([(north("Geometry", "B", "0.5", 2024, :fall), :math)])
  given.put_line(south("Geometry", "85", "5", :spring))
  expect earning(given) == ["Math 1 3.000"]
  given.put_line(Line { ..given.lines[0], mark: "A" })
  expect earning(given) == ["Math 1 3.500"]
}

test "the weighted academic average has only academic courses' extra points" {
  var given = with_honors()
  given.subjects.accept_suggestions(Report(given).courses)
  expect averages(given) == ["3.667", "3.500"]
  expect gpa_text(academic_average(Report(given)).weighted()) == "4.000"
}

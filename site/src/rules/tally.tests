import ./area { area_text }
import ./credit { credit_text, one_credit }
import ./fixtures {
  call_a_repeat, disputed, five_courses, in_trimesters, line, north, south, tagged, with_honors,
}
import ./ledger { gpa_text }
import ./policy { Policy }
import ./record { Record }
import ./transcript { Line }

// The credit earned and the average of each area that has earned any.
fn earning(given: Record) -> List<Text> {
  tallies_of(Report(given))
    .filter(one => one.earned > 0)
    .map(
      one => "{area_text(one.area)} {credit_text(one.earned)} {gpa_text(one.average.unweighted())}"
    )
}

// The grade average, and the academic one.
fn averages(given: Record) -> List<Text> {
  made = Report(given)
  [made.average(), academic_average(made)].map(one => gpa_text(one.unweighted()))
}

test "a repeat earns its area one credit, and a Pass gives its area no average" {
  expect earning(five_courses())
    == ["English 1 4.000", "Math 1 3.000", "Science 1 —", "Arts 1 4.000", "PE and health 1/2 4.000"]
  expect averages(five_courses()) == ["3.714", "3.500"]
  expect tallies_of(Report(five_courses())).size == 8
}

test "the areas' averages follow the policy, and their credits don't" {
  every_grade = Record { ..five_courses(), policy: Policy { repeats: :all_grades } }
  expect averages(every_grade) == ["3.111", "2.667"] and earning(every_grade)[1] == "Math 1 2.000"

  credit_only = Record { ..five_courses(), policy: Policy { transfers: :credit_only } }
  expect averages(credit_only) == ["—", "—"]
  expect earning(credit_only)
    == ["English 1 —", "Math 1 —", "Science 1 —", "Arts 1 —", "PE and health 1/2 —"]
}

test "a course whose tags disagree earns its credit in no area" {
  var given = disputed()
  expect earning(given) == ["Not placed 1 3.000"] and averages(given) == ["3.000", "—"]
  if each(true, false) {
    given.answers.take_apart([4, 5])
    expect earning(given) == ["Math 1 2.000", "Science 1 3.000"]
  } else {
    given.subjects.tag([4, 5], :math)
    expect earning(given) == ["Math 1 3.000"]
  }
}

test "an untagged half counts in its course's area" {
  var given = tagged([(north("Geometry", "B", "0.5", 2024, :fall), :math)])
  given.put_line(south("Geometry", "85", "5", 2024, :spring))
  expect earning(given) == ["Math 1 3.000"]
  given.put_line(Line { ..given.lines[0], mark: "A" })
  expect earning(given) == ["Math 1 3.500"]
}

test "the weighted academic average has only academic courses' extra points" {
  var given = with_honors()
  given.subjects.accept_suggestions(Report(given).courses)
  expect averages(given) == ["3.667", "3.500"]
  expect gpa_text(academic_average(Report(given)).weighted()) == "4.000"
}

fn requiring(take given: Record, figures: [(Area, Str)]) -> Record {
  for (area, figure) in figures {
    given.subjects.set_required(area, credit.read_required(figure) else panic("it's a figure"))
  }

  given
}

// The credit earned and in progress, and the standing, of each area that requires any.
fn standings(given: Record) -> List<(Text, Text, Text)> {
  all = tallies_of(Report(given))
  all
    .filter(one => one.required > 0)
    .map(one => (credit_text(one.earned), credit_text(one.in_progress), one.standing(all).text()))
}

test "credit beyond a requirement counts toward Elective's, and stays in its own area" {
  var given =
    requiring(five_courses(), [(:english, "1"), (:math, "2"), (:arts, "0.5"), (:elective, "2")])
  expect standings(given)
    == [("1", "0", "Met"), ("1", "0", "Short by 1"), ("1", "0", "Met"), ("0", "0", "Met")]
  expect given_to_elective(tallies_of(Report(given))).0 == 2 * one_credit

  given = requiring(given, [(:science, "1")])
  expect standings(given).map(one => one.2) == ["Met", "Short by 1", "Met", "Met", "Short by 1"]
  expect given_to_elective(tallies_of(Report(given))).0 == one_credit and Report(given).can_finish()
}

fn in_science(lines: [Line]) -> Record { tagged(lines.map(one => (one, Area.science))) }

test "a requirement is on track if passing what's in progress would meet it" {
  (marks, expected) = each(
    (["B", "IP", "IP"], ("1/3", "2/3", "On track")),
    (["B", "B", "B"], ("1", "0", "Met")),
    (["B", "IP", "W"], ("1/3", "1/3", "Short by 1/3")),
  )
  expect standings(requiring(in_science(in_trimesters("Chemistry", marks)), [(:science, "1")]))
    == [(Text(expected.0), Text(expected.1), Text(expected.2))]
}

test "a repeat that's in progress brings a requirement no nearer" (chosen: Policy) {
  var given =
    tagged([(line("Geometry", "D"), :math), (line("Geometry", "IP", year: 2026, at: 3), :math)])
  call_a_repeat(edit given, [4, 5])
  given.policy = chosen
  expect standings(requiring(given, [(:math, "2")])) == [("1", "0", "Short by 1")]
}

test "Elective is on track by what another area will have to spare" {
  given = requiring(in_science(in_trimesters("Chemistry", ["B", "IP", "IP"])), [
    (:science, "2/3"), (:elective, "1/3"),
  ])
  expect standings(given).map(one => one.2) == ["On track", "On track"]
  expect standings(requiring(given, [(:elective, "1/2")]))[1].2 == "Short by 1/6"
}

test "a requirement alone makes every course need an area, and gets nothing from one without" {
  given = requiring(fixtures.transfer([line("Band", "A")]), [(:elective, "1")])
  expect standings(given) == [("0", "0", "Short by 1")] and not Report(given).can_finish()
  expect Report(requiring(given, [(:elective, each("0", ""))])).can_finish()
}

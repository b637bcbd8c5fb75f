// Adds up a report's credits and averages by subject area, and says how each stands.
import ./area { Area }
import ./credit { credit_text }
import ./ledger { Average }
import ./report { Report, Row }

// The credits are in grains. `area` is none for the courses that aren't placed.
pub data Tally { area: Area?, required: Int, earned: Int, in_progress: Int, average: Average }

pub fn tally_of(report: Report, area: Area?) -> Tally {
  claim result.area == area
  claim result.earned
    == report.rows.sum(row => if report.area_of(row) == area { row.earned } else { 0 })

  rows = report.rows.filter(row => report.area_of(row) == area)
  earned = rows.sum(row => row.earned)
  passed = report.all_passed()
  attempts = passed.attempts.filter(one => rows.any(row => row.id() == one.id))
  Tally {
    area,
    required: if area is some(one) { report.record.subjects.required_in(one) } else { 0 },
    earned,
    in_progress: attempts.sum(one => passed.earned(one)) - earned,
    average: average_of(report, rows),
  }
}

// There's one for each area, and then one for the courses that aren't placed, if there are any.
pub fn tallies_of(report: Report) -> List<Tally> {
  // Each credit counts once.
  claim result.sum(tally => tally.earned) == report.earned()

  var tallies = Area.all.map(area => tally_of(report, area))
  if report.rows.any(row => report.area_of(row) is none) { tallies.push(tally_of(report, none)) }
  tallies
}

pub fn academic_average(report: Report) -> Average {
  average_of(report, report.rows.filter(row => report.area_of(row)?.is_academic == true))
}

// Each row has the weight and the points that it has in the overall average.
fn average_of(report: Report, rows: [Row]) -> Average {
  policy = report.record.policy
  Average {
    weight: rows.sum(row => row.weight),
    points: rows.sum(row => row.weight * (policy.points(row.entry.grade) else 0)),
    bonus: rows.sum(row => row.weight * policy.bonus(row.attempt)),
  }
}

// What the other areas have beyond their own requirements. The first is what they give Elective
// now, and the second is what they would once everything in progress had been passed.
pub fn given_to_elective(tallies: [Tally]) -> (Int, Int) {
  others = tallies.filter(one => one.area is some(area) and area != :elective)
  (
    others.sum(one => max(0, one.earned - one.required)),
    others.sum(one => max(0, one.earned + one.in_progress - one.required)),
  )
}

pub type Standing = not_required | met | on_track | short_by(Int)

pub fn Tally.standing(self, tallies: [Tally]) -> Standing {
  if @required == 0 { return :not_required }
  (given, will_be_given) = if @area == :elective { given_to_elective(tallies) } else { (0, 0) }
  if @earned + given >= @required { return :met }
  lacking = @required - (@earned + @in_progress + will_be_given)
  if lacking <= 0 { :on_track } else { :short_by(lacking) }
}

pub fn Standing.text(self) -> Text {
  match self {
    :not_required => "—"
    :met => "Met"
    :on_track => "On track"
    :short_by(grains) => "Short by {credit_text(grains)}"
  }
}

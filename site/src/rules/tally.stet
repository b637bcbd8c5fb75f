// Adds up a report's credits and averages by subject area.
import ./area { Area }
import ./ledger { Average }
import ./report { Report, Row }

// The credits are in grains. `area` is none for the courses that aren't placed.
pub data Tally { area: Area?, earned: Int, in_progress: Int, average: Average }

pub fn tally_of(report: Report, area: Area?) -> Tally {
  claim result.area == area
  claim result.earned
    == report.rows.sum(row => if report.area_of(row) == area { row.earned } else { 0 })

  rows = report.rows.filter(row => report.area_of(row) == area)
  earned = rows.sum(row => row.earned)
  passed = report.all_passed()
  attempts = passed.attempts.filter(one => rows.any(row => row.id() == one.id))
  Tally {
    area,
    earned,
    in_progress: attempts.sum(one => passed.earned(one)) - earned,
    average: average_of(report, rows),
  }
}

// There's one for each area, and then one for the courses that aren't placed, if there are any.
pub fn tallies_of(report: Report) -> List<Tally> {
  // Each credit counts once.
  claim result.sum(tally => tally.earned) == report.earned()

  var tallies = Area.all.map(area => tally_of(report, area))
  if report.rows.any(row => report.area_of(row) is none) { tallies.push(tally_of(report, none)) }
  tallies
}

pub fn academic_average(report: Report) -> Average {
  average_of(report, report.rows.filter(row => report.area_of(row)?.is_academic == true))
}

// Each row has the weight and the points that it has in the overall average.
fn average_of(report: Report, rows: [Row]) -> Average {
  policy = report.record.policy
  Average {
    weight: rows.sum(row => row.weight),
    points: rows.sum(row => row.weight * (policy.points(row.entry.grade) else 0)),
    bonus: rows.sum(row => row.weight * policy.bonus(row.attempt)),
  }
}

// Adds up a report's credits and averages by subject area, and says how each stands.
import ./area { Area }
import ./credit { credit_text }
import ./ledger { Average }
import ./report { Report }
import ./subject_guarantees { earned_in }

// The credits are in grains. `area` is none for the courses that aren't placed.
pub data Tally { area: Area?, required: Int, earned: Int, in_progress: Int, average: Average }

pub fn tally_of(report: Report, area: Area?) -> Tally {
  claim result.area == area
  claim result.required
    == if area is some(one) { report.record.subjects.required_in(one) } else { 0 }
  claim result.earned == earned_in(report, report.counted_lines, area)
  claim result.earned >= 0
  claim if report.all_passed() == report.ledger { result.in_progress == 0 }
  claim result.average == average_in(report, [area])

  lines = report.counted_lines.filter(one => report.area_of(one.id()) == area)
  earned = lines.sum(one => one.earned)
  passed = report.all_passed()
  attempts = passed.attempts.filter(one => lines.any(counted => counted.id() == one.id))
  prove if passed == report.ledger { attempts == lines.map(one => one.attempt) }
  Tally {
    area,
    required: if area is some(one) { report.record.subjects.required_in(one) } else { 0 },
    earned,
    in_progress: attempts.sum(one => passed.earned(one)) - earned,
    average: average_in(report, [area]),
  }
}

// There's one for each area, and then one for the courses that aren't placed, if there are any.
pub fn tallies_of(report: Report) -> List<Tally> {
  claim every tally in result { tally == tally_of(report, tally.area) }
  claim every area: Area { result.count(tally => tally.area == area) == 1 }

  // Each credit counts once.
  claim result.sum(tally => tally.earned) == report.earned()

  areas = areas_to_show(report.counted_lines.any(one => report.area_of(one.id()) is none))
  proof subject_guarantees.areas_share_out_the_credit(report, report.counted_lines, areas)
  tallies = areas.map(area => tally_of(report, area))
  proof subject_guarantees.one_tally_for_each(report, tallies, areas)
  tallies
}

fn areas_to_show(has_unplaced: Bool) -> List<Area?> {
  claim every area: Area? {
    result.count_of(area) == Int(area is not none or has_unplaced)
  }

  areas = Area.all.map(area => some(area))
  if has_unplaced { areas + [none] } else { areas }
}

pub fn academic_average(report: Report) -> Average {
  claim result
    == average_in(report, [Area.english, :math, :science, :social_studies, :world_language])

  average_in(report, Area.all.filter(area => area.is_academic).map(area => some(area)))
}

// Each line of these areas has the weight and the points that it has in the overall average.
pub fn average_in(report: Report, areas: [Area?]) -> Average {
  claim (result.weight, result.points, result.bonus)
    == subject_guarantees.sums_in(report, report.counted_lines, areas)

  policy = report.record.policy
  lines = report.counted_lines.filter(one => areas.has(report.area_of(one.id())))
  Average {
    weight: lines.sum(one => one.weight),
    points: lines.sum(one => one.weight * (policy.points(one.entry.grade) else 0)),
    bonus: lines.sum(one => one.weight * policy.bonus(one.attempt)),
  }
}

// What the other areas have beyond their own requirements. The first is what they give Elective
// now, and the second is what they would once everything in progress had been passed.
pub fn given_to_elective(tallies: [Tally]) -> (Int, Int) {
  others = tallies.filter(one => one.area is some(area) and area != :elective)
  (
    others.sum(one => max(0, one.earned - one.required)),
    others.sum(one => max(0, one.earned + one.in_progress - one.required)),
  )
}

pub type Standing = not_required | met | on_track | short_by(Int)

pub fn Tally.standing(self, tallies: [Tally]) -> Standing {
  spec others =
    tallies.filter(one => @area == :elective and one.area is not none and one.area != @area)
  spec now = @earned + others.sum(one => max(one.earned, one.required) - one.required)
  spec later = @earned
    + @in_progress
    + others.sum(one => max(one.earned + one.in_progress, one.required) - one.required)
  claim match result {
    :not_required => @required == 0
    :met => @required != 0 and @required <= now
    :on_track => now < @required <= later
    :short_by(lacking) => now < @required and lacking > 0 and later + lacking == @required
  }

  if @required == 0 { return :not_required }
  (given, will_be_given) = if @area == :elective { given_to_elective(tallies) } else { (0, 0) }
  if @earned + given >= @required { return :met }
  lacking = @required - (@earned + @in_progress + will_be_given)
  if lacking <= 0 { :on_track } else { :short_by(lacking) }
}

pub fn Standing.text(self) -> Text {
  match self {
    :not_required => "—"
    :met => "Met"
    :on_track => "On track"
    :short_by(grains) => "Short by {credit_text(grains)}"
  }
}

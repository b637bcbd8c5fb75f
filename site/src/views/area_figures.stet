// The words of the table of areas, which the Subjects step and the printed report share.
import fields
import ../rules/area { area_text }
import ../rules/credit { credit_phrase, credit_text }
import ../rules/ledger { gpa_text }
import ../rules/tally { Tally, given_to_elective }

pub data AreaFigures {
  key area: Text,
  required: Text,
  earned: Text,
  in_progress: Text,
  average: Text,
  standing: Text,
}

pub AreaFigures is fields.Fields

pub fn figures_of(tallies: [Tally]) -> List<AreaFigures> {
  tallies.map(one => AreaFigures {
    area: area_text(one.area),
    required: if one.required == 0 { "—" } else { credit_text(one.required) },
    earned: credit_text(one.earned),
    in_progress: credit_text(one.in_progress),
    average: gpa_text(one.average.unweighted()),
    standing: one.standing(tallies).text(),
  })
}

// This is none if Elective requires nothing, since what it's given then makes no difference.
pub fn given_text(tallies: [Tally]) -> Text? {
  if not tallies.any(one => one.area == :elective and one.required > 0) { return none }
  (now, later) = given_to_elective(tallies)
  more = if later == now {
    ""
  } else {
    ", and {credit_phrase(later - now)} more if everything in progress is passed"
  }

  "Other areas give Elective {credit_phrase(now)}{more}."
}

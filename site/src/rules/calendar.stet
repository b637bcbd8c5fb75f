// How a school divides its year.
import json { Json }

// The calendar year in which a school year begins.
pub type Year = Int where 1900 <= it <= 2200

pub fn year_text(year: Year) -> Text { "{year}–{((year + 1) % 100).zero_pad(2)}" }

// `from` and `to` are in twelfths of the school year, so that terms of different calendars can be
// compared. The summer comes after the year that it belongs to.
pub table Term   | label: Str       | from: Int | to: Int {
  full_year      | "Full year"      | 0         | 12
  fall           | "Fall"           | 0         | 6
  spring         | "Spring"         | 6         | 12
  trimester_1    | "Trimester 1"    | 0         | 4
  trimester_2    | "Trimester 2"    | 4         | 8
  trimester_3    | "Trimester 3"    | 8         | 12
  trimesters_1_2 | "Trimesters 1–2" | 0         | 8
  trimesters_2_3 | "Trimesters 2–3" | 4         | 12
  quarter_1      | "Quarter 1"      | 0         | 3
  quarter_2      | "Quarter 2"      | 3         | 6
  quarter_3      | "Quarter 3"      | 6         | 9
  quarter_4      | "Quarter 4"      | 9         | 12
  summer         | "Summer"         | 12        | 14
}

pub Term is Json

pub table Calendar | label: Str {
  semesters        | "Semesters"
  trimesters       | "Trimesters"
  quarters         | "Quarters"
  whole_years      | "Whole years"
}

pub Calendar is Json

pub fn Calendar.terms(self) -> List<Term> {
  parts: List<Term> = match self {
    :semesters => [:fall, :spring]
    :trimesters => [:trimester_1, :trimester_2, :trimester_3, :trimesters_1_2, :trimesters_2_3]
    :quarters => [:quarter_1, :quarter_2, :quarter_3, :quarter_4, :fall, :spring]
    :whole_years => []
  }

  [Term.full_year] + parts + [Term.summer]
}

// The one scale that every school's marks are converted to.
import json { Json }

// Grade points, in tenths.
pub type Points = Int where 0 <= it <= 40

pub fn points_text(points: Points) -> Text { "{points / 10}.{points % 10}" }

// A grade that has no points is never averaged. `whole_points` is for a school that ignores plus
// and minus.
pub table Grade | label: Str    | points: Points? | whole_points: Points? | is_passing: Bool {
  a_plus        | "A+"          | 40              | 40                    | true
  a             | "A"           | 40              | 40                    | true
  a_minus       | "A−"          | 37              | 40                    | true
  b_plus        | "B+"          | 33              | 30                    | true
  b             | "B"           | 30              | 30                    | true
  b_minus       | "B−"          | 27              | 30                    | true
  c_plus        | "C+"          | 23              | 20                    | true
  c             | "C"           | 20              | 20                    | true
  c_minus       | "C−"          | 17              | 20                    | true
  d_plus        | "D+"          | 13              | 10                    | true
  d             | "D"           | 10              | 10                    | true
  d_minus       | "D−"          | 7               | 10                    | true
  f             | "F"           | 0               | 0                     | false
  pass          | "Pass"        | none            | none                  | true
  no_pass       | "No pass"     | none            | none                  | false
  in_progress   | "In progress" | none            | none                  | false
  withdrawn     | "Withdrawn"   | none            | none                  | false
}

pub Grade is Json

// Who keeps their room among crowded parts, which are those that come to more than one credit. The
// lowest gives way first. A line in progress keeps its room as a grade does.
//
// Giving way has two halves. joining.stet lays such a line under another part, and then
// `Attempt.gives_way` keeps it from winning that stretch back in the ledger.
pub type Priority = nothing_earned | pass | graded

pub fn Priority.gives_way(self) -> Bool { self != :graded }

pub fn Grade.priority(self) -> Priority {
  claim (result == :graded) == (@points is not none or self == :in_progress)
  claim (result == :pass) == (@points is none and @is_passing)

  match self {
    :no_pass | :withdrawn => :nothing_earned
    :pass => :pass
    else => :graded
  }
}

// The grades that are left when every Pass, No pass and withdrawal is struck out.
pub spec fn Grade.is_letter_or_in_progress(self) -> Bool {
  self is not :pass | :no_pass | :withdrawn
}

// `bonus` is what a weighted average adds to a passing grade.
pub table Level | label: Str          | bonus: Points {
  regular       | "Regular"           | 0
  honors        | "Honors"            | 5
  advanced      | "AP, IB or college" | 10
  pass_fail     | "Pass or fail"      | 0
}

pub Level is Json

// Returns what a grade means in a course of this level. Some schools print a plain F, or a number,
// for a pass-or-fail course, and that mustn't reach the average either.
pub fn Grade.at_level(self, level: Level) -> Grade {
  claim if level == :pass_fail { result.points is none } else { result == self }
  claim result.is_passing == @is_passing
  claim if @points is none { result == self }

  if level != :pass_fail or @points is none { return self }
  if @is_passing { :pass } else { :no_pass }
}

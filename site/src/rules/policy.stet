// The choices that a school makes about its grade average.
import json { Json }
import ./credit { Credit }
import ./grade { Grade, Level, Points }

pub table RepeatRule | label: Str      | sentence: Str {
  highest            | "Highest grade" | "Only the highest grade in a repeated course is averaged."
  latest             | "Latest grade"  | "Only the latest grade in a repeated course is averaged."
  all_grades         | "Every grade"   | "Every grade in a repeated course is averaged."
}

pub table TransferRule | label: Str          | sentence: Str {
  averaged             | "Grades and credit" | "Grades from every school are averaged."
  credit_only          | "Credit only"       | "Other schools' courses earn credit, but aren't averaged."
}

pub table SignRule | label: Str    | sentence: Str {
  counted          | "Count them"  | "Plus and minus count, so a B+ is 3.3 and a B− is 2.7."
  ignored          | "Ignore them" | "Plus and minus are ignored, so any B is 3.0."
}

pub table Weighting | label: Str     | sentence: Str {
  unweighted        | "No weighting" | "No course gets extra points."
  home_only         | "Our courses"  | "Passed courses at this school get 0.5 extra for honors, and 1.0 for AP, IB or college."
  everywhere        | "All courses"  | "Passed courses at any school get 0.5 extra for honors, and 1.0 for AP, IB or college."
}

pub data Policy {
  repeats: RepeatRule = :highest,
  transfers: TransferRule = :averaged,
  signs: SignRule = :counted,
  weighting: Weighting = :unweighted,
}

pub Policy is Json

// A transcript's line, as the policy sees it. It covers the stretch of its course's ruler that
// begins at `from`. It `gives_way` if it's among crowded parts, and its Priority is below a
// grade's.
pub data Attempt {
  id: Int,
  course: Int,
  from: Size,
  credit: Credit,
  time: Int,
  grade: Grade,
  level: Level,
  is_transfer: Bool,
  gives_way: Bool = false,
}

pub fn Attempt.to(self) -> Int { @from + @credit }

pub fn Attempt.covers(self, course: Int, grain: Int) -> Bool {
  @course == course and @from <= grain < @to()
}

pub fn Policy.points(self, grade: Grade) -> Points? {
  claim (result is none) == (grade is :pass | :no_pass | :in_progress | :withdrawn)

  if @signs == :counted { grade.points } else { grade.whole_points }
}

pub fn Policy.bonus(self, attempt: Attempt) -> Points {
  claim if not attempt.grade.is_passing { result == 0 }

  is_weighted = match @weighting {
    :unweighted => false
    :home_only => not attempt.is_transfer
    :everywhere => true
  }

  if is_weighted and attempt.grade.is_passing { attempt.level.bonus } else { 0 }
}

pub fn Policy.averages(self, attempt: Attempt) -> Bool {
  attempt.grade.points is not none and (@transfers == :averaged or not attempt.is_transfer)
}

fn Policy.merit(self, attempt: Attempt) -> Int {
  if @repeats == :latest {
    return if attempt.gives_way { -1 } else { 0 }
  }

  points = @points(attempt.grade) else return -1
  points * 100 + @bonus(attempt)
}

// Says which of two attempts counts where they overlap. Between equal grades, it's the one with the
// larger bonus, then the later one, and then the one that was entered last.
pub fn Policy.prefers(self, a: Attempt, b: Attempt) -> Bool {
  claim if @repeats == :latest and a.gives_way != b.gives_way { result == b.gives_way }
  claim if @repeats == :latest and a.gives_way == b.gives_way and a.time != b.time {
    result == (a.time > b.time)
  }

  claim if @repeats != :latest and @points(a.grade) is some(x) and @points(b.grade) is some(y) {
    x == y or result == (x > y)
  }

  claim if @repeats != :latest and @points(a.grade) is some(x) {
    if @points(b.grade) is none {
      result
    } else if @points(b.grade) == x {
      result == ((@bonus(a), a.time, a.id) > (@bonus(b), b.time, b.id))
    }
  }

  (@merit(a), a.time, a.id) > (@merit(b), b.time, b.id)
}

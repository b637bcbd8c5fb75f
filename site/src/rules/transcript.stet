// What the original transcripts say, and what each of their lines converts to.
import json { Json }
import ./calendar { Calendar, Term, Year, year_text }
import ./credit { Amount, Credit, FullYear }
import ./figure
import ./grade { Grade, Level, Priority }
import ./scale { Scale }

pub data School {
  key id: Int,
  name: Text,
  place: Text,
  calendar: Calendar,
  full_year: FullYear,
  scale: Scale,
}

pub School is Json

// One line of a transcript. The mark and the credit are kept as they were printed.
pub data Line {
  key id: Int,
  school_id: Int,
  year: Year,
  term: Term,
  title: Text,
  level: Level,
  mark: Text,
  printed_credit: Text,
}

pub Line is Json

pub fn Line.when(self) -> Text {
  if @term == :summer { "Summer {@year + 1}" } else { "{@term.label} {year_text(@year)}" }
}

// These put the terms of every year and calendar on one scale of time.
pub fn Line.start_time(self) -> Int { @year * Term.summer.to + @term.from }
pub fn Line.end_time(self) -> Int { @year * Term.summer.to + @term.to }

// A line that was taken later has a higher rank. Of two terms that end together, such as a full
// year and its spring, the later is the one that began later.
pub fn Line.time_rank(self) -> Int { @end_time() * Term.summer.to + @term.from }

// A summer comes before the next year.
pub proof fn a_later_term_ranks_higher(a: Line, b: Line) {
  claim (a.time_rank() < b.time_rank())
    == ((a.year, a.term.to, a.term.from) < (b.year, b.term.to, b.term.from))
}

// A converted line. Only this file can make one, so a converted grade never travels without the
// line that it came from.
pub type Converted {
  pub readonly line: Line,
  pub readonly grade: Grade,
  pub readonly band: Text,
  pub readonly amount: Amount,
  pub readonly credit: Credit,
}

// The grade and the credit are the line's own, by this school's scale and units.
pub spec fn Converted.is_read_at(self, school: School) -> Bool {
  school.amount_of(@line) == @amount
    and school.prints(@line, @amount)
    and @credit * school.full_year == @amount * credit.one_credit
    and any band in school.scale.bands {
      school.scale.puts(@line.mark, band)
        and @band == band.marks
        and @grade == band.grade.at_level(@line.level)
    }
}

pub type Problem = no_title | unknown_term | unknown_mark | unreadable_credit | too_much_credit

// The amount is the figure that was typed, or at a school with trimesters, the third that it
// rounds.
spec fn School.prints(self, line: Line, amount: Amount) -> Bool {
  any typed: Amount {
    figure.spells(line.printed_credit, typed)
      and (amount == typed or (@calendar == :trimesters and figure.is_rounded_third(typed, amount)))
  }
}

// A line's credit in this school's own units.
pub fn School.amount_of(self, line: Line) -> Amount? {
  claim if result is some(amount) { @prints(line, amount) }
  claim (result is none) == (credit.read_amount(line.printed_credit) is none)

  printed = try credit.read_amount(line.printed_credit)
  if @calendar == :trimesters { credit.restore_thirds(printed) } else { printed }
}

// This goes by the mark alone, so it has an answer for a line that can't be converted for now.
pub fn School.priority_of(self, line: Line) -> Priority {
  band = @scale.band_for(line.mark) else return :graded
  band.grade.at_level(line.level).priority()
}

pub fn School.convert(self, line: Line) -> Converted fails Problem {
  claim if succeeds { identical(result.line, line) and result.is_read_at(self) }
  claim if succeeds and line.level == :pass_fail { result.grade.points is none }

  // A line is refused only for one of these reasons.
  claim if fails {
    line.title.is_blank()
      or not @calendar.terms().has(line.term)
      or @scale.count_holding(line.mark) != 1
      or @amount_of(line) is none
      or (@amount_of(line) is some(amount) and amount > credit.max_credits_per_line * @full_year)
  }

  if line.title.is_blank() { fail Problem.no_title }
  if not @calendar.terms().has(line.term) { fail Problem.unknown_term }
  band = @scale.band_for(line.mark) else fail Problem.unknown_mark
  amount = @amount_of(line) else fail Problem.unreadable_credit

  Converted {
    line,
    grade: band.grade.at_level(line.level),
    band: band.marks,
    amount,
    credit: credit.convert(amount, @full_year) else fail Problem.too_much_credit,
  }
}

pub fn School.problem_with(self, line: Line) -> Problem? {
  _ = @convert(line) catch problem { return problem }
  none
}

pub fn Problem.explain(self, line: Line) -> Text {
  match self {
    :no_title => "The course needs a title."
    :unknown_term => "“{line.term.label}” isn't a term in this school's calendar."
    :unknown_mark if line.mark.is_blank() => "The course needs a grade."
    :unknown_mark => "“{line.mark}” isn't on this school's grading scale."
    :unreadable_credit if line.printed_credit.is_blank() => "The course needs its credit."
    :unreadable_credit => "“{line.printed_credit}” isn't a credit above 0, such as 5, 0.5 or 1/3."
    :too_much_credit => "“{line.printed_credit}” is more than ten full-year courses at this school."
  }
}

// What has to hold of the figures by subject, proved for every report. Nothing here ever runs.
import ./area { Area }
import ./guarantees
import ./record { Record }
import ./report { CountedLine, Report }
import ./report_guarantees
import ./subjects { Subjects }
import ./tally { Tally, academic_average, tallies_of, tally_of }

pub spec fn earned_in(report: Report, lines: [CountedLine], area: Area?) -> Int {
  lines.sum(one => if report.area_of(one.id()) == area { one.earned } else { 0 })
}

pub proof fn areas_share_out_the_credit(report: Report, lines: [CountedLine], areas: [Area?]) {
  require every counted in lines { areas.count_of(report.area_of(counted.id())) == 1 }
  claim areas.sum(area => earned_in(report, lines, area)) == lines.sum(one => one.earned)

  if lines.size > 0 {
    areas_share_out_the_credit(report, lines[..lines.size - 1], areas)
    add_last_line(report, lines, areas)
  }
}

proof fn add_last_line(report: Report, lines: [CountedLine], areas: [Area?]) {
  require lines.size > 0

  spec last = lines[lines.size - 1]
  claim areas.sum(area => earned_in(report, lines, area))
    == areas.sum(area => earned_in(report, lines[..lines.size - 1], area))
      + areas.count_of(report.area_of(last.id())) * last.earned

  if areas.size > 0 { add_last_line(report, lines, areas[..areas.size - 1]) }
}

pub proof fn one_tally_for_each(report: Report, tallies: [Tally], areas: [Area?]) {
  require tallies.size == areas.size
  require every at, one in tallies {
    one.area == areas[at] and one.earned == earned_in(report, report.counted_lines, one.area)
  }

  claim tallies.sum(one => one.earned)
    == areas.sum(area => earned_in(report, report.counted_lines, area))
  claim every area: Area {
    tallies.count(one => one.area == area) == areas.count_of(area)
  }

  if tallies.size > 0 {
    one_tally_for_each(report, tallies[..tallies.size - 1], areas[..areas.size - 1])
  }
}

// No credit meets two requirements. All those that are met come to no more than she has earned in
// the courses that are placed.
pub proof fn no_credit_meets_two_requirements(report: Report) {
  spec tallies = tallies_of(report)
  claim required_and_met(tallies, tallies) <= earned_and_placed(tallies)

  is_met_or_spare(tallies, tallies)
}

spec fn required_and_met(part: [Tally], all: [Tally]) -> Int {
  part.sum(one => if one.standing(all) == :met { one.required } else { 0 })
}

spec fn earned_and_placed(tallies: [Tally]) -> Int {
  tallies.sum(one => if one.area is none { 0 } else { one.earned })
}

spec fn spare(tallies: [Tally]) -> Int {
  tallies.sum(one => if one.area is none or one.area == :elective {
    0
  } else {
    max(0, one.earned - one.required)
  })
}

// What an area earns meets its own requirement or is spare, and only Elective gets what's spare.
proof fn is_met_or_spare(part: [Tally], all: [Tally]) {
  require every one in part {
    one.earned >= 0 and one.required >= 0 and (one.area is not none or one.required == 0)
  }

  spec electives = part.count(one => one.area == :elective)
  claim electives > 1
    or required_and_met(part, all) + spare(part)
      <= earned_and_placed(part) + if electives == 1 { spare(all) } else { 0 }

  if part.last() is some(last) {
    is_met_or_spare(part[..part.size - 1], all)
    prove last.standing(all) != :met
      or last.required <= last.earned + if last.area == :elective { spare(all) } else { 0 }
  }
}

// A line from before the latest school year never puts a requirement on track. One that's on track
// is waiting for a line that has no later year after it.
pub proof fn only_the_latest_year_is_on_track(report: Report, area: Area?) {
  require tally_of(report, area).standing(tallies_of(report)) == :on_track
  claim any counted in report.counted_lines {
    counted.entry.grade == :in_progress
      and every line in report.record.lines { line.year <= counted.entry.line.year }
  }

  // With no such line, passing what's in progress would change nothing, so nothing is on track.
  if report.all_passed() == report.ledger {
    spec tallies = tallies_of(report)
    prove every one in tallies { one.in_progress == 0 }
    prove tally.given_to_elective(tallies).0 == tally.given_to_elective(tallies).1
    prove false
  }
}

// Areas and requirements never change a line's credit, the overall averages or a question about
// repeats.
pub proof fn subjects_change_nothing_else(record: Record, subjects: Subjects) {
  spec before = Report(record)
  spec after = Report(Record { ..record, subjects })
  claim after.counted_lines == before.counted_lines and after.average() == before.average()
  claim after.courses == before.courses and after.questions == before.questions
  claim after.unexplained() == before.unexplained()
}

// The credit averaged, the points and the extra points of the lines that are in these areas.
pub spec fn sums_in(report: Report, lines: [CountedLine], areas: [Area?]) -> (Int, Int, Int) {
  policy = report.record.policy
  (
    lines.sum(one => weight_in(report, one, areas)),
    lines.sum(one => weight_in(report, one, areas) * (policy.points(one.entry.grade) else 0)),
    lines.sum(one => weight_in(report, one, areas) * policy.bonus(one.attempt)),
  )
}

spec fn weight_in(report: Report, counted: CountedLine, areas: [Area?]) -> Int {
  if areas.has(report.area_of(counted.id())) { counted.weight } else { 0 }
}

// Pass-or-fail courses and withdrawals move no average by subject. Take two reports with the same
// policy and answers, of which one lacks every Pass, No pass and withdrawal, and has its other
// lines in the same areas.
pub proof fn pass_fail_and_withdrawals_move_no_subject_average(
  whole: Report,
  trimmed: Report,
  area: Area?,
) {
  require trimmed.record
    == Record { ..whole.record, lines: trimmed.record.lines, subjects: trimmed.record.subjects }
  require trimmed.counted_lines.map(one => one.entry)
    == whole.counted_lines
      .map(one => one.entry)
      .filter(entry => entry.grade.is_letter_or_in_progress())
  require every counted in trimmed.counted_lines {
    trimmed.area_of(counted.id()) == whole.area_of(counted.id())
  }

  claim tally_of(whole, area).average == tally_of(trimmed, area).average
  claim academic_average(whole) == academic_average(trimmed)

  report_guarantees.same_attempts(whole.record, whole.counted_lines, trimmed.counted_lines)
  prove every one in whole.ledger.attempts {
    whole.ledger.weight(one) == trimmed.ledger.weight(one)
  } by {
    guarantees.weighs_the_same(whole.ledger, trimmed.ledger, one)
  }

  same_sums(whole, trimmed, whole.counted_lines, trimmed.counted_lines, [area])
  same_sums(whole, trimmed, whole.counted_lines, trimmed.counted_lines, [
    Area.english,
    :math,
    :science,
    :social_studies,
    :world_language,
  ])
}

proof fn same_sums(
  whole: Report,
  trimmed: Report,
  all: [CountedLine],
  kept: [CountedLine],
  areas: [Area?],
) {
  require whole.record.policy == trimmed.record.policy
  require kept.map(one => one.entry)
    == all.map(one => one.entry).filter(entry => entry.grade.is_letter_or_in_progress())
  require every counted in all {
    counted.entry.grade.is_letter_or_in_progress() or counted.weight == 0
  }

  require every a in all {
    every b in kept {
      a.entry != b.entry
        or (a.attempt == b.attempt and weight_in(whole, a, areas) == weight_in(trimmed, b, areas))
    }
  }

  claim sums_in(whole, all, areas) == sums_in(trimmed, kept, areas)

  if all.last() is some(last) {
    before = all[..all.size - 1]
    sums_of_last(whole, all, areas)
    if last.entry.grade.is_letter_or_in_progress() {
      prove kept.size > 0 and kept[kept.size - 1].entry == last.entry
      same_sums(whole, trimmed, before, kept[..kept.size - 1], areas)
    } else {
      same_sums(whole, trimmed, before, kept, areas)
    }
  }
}

proof fn sums_of_last(report: Report, lines: [CountedLine], areas: [Area?]) {
  require lines.size > 0

  spec last = lines[lines.size - 1]
  spec before = sums_in(report, lines[..lines.size - 1], areas)
  spec weight = weight_in(report, last, areas)
  spec policy = report.record.policy
  claim sums_in(report, lines, areas)
    == (
      before.0 + weight,
      before.1 + weight * (policy.points(last.entry.grade) else 0),
      before.2 + weight * policy.bonus(last.attempt),
    )
}

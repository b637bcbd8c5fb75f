// Decides when a change to some lines has the rest of their course asked about again. That's when
// the rest may lie as they do only because of what has changed, which can happen in two ways:
// a grade leaves the course, or a line's priority changes.
import ./answers { Merge, lines_in }
import ./credit { one_credit }
import ./grade { Priority }
import ./record { Record }
import ./ruler { Laid, at_least, edges, has_overlap, is_covered }
import ./title { without_code }
import ./transcript { Line }

// The courses to reopen when these lines leave them, given the record as it is before they do. A
// grade among crowded parts may be all that made the others overlap, so they're asked about again
// if they still do.
pub fn when_lines_leave(record: Record, leaving: [Int]) -> List<Merge> {
  claim every merge in result {
    record.answers.merges.has(merge)
      and record.answers.is_crowded(merge)
      and any line in record.lines {
        leaving.has(line.id)
          and merge.line_ids().has(line.id)
          and record.priority_of(line) == :graded
      }
  }

  grades = record.lines.filter(line => leaving.has(line.id) and record.priority_of(line) == :graded)
  record.answers.merges.filter(
    merge => record.answers.is_crowded(merge)
      and grades.any(line => merge.line_ids().has(line.id))
      and has_overlap(placed_lines(record, merge).filter(one => not leaving.has(one.id)))
  )
}

// The courses to reopen among these lines, once one of them has another priority than it `was`. A
// grade may have pushed other grades out of place, and among crowded parts, a line that earns
// nothing may now hold room that others lack.
pub fn when_priority_changes(record: Record, course: [Int], was: Priority) -> List<Merge> {
  claim every id in lines_in(result) { course.has(id) }
  claim result.is_empty() or was == :graded or any id in course { record.answers.crowded.has(id) }

  record.answers.merges.filter(merge => {
    if not merge.line_ids().all(id => course.has(id)) { return false }
    lines = placed_lines(record, merge)
    (was == :graded and has_displaced_grades(lines))
      or (record.answers.is_crowded(merge) and has_wasted_room(lines))
  })
}

// Says whether graded parts overlap or lie out of order. A line of a whole credit is no part.
fn has_displaced_grades(lines: [PlacedLine]) -> Bool {
  parts = at_least(lines, :graded).filter(one => one.to - one.from < one_credit)
  parts.any(a => parts.any(b => (a.time, a.id) < (b.time, b.id) and b.from < a.to))
}

// Says whether a withdrawal or a No pass has a stretch to itself, while other lines overlap.
fn has_wasted_room(lines: [PlacedLine]) -> Bool {
  others = at_least(lines, :pass)
  has_overlap(others)
    and edges(lines).any(at => is_covered(lines, at) and not is_covered(others, at))
}

// A line where an answer put it. Unlike a Part, it needn't convert for now.
data PlacedLine { id: Int, time: Int, priority: Priority, from: Int, to: Int }

PlacedLine is Laid {
  fn id(self) -> Int { @id }
  fn from(self) -> Int { @from }
  fn to(self) -> Int { @to }
  fn priority(self) -> Priority { @priority }
}

fn placed_lines(record: Record, merge: Merge) -> List<PlacedLine> {
  merge.placements.filter_map(placed => {
    line = try record.lines.first_where(one => one.id == placed.line_id)
    school = record.school(line.school_id)
    length = try credit.convert(try school.amount_of(line), school.full_year)
    PlacedLine {
      id: line.id,
      time: line.time_rank(),
      priority: school.priority_of(line),
      from: placed.from,
      to: placed.from + length,
    }
  })
}

// The rest are the words that the claims in record.stet are written in, and never run.

// Only such a line can reopen its course by leaving it.
pub spec fn is_crowded_grade(record: Record, id: Int) -> Bool {
  (any merge in record.answers.merges {
    merge.line_ids().has(id) and record.answers.is_crowded(merge)
  }) and any line in record.lines { line.id == id and record.priority_of(line) == :graded }
}

// Only such a correction can reopen the rest of its line's course.
pub spec fn may_reopen_its_course(record: Record, line: Line) -> Bool {
  is_crowded = any id in record.answers.course_of(line.id) { record.answers.crowded.has(id) }
  any was in record.lines {
    (before, now) = (record.priority_of(was), record.priority_of(line))
    by_leaving = not is_same_taking(was, line) and is_crowded_grade(record, line.id)
    by_priority = before != now and (before == :graded or is_crowded)
    was.id == line.id and (by_leaving or by_priority)
  }
}

pub spec fn is_same_taking(a: Line, b: Line) -> Bool {
  (a.school_id, a.year, a.term) == (b.school_id, b.year, b.term)
    and a.printed_credit == b.printed_credit
    and without_code(a.title) == without_code(b.title)
}

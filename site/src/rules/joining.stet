// Lays the parts of a course along its ruler, so that a Pass or No pass never takes a grade's room.
import ./course { Course, Part }
import ./credit { one_credit }

fn graded(parts: [Part]) -> List<Part> {
  parts.filter(part => not part.entry.grade.is_pass_or_fail())
}

fn is_covered(parts: [Part], grain: Int) -> Bool {
  parts.any(part => part.from <= grain < part.to())
}

// How much of the ruler before `end` has none of these parts on it.
fn bare_before(parts: [Part], end: Int) -> Int {
  require end >= 0
  claim result == bare_up_to(parts, end)

  var bare = 0, at = 0
  while at < end {
    edge = next_edge(parts, at, end)
    if not is_covered(parts, at) { bare += edge - at }
    at = edge
  }

  bare
}

// Returns the first place after `at` where some part begins or ends, or else `limit`.
fn next_edge(parts: [Part], at: Int, limit: Int) -> Int {
  require at < limit
  claim at < result <= limit
  claim every part in parts { not at < part.from < result and not at < part.to() < result }

  parts.flat_map(part => [part.from, part.to()]).filter(edge => at < edge < limit).min() else limit
}

// How long a course would be without its Passes and its gaps.
pub fn graded_length(whole: Course) -> Int {
  claim result == whole.end() - bare_up_to(graded(whole.parts), whole.end())
  claim 0 <= result <= min(whole.length(), graded_credit(whole.parts))

  proof covers_no_more(graded(whole.parts), whole.end())
  proof bare_between(graded(whole.parts), 0, whole.start())
  proof bare_between(graded(whole.parts), whole.start(), whole.end())
  whole.end() - bare_before(graded(whole.parts), whole.end())
}

// A course can be a part if it's short of one credit, or would be but for a Pass. One that has only
// Passes needs no room, so it can be added to a course that's full.
pub fn can_join(a: Course, b: Course) -> Bool {
  (first, second) = (graded_length(a), graded_length(b))
  max(a.length(), b.length()) <= one_credit
    and (a.parts + b.parts).all(part => part.entry.credit < one_credit)
    and (max(first, second) < one_credit or min(first, second) == 0)
}

// Parts lie in the order of their first grades, so that an early Pass can't change which overlap.
pub fn is_graded_first(one: Course, other: Course) -> Bool {
  mine = graded(one.parts).first() else return false
  theirs = graded(other.parts).first() else return false
  (mine.entry.line.time_rank(), mine.id()) < (theirs.entry.line.time_rank(), theirs.id())
}

// Fits two courses that are too long into one credit. Their gaps are closed, and then room is taken
// from their Passes. Only if that isn't enough do the grades of one overlap those of the other.
pub fn squeeze(first: Course, second: Course) -> (List<Part>, List<Part>) {
  require first.length() <= one_credit and second.length() <= one_credit
  claim has_same_overlaps(result.0, first.parts) and has_same_overlaps(result.1, second.parts)
  claim every part in result.0 + result.1 { part.to() <= one_credit }
  claim if graded_credit(first.parts) + graded_credit(second.parts) <= one_credit {
    are_graded_apart(result.0, result.1)
  }

  (a, b) = (without_gaps(first), without_gaps(second))
  excess = max(0, a.length() + b.length() - one_credit)
  a_cut = min(excess, a.length() - graded_length(a))
  b_cut = min(excess - a_cut, b.length() - graded_length(b))
  b_start = min(a.length() - a_cut, one_credit - (b.length() - b_cut))
  (shortened(a, a_cut, 0), shortened(b, b_cut, b_start))
}

fn without_gaps(whole: Course) -> Course {
  claim has_same_overlaps(result.parts, whole.parts)
  claim graded_credit(result.parts) == graded_credit(whole.parts)
  claim result.start() == 0 and result.end() <= whole.length()

  prove every a in whole.parts {
    every b in whole.parts { lie_alike(whole.parts, a, b) }
  } by {
    close_up_alike(whole.parts, a, b)
  }

  prove every a in whole.parts { whole.start() <= bare_up_to(whole.parts, a.from) <= a.from } by {
    bare_between(whole.parts, 0, whole.start())
  }

  Course {
    ..whole,
    parts: whole.parts.map(part => Part {
      ..part,
      from: part.from - bare_before(whole.parts, part.from),
    }),
  }
}

// Takes `cut` from the stretches that have only a Pass. A Pass keeps its own length, so it then
// lies under the part after it, or at the end of the credit, under the one before.
fn shortened(whole: Course, cut: Int, start: Int) -> List<Part> {
  proved require 0 <= cut <= bare_up_to(graded(whole.parts), whole.end())
    and 0 <= start
    and start + whole.end() - cut <= one_credit
  proved require whole.end() <= one_credit
  claim has_same_overlaps(result, whole.parts)
  claim every part in result { part.to() <= one_credit }
  claim every part in graded(result) {
    start <= part.from and part.to() <= start + whole.end() - cut
  }

  spec room = graded(whole.parts)
  prove every a in room {
    every b in room { lie_alike(room, a, b) }
  } by {
    close_up_alike(room, a, b)
  }

  prove every a in room {
    a.to() - min(cut, bare_up_to(room, a.from)) <= whole.end() - cut
  } by {
    bare_between(room, a.to(), whole.end())
  }

  whole.parts.map(part => {
    from = start + part.from - min(cut, bare_before(graded(whole.parts), part.from))
    Part { ..part, from: min(from, one_credit - part.entry.credit) }
  })
}

// The rest is what the claims above are written in and proved by, and never runs.

spec fn bare_up_to(parts: [Part], end: Int) -> Int {
  range_list(0, end).count(grain => not is_covered(parts, grain))
}

pub spec fn graded_credit(parts: [Part]) -> Int {
  parts.sum(part => if part.entry.grade.is_pass_or_fail() { 0 } else { part.entry.credit })
}

pub spec fn are_graded_apart(these: [Part], those: [Part]) -> Bool {
  every a in graded(these) {
    every b in graded(those) { not a.overlaps(b) }
  }
}

// These are the same lines, and two that are graded overlap only if they did, and just as they did.
pub spec fn has_same_overlaps(now: [Part], before: [Part]) -> Bool {
  now.size == before.size
    and (every at, part in before { now[at].entry == part.entry })
    and every i, a in before {
      every j, b in before {
        if not a.entry.grade.is_pass_or_fail() and not b.entry.grade.is_pass_or_fail() {
          if a.to() <= b.from {
            now[i].to() <= now[j].from
          } else if a.from <= b.from {
            now[j].from - now[i].from == b.from - a.from
          }
        }
      }
    }
}

proof fn bare_between(parts: [Part], from: Int, to: Int) {
  require 0 <= from <= to

  spec added = bare_up_to(parts, to) - bare_up_to(parts, from)
  claim 0 <= added <= to - from
  claim if (any part in parts { part.from <= from and to <= part.to() }) { added == 0 }
  claim if (every part in parts { to <= part.from }) { added == to - from }
}

spec fn lie_alike(parts: [Part], a: Part, b: Part) -> Bool {
  added = bare_up_to(parts, b.from) - bare_up_to(parts, a.from)
  b.from < a.from or 0 <= added <= max(0, b.from - a.to())
}

proof fn close_up_alike(parts: [Part], a: Part, b: Part) {
  require parts.has(a)
  claim lie_alike(parts, a, b)

  if a.from <= b.from { bare_between(parts, min(a.to(), b.from), b.from) }
}

proof fn covers_no_more(parts: [Part], end: Int) {
  require end >= 0
  claim end - bare_up_to(parts, end) <= parts.sum(part => max(0, min(part.to(), end) - part.from))

  if end > 0 { covers_no_more(parts, end - 1) }
}

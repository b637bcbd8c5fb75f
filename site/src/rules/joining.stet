// Lays the parts of a course along its ruler, so that no line takes the room of one that has a
// higher priority. A Pass gives way to a grade, and a No pass or a withdrawal gives way to both.
import ./course { Course, Part }
import ./credit { one_credit }
import ./grade { Priority }
import ./ruler { at_least, edges, has_priority, is_covered }

fn graded(parts: [Part]) -> List<Part> { at_least(parts, :graded) }

// How much of the ruler before `end` has none of these parts on it.
fn bare_before(parts: [Part], end: Int) -> Int {
  require end >= 0
  claim result == bare_up_to(parts, end)

  var bare = 0, at = 0
  while at < end {
    edge = next_edge(parts, at, end)
    if not is_covered(parts, at) { bare += edge - at }
    at = edge
  }

  bare
}

// Returns the first place after `at` where some part begins or ends, or else `limit`.
fn next_edge(parts: [Part], at: Int, limit: Int) -> Int {
  require at < limit
  claim at < result <= limit
  claim every part in parts { not at < part.from < result and not at < part.to() < result }

  edges(parts).filter(edge => at < edge < limit).min() else limit
}

// How long a course would be without its gaps, and the lines that are below this priority.
pub fn length_of(whole: Course, least: Priority) -> Int {
  claim result == whole.end() - bare_up_to(at_least(whole.parts, least), whole.end())
  claim 0 <= result <= min(whole.length(), credit_of(whole.parts, least))

  kept = at_least(whole.parts, least)
  proof covers_no_more(kept, whole.end())
  proof bare_between(kept, 0, whole.start())
  proof bare_between(kept, whole.start(), whole.end())
  whole.end() - bare_before(kept, whole.end())
}

// A course can be a part if it's short of one credit, or would be but for lines that give way. One
// that has only those needs no room, so it can be added to a course that's full.
pub fn can_join(a: Course, b: Course) -> Bool {
  (first, second) = (length_of(a, :graded), length_of(b, :graded))
  max(a.length(), b.length()) <= one_credit
    and (a.parts + b.parts).all(part => part.entry.credit < one_credit)
    and (max(first, second) < one_credit or min(first, second) == 0)
}

// Parts lie in the order of their first grades, or else of their first Passes, so that an early
// line that gives way can't change which of the others overlap.
pub fn lies_first(one: Course, other: Course) -> Bool {
  is_taken_first(one, other, :graded) else is_taken_first(one, other, :pass) else false
}

fn is_taken_first(one: Course, other: Course, least: Priority) -> Bool? {
  mine = try at_least(one.parts, least).first()
  theirs = try at_least(other.parts, least).first()
  (mine.entry.line.time_rank(), mine.id()) < (theirs.entry.line.time_rank(), theirs.id())
}

// Fits two courses that are too long into one credit. Their gaps are closed, and then room is taken
// from their withdrawals and No passes, and then from their Passes. Only if that isn't enough do
// the grades of one overlap those of the other.
pub fn squeeze(first: Course, second: Course) -> (List<Part>, List<Part>) {
  require first.length() <= one_credit and second.length() <= one_credit
  claim has_same_overlaps(result.0, first.parts, :graded)
    and has_same_overlaps(result.1, second.parts, :graded)
  claim every part in result.0 + result.1 { part.to() <= one_credit }
  claim if credit_of(first.parts, :graded) + credit_of(second.parts, :graded) <= one_credit {
    are_apart(result.0, result.1, :graded)
  }

  claim if credit_of(first.parts, :pass) + credit_of(second.parts, :pass) <= one_credit {
    are_apart(result.0, result.1, :pass)
      and has_same_overlaps(result.0, first.parts, :pass)
      and has_same_overlaps(result.1, second.parts, :pass)
  }

  (a, b) = (without_gaps(first), without_gaps(second))
  excess = max(0, a.length() + b.length() - one_credit)

  // A stretch is idle if it has only withdrawals and No passes. The first course gives up its
  // Passes only for what the second's idle stretches can't spare.
  (a_idle, b_idle) = (a.length() - length_of(a, :pass), b.length() - length_of(b, :pass))
  proof passes_only_cover_more(a.parts, 0, a.end())
  proof passes_only_cover_more(b.parts, 0, b.end())
  a_cut = min(max(excess - b_idle, min(excess, a_idle)), a.length() - length_of(a, :graded))
  b_cut = min(excess - a_cut, b.length() - length_of(b, :graded))
  b_start = min(a.length() - a_cut, one_credit - (b.length() - b_cut))

  // This saves a long search.
  prove if credit_of(first.parts, :pass) + credit_of(second.parts, :pass) <= one_credit {
    a_cut <= bare_up_to(at_least(a.parts, :pass), a.end())
      and b_cut <= bare_up_to(at_least(b.parts, :pass), b.end())
  }

  (shortened(a, a_cut, 0), shortened(b, b_cut, b_start))
}

fn without_gaps(whole: Course) -> Course {
  claim every least: Priority {
    has_same_overlaps(result.parts, whole.parts, least)
      and credit_of(result.parts, least) == credit_of(whole.parts, least)
  }

  claim result.start() == 0 and result.end() <= whole.length()

  prove every a in whole.parts {
    every b in whole.parts { lie_alike(whole.parts, a, b) }
  } by {
    close_up_alike(whole.parts, a, b)
  }

  prove every a in whole.parts { whole.start() <= bare_up_to(whole.parts, a.from) <= a.from } by {
    bare_between(whole.parts, 0, whole.start())
  }

  Course {
    ..whole,
    parts: whole.parts.map(part => Part {
      ..part,
      from: part.from - bare_before(whole.parts, part.from),
    }),
  }
}

// Takes `cut` from the stretches that have no grade, and last from those that have a Pass. A line
// that gives way keeps its own length, so it then lies under the part after it, or at the end of
// the credit, under the one before.
fn shortened(whole: Course, cut: Int, start: Int) -> List<Part> {
  proved require 0 <= cut <= bare_up_to(graded(whole.parts), whole.end())
    and 0 <= start
    and start + whole.end() - cut <= one_credit
  proved require whole.end() <= one_credit
  spec spares_passes = cut <= bare_up_to(at_least(whole.parts, :pass), whole.end())
  claim every part in result { part.to() <= one_credit }
  claim has_same_overlaps(result, whole.parts, :graded)
    and lie_within(graded(result), start, start + whole.end() - cut)
  claim if spares_passes {
    has_same_overlaps(result, whole.parts, :pass)
      and lie_within(at_least(result, :pass), start, start + whole.end() - cut)
  }

  prove every a in whole.parts {
    every b in whole.parts { is_cut_alike(whole, cut, a, b.from) }
  } by {
    cuts_alike(whole, cut, a, b.from)
  }

  prove every a in whole.parts { is_cut_alike(whole, cut, a, whole.end()) }

  proof passes_only_cover_more(whole.parts, 0, whole.end())
  prove cut_up_to(whole, cut, whole.end()) == cut
  prove every a in whole.parts { 0 <= cut_up_to(whole, cut, a.from) <= a.from } by {
    passes_only_cover_more(whole.parts, 0, a.from)
  }

  whole.parts.map(part => {
    from = start + part.from - cut_before(whole, cut, part.from)
    Part { ..part, from: min(from, one_credit - part.entry.credit) }
  })
}

// How much of the cut is taken from before this place.
fn cut_before(whole: Course, cut: Int, at: Int) -> Int {
  require at >= 0
  claim result == cut_up_to(whole, cut, at)

  counted = at_least(whole.parts, :pass)
  from_idle = min(cut, bare_before(counted, whole.end()))
  idle = bare_before(counted, at)
  min(from_idle, idle) + min(cut - from_idle, bare_before(graded(whole.parts), at) - idle)
}

// The rest is what the claims above are written in and proved by, and never runs.

spec fn bare_up_to(parts: [Part], end: Int) -> Int {
  range_list(0, end).count(grain => not is_covered(parts, grain))
}

spec fn cut_up_to(whole: Course, cut: Int, at: Int) -> Int {
  from_idle = min(cut, bare_up_to(at_least(whole.parts, :pass), whole.end()))
  idle = bare_up_to(at_least(whole.parts, :pass), at)
  min(from_idle, idle) + min(cut - from_idle, bare_up_to(graded(whole.parts), at) - idle)
}

pub spec fn credit_of(parts: [Part], least: Priority) -> Int {
  parts.sum(part => if has_priority(part, least) { part.entry.credit } else { 0 })
}

pub spec fn are_apart(these: [Part], those: [Part], least: Priority) -> Bool {
  every a in at_least(these, least) {
    every b in at_least(those, least) { not a.overlaps(b) }
  }
}

spec fn lie_within(parts: [Part], from: Int, to: Int) -> Bool {
  every part in parts { from <= part.from and part.to() <= to }
}

// These are the same lines, and two of this priority overlap only if they did, and just as they
// did.
pub spec fn has_same_overlaps(now: [Part], before: [Part], least: Priority) -> Bool {
  now.size == before.size
    and (every at, part in before { now[at].entry == part.entry })
    and every i, a in before {
      every j, b in before {
        if has_priority(a, least) and has_priority(b, least) {
          if a.to() <= b.from {
            now[i].to() <= now[j].from
          } else if a.from <= b.from {
            now[j].from - now[i].from == b.from - a.from
          }
        }
      }
    }
}

proof fn bare_between(parts: [Part], from: Int, to: Int) {
  require 0 <= from <= to

  spec added = bare_up_to(parts, to) - bare_up_to(parts, from)
  claim 0 <= added <= to - from
  claim if (any part in parts { part.from <= from and to <= part.to() }) { added == 0 }
  claim if (every part in parts { to <= part.from }) { added == to - from }
}

spec fn lie_alike(parts: [Part], a: Part, b: Part) -> Bool {
  added = bare_up_to(parts, b.from) - bare_up_to(parts, a.from)
  b.from < a.from or 0 <= added <= max(0, b.from - a.to())
}

proof fn close_up_alike(parts: [Part], a: Part, b: Part) {
  require parts.has(a)
  claim lie_alike(parts, a, b)

  if a.from <= b.from { bare_between(parts, min(a.to(), b.from), b.from) }
}

proof fn passes_only_cover_more(parts: [Part], from: Int, to: Int) {
  require 0 <= from <= to

  spec counted = at_least(parts, :pass)
  claim 0
    <= bare_up_to(counted, to) - bare_up_to(counted, from)
    <= bare_up_to(graded(parts), to) - bare_up_to(graded(parts), from)

  if from < to { passes_only_cover_more(parts, from, to - 1) }
}

// None of the cut is taken from within a line that keeps its room.
spec fn is_cut_alike(whole: Course, cut: Int, a: Part, at: Int) -> Bool {
  added = cut_up_to(whole, cut, at) - cut_up_to(whole, cut, a.from)
  keeps_room = has_priority(a, :graded)
    or (has_priority(a, :pass) and cut <= bare_up_to(at_least(whole.parts, :pass), whole.end()))
  at < a.from or not keeps_room or 0 <= added <= max(0, at - a.to())
}

proof fn cuts_alike(whole: Course, cut: Int, a: Part, at: Int) {
  require whole.parts.has(a) and cut >= 0 and at >= 0
  claim is_cut_alike(whole, cut, a, at)

  if a.from <= at {
    passes_only_cover_more(whole.parts, 0, a.from)
    passes_only_cover_more(whole.parts, a.from, at)
    bare_between(graded(whole.parts), a.from, min(a.to(), at))
    bare_between(graded(whole.parts), min(a.to(), at), at)
    bare_between(at_least(whole.parts, :pass), a.from, min(a.to(), at))
    bare_between(at_least(whole.parts, :pass), min(a.to(), at), at)
  }
}

proof fn covers_no_more(parts: [Part], end: Int) {
  require end >= 0
  claim end - bare_up_to(parts, end) <= parts.sum(part => max(0, min(part.to(), end) - part.from))

  if end > 0 { covers_no_more(parts, end - 1) }
}

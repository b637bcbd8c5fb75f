// What the counselor has said about lines that look alike. Lines are named by their ids.
import json { Json }

// Where a line begins on its course's ruler, which ruler.stet describes. That's stored and not
// worked out, so adding or removing one line can never shift another.
pub data Placement { line_id: Int, from: Size }

// These lines are all one course, as its parts or as repeats.
pub data Merge { placements: List<Placement> }

pub fn Merge.line_ids(self) -> List<Int> { @placements.map(one => one.line_id) }

fn Merge.has_any(self, line_ids: [Int]) -> Bool {
  @placements.any(one => line_ids.has(one.line_id))
}

// Each side is a different course from the others.
pub data Difference { sides: List<List<Int>> }

pub fn Difference.line_ids(self) -> List<Int> { @sides.flat_map(side => side) }

// Each list in `reopened` has lines that were once one course. Those are always asked about,
// whatever their titles, and are never joined without asking. The lines in `repeat_nothing` call
// themselves repeats, but the counselor has said that they repeat nothing on this record. Those in
// `crowded` were joined as parts that came to more than one credit.
pub data Answers {
  merges: List<Merge> = [],
  differences: List<Difference> = [],
  reopened: List<List<Int>> = [],
  repeat_nothing: List<Int> = [],
  crowded: List<Int> = [],
}

pub Answers is Json

// Returns the position of the merge that has this line, and where the line begins.
pub fn Answers.place_of(self, line_id: Int) -> (Size, Size)? {
  claim if result is some((at, from)) {
    at < @merges.size and @merges[at].placements.has(Placement { line_id, from })
  }

  claim (result is none) == not @are_merged(line_id, line_id)

  at = try @merges.find_where(merge => merge.placements.any(one => one.line_id == line_id))
  placement = try @merges[at].placements.first_where(one => one.line_id == line_id)
  (at, placement.from)
}

// Says whether the counselor has answered that these two lines are one course.
pub spec fn Answers.are_merged(self, a: Int, b: Int) -> Bool {
  any merge in @merges {
    merge.placements.any(one => one.line_id == a) and merge.placements.any(one => one.line_id == b)
  }
}

fn Difference.separates(self, a: Int, b: Int) -> Bool {
  @sides.any(side => side.has(a) and not side.has(b)) and @sides.any(side => side.has(b))
}

pub fn Answers.are_different(self, a: Int, b: Int) -> Bool {
  @differences.any(difference => difference.separates(a, b))
}

pub fn Answers.allow_joining(self, a: Int, b: Int) -> Bool {
  not (@reopened.any(ids => ids.has(a) or ids.has(b)) or @are_different(a, b))
}

pub fn Answers.were_one_course(self, a: Int, b: Int) -> Bool {
  @reopened.any(ids => ids.has(a) and ids.has(b))
}

// Says whether some of this course's parts came to more than one credit. One line alone may be left
// over from another course.
pub fn Answers.is_crowded(self, merge: Merge) -> Bool {
  claim if result {
    any id in merge.line_ids() { @crowded.has(id) }
  }

  merge.line_ids().count(id => @crowded.has(id)) > 1
}

// The lines whose answers are about this line's course. They're those that an answer made one
// course with it, and those of a course that it has left and is still to be asked about.
pub fn Answers.course_of(self, line_id: Int) -> List<Int> {
  claim result.has(line_id)
  claim every merge in @merges {
    if merge.line_ids().has(line_id) {
      every id in merge.line_ids() { result.has(id) }
    }
  }

  claim every id in result {
    id == line_id or @are_merged(id, line_id) or any other: Int {
      @are_merged(id, other)
        and @were_one_course(other, line_id)
        and not @are_different(other, line_id)
    }
  }

  own = @merges.filter(
    merge => merge.line_ids().any(
      id => id == line_id or (@were_one_course(id, line_id) and not @are_different(id, line_id))
    )
  )

  [line_id] + own.flat_map(merge => merge.line_ids())
}

pub fn Answers.merge(edit self, take placements: List<Placement>) {
  claim @merges.last() == Merge { placements: old placements }
  claim every one in old placements {
    @place_of(one.line_id) is some((at, _)) and at == @merges.size - 1
  }

  claim @remembers(old self, []) and @adds_no_difference(old self)
  claim every a in old placements {
    every b in old placements { not @are_different(a.line_id, b.line_id) }
  }

  // No answer about other lines is changed, and none is made up.
  claim every earlier in old @merges {
    @merges.has(earlier) or any one in old placements { earlier.line_ids().has(one.line_id) }
  }

  claim every earlier in @merges[..@merges.size - 1] { (old @merges).has(earlier) }
  claim every earlier in old @differences {
    @differences.has(earlier) or any a in old placements {
      any b in old placements { earlier.separates(a.line_id, b.line_id) }
    }
  }

  ids = placements.map(one => one.line_id)
  @reopen_what_is_split(ids)
  @merges.retain(earlier => not earlier.has_any(ids))

  // The newer answer wins over any that it contradicts.
  @differences.retain(difference => not ids.any(a => ids.any(b => difference.separates(a, b))))
  @merges.push(Merge { placements })
}

pub fn Answers.tell_apart(edit self, difference: Difference) {
  claim self == Answers { ..old self, differences: @differences }
  claim every a: Int {
    every b: Int {
      @are_different(a, b) == ((old self).are_different(a, b) or difference.separates(a, b))
    }
  }

  if not @differences.has(difference) { @differences.push(difference) }
}

pub fn Answers.say_repeats_nothing(edit self, line_id: Int) {
  if not @repeat_nothing.has(line_id) { @repeat_nothing.push(line_id) }
}

// Takes a course apart, so that its lines are asked about again.
pub fn Answers.take_apart(edit self, line_ids: [Int]) {
  claim every id in line_ids { @place_of(id) is none and @has_reopened(id) }
  claim @remembers(old self, []) and @keeps_places(old self, line_ids) and @adds_nothing(old self)
  claim @keeps_differences_and_crowding(old self, line_ids)

  @reopen_what_is_split(line_ids)
  spec split = self
  for at, id in line_ids {
    invariant @reopened == split.reopened
      and @keeps_places(split, line_ids)
      and @keeps_differences_and_crowding(split, line_ids)
      and @adds_nothing(split)
    invariant every done in line_ids[..at] { @place_of(done) is none }

    @withdraw(id)
  }

  @reopened.push(line_ids)
}

pub fn Answers.take_all_apart(edit self, merges: [Merge]) {
  claim @remembers(old self, []) and @adds_nothing(old self)
  claim @keeps_answers(old self, lines_in(merges))
  claim if merges.is_empty() { self == old self }

  for merge in merges { @take_apart(merge.line_ids()) }
}

// Asks again about lines that have changed. The rest of their courses stay as they were.
pub fn Answers.reconsider(edit self, line_ids: [Int]) {
  claim every id in line_ids { @says_nothing_of(id) }
  claim @remembers(old self, []) and @keeps_answers(old self, line_ids) and @adds_nothing(old self)

  for id in line_ids {
    invariant @remembers(old self, [])
      and @keeps_answers(old self, line_ids)
      and @adds_nothing(old self)

    @reopen_what_is_split([id])
    @withdraw(id)
  }
}

// These lines are about to leave their merges, so any that they leave behind have to be asked about
// again. That can happen to a whole course too, which lacks a line while it can't be converted.
fn Answers.reopen_what_is_split(edit self, line_ids: [Int]) {
  claim self == Answers { ..old self, reopened: @reopened }
  claim every ids in old @reopened { @reopened.has(ids) }
  claim every merge in @merges {
    if merge.has_any(line_ids) and merge.placements.any(one => not line_ids.has(one.line_id)) {
      @reopened.has(merge.line_ids())
    }
  }

  for merge in @merges {
    if merge.has_any(line_ids) and merge.placements.any(one => not line_ids.has(one.line_id)) {
      @reopened.push(merge.line_ids())
    }
  }
}

// Drops every trace of a line that has gone.
pub fn Answers.forget(edit self, line_id: Int) {
  claim @says_nothing_of(line_id) and not @has_reopened(line_id)
  claim @keeps_places(old self, [line_id]) and @adds_nothing(old self)
  claim @remembers(old self, [line_id])

  @withdraw(line_id)
  for edit ids in @reopened { ids.retain(id => id != line_id) }
  @reopened.retain(ids => ids.size > 1)
}

fn Answers.withdraw(edit self, line_id: Int) {
  claim @reopened == old @reopened and @says_nothing_of(line_id)
  claim @keeps_places(old self, [line_id]) and @adds_nothing(old self)
  claim @keeps_differences_and_crowding(old self, [line_id])

  @unplace(line_id)
  @drop_lone_lines()
  @differences = @differences.map(difference => difference.without(line_id))
  @differences.retain(difference => difference.sides.size > 1)
  @repeat_nothing.retain(id => id != line_id)
  @crowded.retain(id => id != line_id)
}

fn Answers.unplace(edit self, line_id: Int) {
  claim self == Answers { ..old self, merges: @merges }
  claim every a: Int {
    @place_of(a) == if a == line_id { none } else { (old self).place_of(a) }
  }

  claim @adds_nothing(old self)

  @merges = @merges.map(merge => merge.without(line_id))
}

fn Answers.drop_lone_lines(edit self) {
  claim self == Answers { ..old self, merges: @merges }
  claim every merge in @merges { (old @merges).has(merge) }
  claim @keeps_places(old self, [])

  @merges.retain(merge => merge.placements.size > 1)
}

fn Merge.without(self, line_id: Int) -> Merge {
  claim every a: Int {
    result.placements.first_where(one => one.line_id == a)
      == if a == line_id { none } else { @placements.first_where(one => one.line_id == a) }
  }

  Merge { placements: @placements.filter(one => one.line_id != line_id) }
}

fn Difference.without(self, line_id: Int) -> Difference {
  claim every a: Int {
    every b: Int {
      result.separates(a, b) == (a != line_id and b != line_id and @separates(a, b))
    }
  }

  sides = @sides.map(side => side.filter(id => id != line_id))
  Difference { sides: sides.filter(side => not side.is_empty()) }
}

// The rest are the words that the claims above are written in, and never run.

pub spec fn lines_in(merges: [Merge]) -> [Int] { merges.flat_map(merge => merge.line_ids()) }

// Where two lines begin, if they're laid along the ruler of one course.
pub spec fn Answers.starts_of(self, a: Int, b: Int) -> (Size, Size)? {
  (first, second) = (try @place_of(a), try @place_of(b))
  if first.0 == second.0 { (first.1, second.1) } else { none }
}

// Two lines that have been one course still are, or else they have to be asked about.
pub spec fn Answers.links(self, a: Int, b: Int) -> Bool {
  @starts_of(a, b) is not none or @were_one_course(a, b)
}

// No answer is lost unnoticed. Every two lines that were linked still are, unless one has gone.
pub spec fn Answers.remembers(self, before: Answers, gone: [Int]) -> Bool {
  every a: Int {
    every b: Int {
      if a != b and not gone.has(a) and not gone.has(b) and before.links(a, b) { @links(a, b) }
    }
  }
}

// Apart from these lines, every two that were one course still are, and neither has moved. Any that
// repeated nothing still does.
pub spec fn Answers.keeps_places(self, before: Answers, except: [Int]) -> Bool {
  (every id in before.repeat_nothing { except.has(id) or @repeat_nothing.has(id) })
    and every a: Int {
      every b: Int {
        if a != b
            and not except.has(a)
            and not except.has(b)
            and before.starts_of(a, b) is some(starts) {
          @starts_of(a, b) == starts
        }
      }
    }
}

// Apart from these lines, every two that were different still are, and any crowded line still is.
pub spec fn Answers.keeps_differences_and_crowding(self, before: Answers, except: [Int]) -> Bool {
  (every id in before.crowded { except.has(id) or @crowded.has(id) }) and every a: Int {
    every b: Int {
      if not except.has(a) and not except.has(b) and before.are_different(a, b) {
        @are_different(a, b)
      }
    }
  }
}

// Apart from these lines, every answer is as it was.
pub spec fn Answers.keeps_answers(self, before: Answers, except: [Int]) -> Bool {
  @keeps_places(before, except) and @keeps_differences_and_crowding(before, except)
}

pub spec fn Answers.says_nothing_of(self, line_id: Int) -> Bool {
  @place_of(line_id) is none and not @repeat_nothing.has(line_id) and every other: Int {
    not @are_different(line_id, other) and not @are_different(other, line_id)
  }
}

spec fn Answers.adds_no_difference(self, before: Answers) -> Bool {
  every a: Int {
    every b: Int { not @are_different(a, b) or before.are_different(a, b) }
  }
}

// No answer is made up for the counselor.
pub spec fn Answers.adds_nothing(self, before: Answers) -> Bool {
  @adds_no_difference(before)
    and (every id in @repeat_nothing { before.repeat_nothing.has(id) })
    and (every id in @crowded { before.crowded.has(id) })
    and every a: Int {
      every b: Int { not @are_merged(a, b) or before.are_merged(a, b) }
    }
}

pub spec fn Answers.has_reopened(self, line_id: Int) -> Bool {
  any ids in @reopened { ids.has(line_id) }
}

// If each of two changes keeps the answers about all but some lines, then together they keep the
// answers about all but those.
pub proof fn both_keep_answers(
  first: Answers,
  second: Answers,
  third: Answers,
  a: [Int],
  b: [Int],
  all: [Int],
) {
  require second.keeps_answers(first, a)
  require third.keeps_answers(second, b)
  require (every id in a { all.has(id) }) and every id in b { all.has(id) }
  claim third.keeps_answers(first, all)
}

// What the counselor has said about lines that look alike. Lines are named by their ids.
import json { Json }

// Where a line begins on its course's ruler, which policy.stet describes. That's stored and not
// worked out, so adding or removing one line can never shift another.
pub data Placement { line_id: Int, from: Size }

// These lines are all one course, as its parts or as repeats.
pub data Merge { placements: List<Placement> }

fn Merge.line_ids(self) -> List<Int> { @placements.map(one => one.line_id) }

fn Merge.has_any(self, line_ids: [Int]) -> Bool {
  @placements.any(one => line_ids.has(one.line_id))
}

// Each side is a different course from the others.
pub data Difference { sides: List<List<Int>> }

pub fn Difference.line_ids(self) -> List<Int> { @sides.flat_map(side => side) }

// Each list in `reopened` has lines that were once one course. Those are always asked about,
// whatever their titles, and are never joined without asking.
pub data Answers {
  merges: List<Merge> = [],
  differences: List<Difference> = [],
  reopened: List<List<Int>> = [],
}

pub Answers is Json

// Returns the position of the merge that has this line, and where the line begins.
pub fn Answers.place_of(self, line_id: Int) -> (Size, Size)? {
  claim if result is some((at, from)) {
    at < @merges.size and @merges[at].placements.has(Placement { line_id, from })
  }

  claim (result is none) == not @are_merged(line_id, line_id)

  at = try @merges.find_where(merge => merge.placements.any(one => one.line_id == line_id))
  placement = try @merges[at].placements.first_where(one => one.line_id == line_id)
  (at, placement.from)
}

// Says whether the counselor has answered that these two lines are one course.
pub spec fn Answers.are_merged(self, a: Int, b: Int) -> Bool {
  any merge in @merges {
    merge.placements.any(one => one.line_id == a) and merge.placements.any(one => one.line_id == b)
  }
}

fn Difference.separates(self, a: Int, b: Int) -> Bool {
  @sides.any(side => side.has(a) and not side.has(b)) and @sides.any(side => side.has(b))
}

pub fn Answers.are_different(self, a: Int, b: Int) -> Bool {
  @differences.any(difference => difference.separates(a, b))
}

pub spec fn Answers.has_reopened(self, line_id: Int) -> Bool {
  any ids in @reopened { ids.has(line_id) }
}

pub fn Answers.allow_joining(self, a: Int, b: Int) -> Bool {
  not (@reopened.any(ids => ids.has(a) or ids.has(b)) or @are_different(a, b))
}

pub fn Answers.were_one_course(self, a: Int, b: Int) -> Bool {
  @reopened.any(ids => ids.has(a) and ids.has(b))
}

pub fn Answers.merge(edit self, take placements: List<Placement>) {
  ids = placements.map(one => one.line_id)
  @reopen_what_is_split(ids)
  @merges.retain(earlier => not earlier.has_any(ids))

  // The newer answer wins over any that it contradicts.
  @differences.retain(difference => not ids.any(a => ids.any(b => difference.separates(a, b))))
  @merges.push(Merge { placements })
}

// Takes a course apart, so that its lines are asked about again.
pub fn Answers.take_apart(edit self, line_ids: [Int]) {
  @reopen_what_is_split(line_ids)
  for id in line_ids { @withdraw(id) }
  @reopened.push(line_ids)
}

// Asks again about a line that has changed. The rest of its course stays as it was.
pub fn Answers.reconsider(edit self, line_id: Int) {
  @reopen_what_is_split([line_id])
  @withdraw(line_id)
}

// These lines are about to leave their merges, so any that they leave behind have to be asked about
// again. That can happen to a whole course too, which lacks a line while it can't be converted.
fn Answers.reopen_what_is_split(edit self, line_ids: [Int]) {
  for merge in @merges {
    if merge.has_any(line_ids) and merge.placements.any(one => not line_ids.has(one.line_id)) {
      @reopened.push(merge.line_ids())
    }
  }
}

// Drops every trace of a line that has gone.
pub fn Answers.forget(edit self, line_id: Int) {
  @withdraw(line_id)
  for edit ids in @reopened { ids.retain(id => id != line_id) }
  @reopened.retain(ids => ids.size > 1)
}

fn Answers.withdraw(edit self, line_id: Int) {
  for edit merge in @merges { merge.placements.retain(one => one.line_id != line_id) }
  @merges.retain(merge => merge.placements.size > 1)

  for edit difference in @differences {
    for edit side in difference.sides { side.retain(id => id != line_id) }
    difference.sides.retain(side => not side.is_empty())
  }

  @differences.retain(difference => difference.sides.size > 1)
}

// What the counselor has said about lines that look alike. Lines are named by their ids.
import json { Json }

// Where a line begins on its course's ruler, which policy.stet describes. That's stored and not
// worked out, so adding or removing one line can never shift another.
pub data Placement { line_id: Int, from: Size }

// These lines are all one course, as its parts or as repeats.
pub data Merge { placements: List<Placement> }

// Each side is a different course from the others.
pub data Difference { sides: List<List<Int>> }

pub fn Difference.line_ids(self) -> List<Int> { @sides.flat_map(side => side) }

// `unjoined` has the lines that mustn't be joined to others without asking.
pub data Answers {
  merges: List<Merge> = [],
  differences: List<Difference> = [],
  unjoined: List<Int> = [],
}

pub Answers is Json

// Returns the position of the merge that has this line, and where the line begins.
pub fn Answers.place_of(self, line_id: Int) -> (Size, Size)? {
  at = try @merges.find_where(merge => merge.placements.any(one => one.line_id == line_id))
  placement = try @merges[at].placements.first_where(one => one.line_id == line_id)
  (at, placement.from)
}

fn Difference.separates(self, a: Int, b: Int) -> Bool {
  @sides.any(side => side.has(a) and not side.has(b)) and @sides.any(side => side.has(b))
}

pub fn Answers.are_different(self, a: Int, b: Int) -> Bool {
  @differences.any(difference => difference.separates(a, b))
}

pub fn Answers.allow_joining(self, a: Int, b: Int) -> Bool {
  not (@unjoined.has(a) or @unjoined.has(b) or @are_different(a, b))
}

pub fn Answers.merge(edit self, take placements: List<Placement>) {
  ids = placements.map(one => one.line_id)
  @merges.retain(earlier => not earlier.placements.any(one => ids.has(one.line_id)))

  // The newer answer wins over any that it contradicts.
  @differences.retain(difference => not ids.any(a => ids.any(b => difference.separates(a, b))))
  @merges.push(Merge { placements })
}

// Takes a course apart, so that its lines are asked about again.
pub fn Answers.take_apart(edit self, line_ids: [Int]) {
  for id in line_ids { @forget(id) }
  @unjoined.extend(line_ids)
}

// Drops all that was said about a line, since it has changed or gone.
pub fn Answers.forget(edit self, line_id: Int) {
  for edit merge in @merges { merge.placements.retain(one => one.line_id != line_id) }
  @merges.retain(merge => merge.placements.size > 1)

  for edit difference in @differences {
    for edit side in difference.sides { side.retain(id => id != line_id) }
    difference.sides.retain(side => not side.is_empty())
  }

  @differences.retain(difference => difference.sides.size > 1)
  @unjoined.retain(id => id != line_id)
}

// What the counselor has said about subject areas, and what graduation requires in them.
import json { Json }
import ./area { Area, suggested_by }
import ./course { Course }
import ./credit { Amount, Required, one_credit, ticks_per_unit }

// A tag belongs to a line, named by its id, so joining and reopening courses can't disturb it. An
// area that requires nothing isn't in `required`.
pub data Subjects { tags: Map<Int, Area> = Map(), required: Map<Area, Amount> = Map() }

pub Subjects is Json

// Tags these lines, or with none, clears their tags.
pub fn Subjects.tag(edit self, line_ids: [Int], area: Area?) {
  claim self == Subjects { ..old self, tags: @tags }
  claim every id: Int {
    @tags.get(id) == if line_ids.has(id) { area } else { (old @tags).get(id) }
  }

  for id in line_ids {
    if area is some(chosen) { @tags[id] = chosen } else { @tags.swap_remove(id) }
  }
}

// The areas that a course's lines are tagged with, each once.
pub fn Subjects.tags_on(self, course: Course) -> List<Area> {
  Area.all.filter(area => course.parts.any(part => @tags.get(part.id()) == area))
}

// A course is in the area that its tagged lines agree on. This is none if it's not placed.
pub fn Subjects.area_of(self, course: Course) -> Area? {
  claim every area: Area {
    (result == area)
      == ((any part in course.parts { @tags.get(part.id()) == area })
        and every part in course.parts { (@tags.get(part.id()) else area) == area })
  }

  [area] = @tags_on(course) else return none
  area
}

pub fn Subjects.suggestion_for(self, course: Course) -> Area? {
  if not @tags_on(course).is_empty() { return none }
  suggested_by(course.parts.map(part => part.title))
}

pub fn Subjects.accept_suggestions(edit self, courses: [Course]) {
  // No choice of the counselor's is changed.
  claim every id: Int {
    if (old @tags).get(id) is some(area) { @tags.get(id) == area }
  }

  for course in courses {
    if @suggestion_for(course) is some(area) { @tag(course.line_ids(), area) }
  }
}

pub fn Subjects.set_required(edit self, area: Area, ticks: Required) {
  claim @tags == old @tags
  claim every one: Area {
    (@required.get(one) else 0) == if one == area { ticks } else { (old @required).get(one) else 0 }
  }

  if Amount.of(ticks) is some(amount) {
    @required[area] = amount
  } else {
    @required.swap_remove(area)
  }
}

// This is in grains.
pub fn Subjects.required_in(self, area: Area) -> Int {
  claim result * ticks_per_unit == (@required.get(area) else 0) * one_credit

  (@required.get(area) else 0) * (one_credit / ticks_per_unit)
}

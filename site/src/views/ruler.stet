// Draws a course's lines along its ruler, where halves lie end to end and repeats overlap.
import ../desk
import ../rules/course { Course, Part }
import ../rules/credit { credit_phrase, credit_text }
import ./timeline { color_of }

pub fn percent(part: Int, whole: Int) -> F64 { 100.0 * F64(part) / F64(whole) }

pub view Ruler(course: Course) {
  for part in course.parts key part.id() {
    counted = desk.report.counted_lines.first_where(one => one.id() == part.id()) else continue
    <div class="part school-{color_of(desk.record, part.entry.line.school_id)}">
      <PartLabel part={part}/>
      <div class="ruler">
        <i
          class.unearned={counted.earned == 0}
          style.margin-left="{percent(part.from - course.start(), course.length())}%"
          style.width="{percent(part.entry.credit, course.length())}%"
        ></i>
      </div>
      <small class="earns">"earns {credit_text(counted.earned)}"</small>
    </div>
  }
}

pub view PartLabel(part: Part) {
  line = part.entry.line

  <div class="label school-{color_of(desk.record, line.school_id)}">
    <span class="school-name">
      "{line.title}: " <strong>"{line.mark} → {desk.record.grade_text(part.entry)}"</strong>
    </span>
    <small>
      "{desk.record.school(line.school_id).name} · {line.when()} · {credit_phrase(part.entry.credit)}"
    </small>
  </div>
}

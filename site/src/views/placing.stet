// Lists each course once, with its area to choose.
import fields
import extra/data_table
import ../desk
import ../rules/area { Area, area_text }
import ../rules/course { Course }
import ../rules/report { Report }
import ../rules/texts { each_once }

// `position` is the course's place among the report's, which are in the order they were taken.
data Listing { id: Int, position: Int, title: Text, area: Text }

pub Listing is fields.Fields

fn listing_of(position: Int, course: Course) -> Listing {
  Listing {
    id: course.id(),
    position,
    title: each_once(course.parts.map(part => part.entry.line.title)).join(" / "),
    area: area_text(desk.record.subjects.area_of(course)),
  }
}

fn choose(course: Course, area: Area?) {
  ids = course.line_ids()
  desk.change(it => it.subjects.tag(ids, area))
}

fn accept_all() {
  desk.change(it => {
    courses = Report(it).courses
    it.subjects.accept_suggestions(courses)
  })
}

pub view Placing() {
  live suggested =
    desk.report.courses.count(one => desk.record.subjects.suggestion_for(one) is not none)
  live listings =
    List.filled_by(desk.report.courses.size, at => listing_of(at, desk.report.courses[at]))
  live columns = [
    data_table.column("title", "Course", cell_class: "wrap"),
    data_table.column("position", "Taken", cell_class: "wrap"),
    data_table.column("area", "Area", width: 440),
  ]
  live table = data_table.table(
    @listings,
    one => "{one.id}",
    @columns,
    default_sort: "position",
    is_paged: false,
  )

  <section class="stack">
    <div class="heading">
      <hgroup>
        <h2>"Subject areas"</h2>
        <p>
          "You can leave this step alone. Once you use it, the report shows credits by subject, and every course needs an area."
        </p>
      </hgroup>
      <button class="primary" disabled={@suggested == 0} on.click={accept_all()}>
        "Accept all suggestions"
      </button>
    </div>
    <div class="card">
      <data_table.Table table={@table} label="Courses and their areas" empty="No courses yet.">
        view cell(listing, field) {
          course = desk.report.courses.first_where(one => one.id() == listing.id) else return
          match field {
            "title" => <span class="course-title">{listing.title}</span>
            "position" => <span class="muted">
              {each_once(course.parts.map(part => part.entry.line.when())).join(", ")}
            </span>
            else => <AreaChoice course={course}/>
          }
        }
      </data_table.Table>
    </div>
  </section>
}

view AreaChoice(course: Course) {
  name = "{course.name()}, {course.parts[0].entry.line.when()}"
  tags = desk.record.subjects.tags_on(course)

  <div class="row area-choice">
    <select
      aria-label="Area of {name}"
      value={desk.record.subjects.area_of(course)}
      on.change={choose(course, value)}
    >
      <option value="">{area_text(none)}</option>
      for area in Area.all { <option value={area.name}>{area.label}</option> }
    </select>
    if desk.record.subjects.suggestion_for(course) is some(area) {
      <small class="suggestion">"Suggested: {area.label}"</small>
      <button
        class="small"
        aria-label="Accept {area.label} for {name}"
        on.click={choose(course, area)}
      >
        "Accept"
      </button>
    }
    // The select already says "Not placed", so choosing that can't clear these.
    if tags.size > 1 {
      <small class="warning">"Tagged {tags.map(area => area.label).join(" and ")}"</small>
      <button class="small" aria-label="Clear the tags of {name}" on.click={choose(course, none)}>
        "Clear"
      </button>
    }
  </div>
}

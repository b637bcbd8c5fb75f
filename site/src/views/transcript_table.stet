// One school's lines, each beside what it converts to.
import fields
import icons { Icon }
import extra/data_table
import widgets/dialog
import ../desk
import ../rules/credit { credit_text }
import ../rules/report { Report }
import ../rules/transcript { Line, School }
import ./line_form { LineForm }

data Listing {
  id: Int,
  title: Text,
  time: Int,
  when: Text,
  grade: Text,
  credit: Text,
  level: Text,
  problem: Text,
}

pub Listing is fields.Fields

fn listing_of(report: Report, line: Line) -> Listing {
  entry = report.counted_lines.first_where(one => one.id() == line.id)?.entry
  fault = report.faults.first_where(one => one.line.id == line.id)
  Listing {
    id: line.id,
    title: line.title,
    time: line.start_time(),
    when: line.when(),
    grade: "{line.mark} → {entry.map(one => report.record.grade_text(one)) else "?"}",
    credit: "{line.printed_credit} → {entry.map(one => credit_text(one.credit)) else "?"}",
    level: if line.level == :regular { "" } else { line.level.label },
    problem: fault?.problem.explain(line) else "",
  }
}

pub view TranscriptTable(school: School) {
  var editing_id: Int? = none
  live lines = desk.record.lines.filter(line => line.school_id == school.id)
  live listings = @lines.map(line => listing_of(desk.report, line))
  live columns = [
    data_table.column("title", "Course", cell_class: "wrap"),
    data_table.column("time", "Taken"),
    data_table.column("grade", "Grade", sortable: false),
    data_table.column("credit", "Credit", sortable: false),
    data_table.actions_column("Changes", width: 88),
  ]
  live table =
    data_table.table(@listings, one => "{one.id}", @columns, default_sort: "time", is_paged: false)

  <div class="card" tabindex="-1">
    <data_table.Table
      table={@table}
      label="Courses at {school.name}"
      empty="No courses from this school yet."
    >
      view cell(listing, field) {
        <Cell listing={listing} field={field} on.edit={@editing_id = listing.id}/>
      }
    </data_table.Table>
    if @lines.first_where(one => @editing_id == one.id) is some(line) {
      <Correction key={line.id} school={school} line={line} on.close={@editing_id = none}/>
    }
  </div>
}

view Cell(listing: Listing, field: Str, on.edit) {
  match field {
    "title" => <div>
      <span class="course-title">{listing.title}</span>
      if not listing.level.is_empty() { " " <span class="badge">{listing.level}</span> }
      if not listing.problem.is_empty() { <div class="problem danger">{listing.problem}</div> }
    </div>
    "time" => <span class="taken">{listing.when}</span>
    "grade" => <span class="conversion">{listing.grade}</span>
    "credit" => <span class="conversion">{listing.credit}</span>
    else => {
      name = "{listing.title}, {listing.when}"
      <button class="ghost icon" aria-label="Edit {name}" on.click={on.edit()}>
        <Icon name={icons.pencil}/>
      </button>
      <button class="ghost icon" aria-label="Remove {name}" on.click={ask_to_remove(listing)}>
        <Icon name={icons.trash}/>
      </button>
    }
  }
}

action ask_to_remove(listing: Listing) {
  skip if running

  if await dialog.confirm(
    "Remove {listing.title}?",
    detail: listing.when,
    accept: "Remove",
    is_destructive: true,
  ) {
    desk.change(it => it.remove_line(listing.id))
  }
}

task stop_asking_for_another_student {
  restart on desk.student

  ask_to_remove.stop()
}

view Correction(school: School, line: Line, on.close) {
  var draft = line

  <dialog.AlertDialog aria-label="Correct a course" on.close={on.close()}>
    <h2>"Correct a course"</h2>
    <LineForm school={school} draft={edit @draft} title_id="corrected-title" on.saved={on.close()}>
      <button class="primary">"Save course"</button>
      <button type="button" on.click={on.close()}>"Cancel"</button>
    </LineForm>
  </dialog.AlertDialog>
}

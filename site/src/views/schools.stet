// The first step, where the counselor describes each school.
import icons { Icon }
import widgets/dialog
import ../desk
import ../rules/credit { amount_text }
import ../rules/transcript { School }
import ./school_form { SchoolForm, blank_school }
import ./timeline { Attendance, color_of }

pub view Schools() {
  var editing: School? = none

  <section class="stack" tabindex="-1">
    <header class="heading">
      <hgroup>
        <h2>"Schools attended"</h2>
        <p>
          "Each has its own calendar, credit units and grading scale. The transcript's key gives them."
        </p>
      </hgroup>
      <button class="primary" on.click={@editing = blank_school()}>
        <Icon name={icons.plus}/>"Add a school"
      </button>
    </header>
    if desk.record.schools.is_empty() {
      <div class="empty">"No schools yet. Begin with the first one, and include your own."</div>
    }
    <div class="cards">
      for school in desk.record.schools {
        <SchoolCard school={school} on.edit={@editing = school}/>
      }
    </div>
    if not desk.record.lines.is_empty() {
      <div class="card"><Attendance record={desk.record}/></div>
    }
    if @editing is some(school) {
      <SchoolForm key={school.id} school={school} on.close={@editing = none}/>
    }
  </section>
}

view SchoolCard(school: School, on.edit) {
  <article class="card stack school school-{color_of(desk.record, school.id)}">
    <header>
      <div><h3>{school.name}</h3><small>{school.place}</small></div>
      <button class="ghost icon" aria-label="Edit {school.name}" on.click={on.edit()}>
        <Icon name={icons.pencil}/>
      </button>
      <button class="ghost icon" aria-label="Remove {school.name}" on.click={ask_to_remove(school)}>
        <Icon name={icons.trash}/>
      </button>
    </header>
    <p class="row facts">
      <span class="badge">{school.calendar.label}</span>
      <span class="badge">"Full-year course = {amount_text(school.full_year)}"</span>
      if desk.record.home_id == school.id { <span class="badge success">"Our school"</span> }
    </p>
    <dl class="key">
      for at, band in school.scale.used_bands() key at {
        <div><dt>{band.marks}</dt><dd>{band.grade.label}</dd></div>
      }
    </dl>
  </article>
}

action ask_to_remove(school: School) {
  skip if running

  count = desk.record.line_ids_at(school.id).size
  detail = if count == 0 { "" } else { "Its {count.with_noun("course", "courses")} will go too." }
  if await dialog.confirm(
    "Remove {school.name}?",
    detail: detail,
    accept: "Remove",
    is_destructive: true,
  ) {
    desk.change(it => it.remove_school(school.id))
  }
}

task stop_asking_for_another_student {
  restart on desk.student

  ask_to_remove.stop()
}

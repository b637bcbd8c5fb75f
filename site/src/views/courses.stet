// The second step, where the counselor copies in each transcript.
import widgets/tabs
import ../desk
import ../rules/record { unsaved }
import ../rules/transcript { Line, School }
import ./line_form { LineForm }
import ./paste_form { PasteForm }
import ./timeline { color_of }
import ./transcript_table { TranscriptTable }

fn blank_line() -> Line {
  Line {
    id: unsaved,
    school_id: unsaved,
    year: line_form.this_year - 3,
    term: :full_year,
    title: "",
    level: :regular,
    mark: "",
    printed_credit: "",
  }
}

// This is outside the view, so that a half-typed line outlasts a visit to another step.
var draft = blank_line()

live chosen = desk.record.schools.first_where(school => school.id == @draft.school_id)
  else desk.record.schools.first()

task start_over_for_another_student {
  restart on desk.student

  @draft = blank_line()
}

// A term, a mark and a credit mean something else at another school.
task start_over_for_another_school {
  restart on @chosen?.id

  @draft = Line { ..@draft, term: :full_year, mark: "", printed_credit: "" }
}

// The next line of a transcript usually has the same year, term and credit.
fn begin_next_line() {
  @draft = Line { ..@draft, title: "", mark: "", level: :regular }
  Window.focus("new-title")
}

pub view Courses() {
  <section class="stack">
    <hgroup>
      <h2>"Courses, as printed"</h2>
      <p>"Copy each line from the original transcript, and leave the converting to the page."</p>
    </hgroup>
    if @chosen is some(school) {
      <SchoolTabs selected={school.id}/>
      <tabs.Panel id="transcripts"><Transcript school={school}/></tabs.Panel>
    } else {
      <div class="empty">
        <p>"Every course belongs to a school, so add a school first."</p>
        <button on.click={desk.go_to(:schools)}>"Go to Schools"</button>
      </div>
    }
  </section>
}

view SchoolTabs(selected: Int) {
  ids = desk.record.schools.map(school => school.id)

  <tabs.Tabs
    id="transcripts"
    class="school-tabs"
    aria-label="Transcripts"
    items={ids}
    selected={selected}
    on.select={@draft.school_id = value}
  >
    view label(id) {
      faults = desk.report.faults.count(fault => fault.line.school_id == id)
      <span class="school-name school-{color_of(desk.record, id)}">
        {desk.record.school(id).name}
      </span>
      if faults > 0 { <span class="badge danger">"{faults} to mend"</span> }
    }
  </tabs.Tabs>
}

view Transcript(school: School) {
  var is_pasting = false

  <div class="transcript">
    <div class="card entry">
      <LineForm
        key={school.id}
        school={school}
        draft={edit @draft}
        title_id="new-title"
        on.saved={begin_next_line()}
      >
        <button class="primary">"Add course"</button>
        <button type="button" on.click={@is_pasting = true}>"Paste several"</button>
      </LineForm>
    </div>
    <TranscriptTable key={school.id} school={school}/>
    if @is_pasting {
      <PasteForm
        key={school.id}
        school={school}
        heading={edit @draft}
        on.close={@is_pasting = false}
      />
    }
  </div>
}

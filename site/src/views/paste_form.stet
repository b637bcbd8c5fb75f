// The dialog that adds a whole term's lines at once. It adds all of them or none.
import widgets/dialog
import widgets/toasts
import ../desk
import ../rules/credit { credit_phrase }
import ../rules/pasting { Paste }
import ../rules/record { Record }
import ../rules/transcript { Line, School }
import ./line_form { TermFields }

pub view PasteForm(school: School, edit heading: Line, on.close) {
  var paste = Paste("")
  live term = Line { ..@heading, school_id: school.id }
  live lines = @paste.lines(@term)
  live is_sound = @paste.can_be_added(school, @term)

  fn add_all() {
    if not @is_sound { return }
    added = copy @lines
    desk.change(it => for line in added { it.put_line(line) })
    toasts.show("Added {added.size.with_noun("course", "courses")}.", kind: :success)
    on.close()
  }

  <dialog.AlertDialog class="wide-dialog" aria-label="Paste courses" on.close={on.close()}>
    <form on.submit={add_all()}>
      <h2>"Paste a term from {school.name}"</h2>
      <TermFields school={school} draft={edit @heading}/>
      <label>
        "Title, grade and credit, with one course on each line"
        <textarea
          rows="5"
          placeholder="World History  B+  0.5"
          autofocus
          value={@paste.text}
          on.input={@paste.retype(value)}
        ></textarea>
      </label>
      <ul class="list pasted">
        for at, line in @lines key at {
          <Preview
            school={school}
            line={line}
            is_ticked={@paste.rows[at].is_ticked}
            on.tick={@paste.tick(at, value)}
          />
        }
      </ul>
      <footer>
        <button class="primary" disabled={not @is_sound}>"Add them all"</button>
        <button type="button" on.click={on.close()}>"Cancel"</button>
      </footer>
    </form>
  </dialog.AlertDialog>
}

view Preview(school: School, line: Line, is_ticked: Bool, on.tick: Bool) {
  <li>
    <div>{line.title}</div>
    <span class.danger={school.problem_with(line) is not none}>
      {outcome(desk.record, school, line)}
    </span>
    if school.problem_with(line) is none and pasting.needs_tick(school, line) {
      <div class="doubt">
        <p class={if is_ticked { "muted" } else { "warning" }}>
          "“{line.mark}” is read as a failing grade, but it may be a credit or part of the title. "
          "Correct the row, or tick it."
        </p>
        <label>
          <input type="checkbox" checked={is_ticked} on.change={on.tick(checked)}/>
          "{line.title} was really failed"
        </label>
      </div>
    }
  </li>
}

fn outcome(record: Record, school: School, line: Line) -> Text {
  entry = school.convert(line) catch problem { return problem.explain(line) }
  converted = record.grade_text(entry)
  "{line.level.label} · {line.mark} → {converted} · {credit_phrase(entry.credit)}"
}

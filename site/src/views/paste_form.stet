// The dialog that adds a whole term's lines at once. It adds all of them or none.
import widgets/dialog
import widgets/toasts
import ../desk
import ../rules/credit { credit_phrase }
import ../rules/pasting { Paste }
import ../rules/transcript { Line, School }
import ./line_form { TermFields }

pub view PasteForm(school: School, edit heading: Line, on.close) {
  var text = ""
  live term = Line { ..@heading, school_id: school.id }
  live lines = Paste(@text).lines(@term)
  live is_sound = Paste(@text).can_be_added(school, @term)

  fn add_all() {
    if not @is_sound { return }
    added = copy @lines
    desk.change(it => for line in added { it.put_line(line) })
    toasts.show("Added {added.size.with_noun("course", "courses")}.", kind: :success)
    on.close()
  }

  <dialog.AlertDialog class="wide-dialog" aria-label="Paste courses" on.close={on.close()}>
    <form on.submit={add_all()}>
      <h2>"Paste a term from {school.name}"</h2>
      <TermFields school={school} draft={edit @heading}/>
      <label>
        "Title, grade and credit, with one course on each line"
        <textarea
          rows="5"
          placeholder="World History  B+  0.5"
          autofocus
          value={edit @text}
        ></textarea>
      </label>
      <ul class="list pasted">
        for at, line in @lines key at { <Preview school={school} line={line}/> }
      </ul>
      <footer>
        <button class="primary" disabled={not @is_sound}>"Add them all"</button>
        <button type="button" on.click={on.close()}>"Cancel"</button>
      </footer>
    </form>
  </dialog.AlertDialog>
}

view Preview(school: School, line: Line) {
  <li>
    <div>{line.title}</div>
    <span class.danger={school.problem_with(line) is not none}>{outcome(school, line)}</span>
  </li>
}

fn outcome(school: School, line: Line) -> Text {
  entry = school.convert(line) catch problem { return problem.explain(line) }
  "{line.level.label} · {line.mark} → {entry.grade.label} · {credit_phrase(entry.credit)}"
}

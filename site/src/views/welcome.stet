// The first screen, which shows what the page does with a few of the example's lines.
import icons { Icon }
import ../desk
import ../rules/credit { credit_phrase }
import ../rules/example
import ../rules/report { Report }
import ./timeline { Attendance, color_of }

pub view Welcome() {
  <div class="welcome">
    <div class="stack pitch">
      <h1>"Three high schools." <br/> <em>"One honest record."</em></h1>
      <p>
        "Copy in each transcript as it's printed. One Record converts the grades and credits, joins "
        "the courses that a move cut in half, asks you about possible repeats, and prints a report "
        "that explains every conversion."
      </p>
      if desk.is_unreadable {
        <div class="alert danger" role="alert">
          "The report that this browser had saved can't be read."
        </div>
      }
      <div class="row">
        <button class="primary" on.click={desk.go_to(:schools)}>"Start a report"</button>
        <button on.click={desk.replace(example.record())}>"Try it with an example"</button>
      </div>
      <small class="muted">"Nothing is sent anywhere. The record stays in this browser."</small>
    </div>
    <Glimpse/>
  </div>
}

view Glimpse() {
  live shown = Report(example.record())

  <aside class="glimpse light" aria-label="An example">
    <h2>{@shown.record.student}</h2>
    <Attendance record={@shown.record}/>
    <ul>
      for counted in @shown.counted_lines key counted.id() {
        line = counted.entry.line
        if line.title is not "Chemistry" | "Chem Honors" | "Government" { continue }
        <li class="school-{color_of(@shown.record, line.school_id)}">
          <span>{line.title} <small>{@shown.record.school(line.school_id).name}</small></span>
          <span class="before"><b>{line.mark}</b><small>{line.printed_credit}</small></span>
          <Icon name={icons.arrow_right}/>
          <span>
            <b>{counted.entry.grade.label}</b><small>{credit_phrase(counted.entry.credit)}</small>
          </span>
        </li>
      }
    </ul>
  </aside>
}

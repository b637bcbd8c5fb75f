// The last step, which stands beside the report and says what's left to do.
import icons { Icon }
import ../desk { Step }
import ../rules/report { Condition }

table wording(condition: Condition) -> (Str, Str, Step) {
  :student     => ("Student named", "Name the student", :schools)
  :counselor   => ("Counselor named", "Name the counselor", :schools)
  :home_school => ("Your school chosen", "Say which school is yours", :schools)
  :courses     => ("Courses entered", "Enter the courses", :courses)
  :conversions => ("Every course converted", "Mend the courses that don't convert", :courses)
  :repeats     => ("No possible repeat is open", "Settle the possible repeats", :repeats)
  :areas       => ("Every course is in an area", "Put every course in an area", :subjects)
}

pub view Finishing() {
  is_finished = desk.report.finished_on() is not none

  <section class="card stack">
    <h2 aria-live="polite">
      if is_finished {
        "Finished"
      } else if desk.report.can_finish() {
        "Ready to finish"
      } else {
        "Before you finish"
      }
    </h2>
    <ul class="checklist">
      for condition in Condition.all {
        if condition != :areas or desk.record.uses_subjects() {
          <Check condition={condition}/>
        }
      }
    </ul>
    <div>
      <label>
        <input
          type="checkbox"
          aria-describedby="shorter-hint"
          checked={desk.record.has_shorter_table}
          on.change={desk.change(it => it.has_shorter_table = checked)}
        />
        "Shorter table"
      </label>
      <small id="shorter-hint" class="muted">
        "Prints a course's terms on one row when the grade is the same."
      </small>
    </div>
    <label>
      "A word to the college (optional)"
      <textarea
        rows="4"
        value={desk.record.statement}
        on.input={desk.type_in("statement", it => it.statement = copy value)}
      ></textarea>
    </label>
    <div class="row">
      <button
        class.primary={not is_finished}
        disabled={is_finished or not desk.report.can_finish()}
        on.click={desk.finish()}
      >
        "Finish report"
      </button>
      <button class.primary={is_finished} on.click={Window.print()}>
        <Icon name={icons.printer}/>
        if is_finished { "Print report" } else { "Print draft" }
      </button>
    </div>
    <small class="muted">
      "Finishing dates the report and removes its draft marks. Any later change makes it a draft again."
    </small>
  </section>
}

view Check(condition: Condition) {
  (done, to_do, step) = wording(condition)

  if desk.report.meets(condition) {
    <li><span class="success"><Icon name={icons.circle_check}/></span>{done}</li>
  } else {
    <li>
      <span class="warning"><Icon name={icons.circle_alert}/></span>
      <button class="link" on.click={desk.go_to(step)}>{to_do}</button>
    </li>
  }
}

import ../desk

pub view People() {
  <section class="stack">
    <hgroup>
      <h2>"Student and counselor"</h2><p>"These go on the report as you type them."</p>
    </hgroup>
    <div class="card fields">
      <Field
        label="Student's name"
        text={desk.record.student}
        on.input={desk.type_in("student", it => it.student = copy value)}
      />
      <Field
        label="Student number (optional)"
        text={desk.record.student_number}
        on.input={desk.type_in("student_number", it => it.student_number = copy value)}
      />
      <Field
        label="Counselor's name"
        text={desk.record.counselor}
        on.input={desk.type_in("counselor", it => it.counselor = copy value)}
      />
      <Field
        label="Email or phone (optional)"
        text={desk.record.contact}
        on.input={desk.type_in("contact", it => it.contact = copy value)}
      />
    </div>
  </section>
}

view Field(label: Str, text: Str, on.input: Text) {
  <label>{label} <input autocomplete="off" value={text} on.input={on.input(value)}/></label>
}

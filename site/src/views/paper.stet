// The report as a college receives it.
import locale
import ../rules/area { area_text }
import ../rules/calendar { year_text }
import ../rules/credit { amount_text, credit_phrase, credit_text }
import ../rules/grade { points_text }
import ../rules/ledger { Average, gpa_text }
import ../rules/notes { Note, Topic, notes_for }
import ../rules/policy { Policy }
import ../rules/printed { PrintedRow }
import ../rules/record { Record }
import ../rules/report { Report }
import ../rules/stay { stays_of }
import ../rules/tally { academic_average, tallies_of }
import ./area_figures { figures_of, given_text }
import ./timeline { Attendance, color_of }

pub view Paper(report: Report) {
  live notes = notes_for(report)

  <article class="paper light" aria-label="School report">
    if report.finished_on() is none { <DraftWarning report={report}/> }
    <Letterhead record={report.record}/>
    <Figures report={report}/>
    <SchoolsAttended record={report.record}/>
    if report.record.uses_subjects() { <AreaTable report={report}/> }
    <CourseTable report={report} notes={@notes}/>
    <Method report={report}/>
    if report.record.uses_subjects() { <AreaMethod report={report}/> }
    <Footnotes notes={@notes}/>
    <Signature report={report}/>
  </article>
}

view DraftWarning(report: Report) {
  <p class="draft">
    <strong>"Draft, not for colleges."</strong>
    if not report.meets(:repeats) {
      " With {report.count_possible_repeats().with_noun("possible repeat", "possible repeats")} unresolved, credit may be counted twice."
    }
    if not report.faults.is_empty() {
      " It leaves out {report.faults.size.with_noun("course", "courses")} that can't be converted."
    }
    if not report.meets(:areas) {
      " It has {report.count_to_place().with_noun("course", "courses")} not placed in a subject area."
    }
  </p>
}

view Letterhead(record: Record) {
  <header>
    <div>
      <p class="kicker">"Combined school report"</p>
      <h2>
        if record.student.is_blank() { "Unnamed student" } else { {record.student} }
      </h2>
      if not record.student_number.is_blank() { <p>"Student number {record.student_number}"</p> }
    </div>
    if record.home() is some(home) {
      <address><strong>{home.name}</strong><br/>{home.place}</address>
    }
  </header>
}

view Figures(report: Report) {
  average = report.average()

  <dl class="figures">
    <div><dt>"Grade average, of 4.0"</dt><dd>{gpa_text(average.unweighted())}</dd></div>
    if report.record.policy.weighting != :unweighted {
      <div><dt>"Weighted average"</dt><dd>{gpa_text(average.weighted())}</dd></div>
    }
    if report.record.uses_subjects() {
      academic = academic_average(report)
      <div><dt>"Academic average"</dt><dd>{gpa_text(academic.unweighted())}</dd></div>
      if report.record.policy.weighting != :unweighted {
        <div><dt>"Weighted academic average"</dt><dd>{gpa_text(academic.weighted())}</dd></div>
      }
    }
    <div><dt>"Credits earned"</dt><dd>{credit_text(report.earned())}</dd></div>
    if report.in_progress() > 0 {
      <div><dt>"Credits in progress"</dt><dd>{credit_text(report.in_progress())}</dd></div>
    }
  </dl>
}

view SchoolsAttended(record: Record) {
  <section class="whole">
    <h3>"Schools attended"</h3>
    <Attendance record={record}/>
    <ul class="attended">
      for school in record.schools {
        <li class="school-{color_of(record, school.id)}">
          <strong>{school.name}</strong>
          <span>{school.place}</span>
          <span>
            "{school.calendar.label}, {amount_text(school.full_year)} for a full-year course"
          </span>
        </li>
      }
    </ul>
  </section>
}

view AreaTable(report: Report) {
  live tallies = tallies_of(report)

  <section class="whole areas">
    <h3>"Credits by subject"</h3>
    <table>
      <thead>
        <tr>
          <th>"Area"</th>
          <th class="figure">"Required"</th>
          <th class="figure">"Earned"</th>
          <th class="figure">"In progress"</th>
          <th class="figure">"Unweighted average"</th>
          <th class="figure">"Standing"</th>
        </tr>
      </thead>
      <tbody>
        for one in figures_of(@tallies) {
          <tr class="area">
            <td>{one.area}</td>
            <td class="figure">{one.required}</td>
            <td class="figure">{one.earned}</td>
            <td class="figure">{one.in_progress}</td>
            <td class="figure">{one.average}</td>
            <td class="figure">{one.standing}</td>
          </tr>
        }
      </tbody>
    </table>
    if given_text(@tallies) is some(given) { <p class="given">{given}</p> }
  </section>
}

view CourseTable(report: Report, notes: [Note]) {
  area_columns = Int(report.record.uses_subjects())

  <section class="courses">
    <h3>"Courses"</h3>
    <table>
      <thead>
        // A table's head is printed on each sheet, so no sheet of courses can pass for a final one.
        <tr class="running">
          <td colspan={7 + area_columns}>
            {report.record.student} if report.finished_on() is none { " · DRAFT" }
          </td>
        </tr>
        <tr>
          <th>"Course"</th>
          if report.record.uses_subjects() { <th>"Area"</th> }
          <th>"Term"</th>
          <th>"Original grade"</th>
          <th>"Converted grade"</th>
          <th class="figure">"Original credit"</th>
          <th class="figure">"Credit earned"</th>
          <th class="figure">"Credit averaged"</th>
        </tr>
      </thead>
      for stay in stays_of(report) key (stay.year, stay.school_id) {
        <tbody class="school-{color_of(report.record, stay.school_id)}">
          <tr class="stay">
            <th colspan={4 + area_columns} scope="rowgroup">
              "{year_text(stay.year)} · {report.record.school(stay.school_id).name}"
            </th>
            <td colspan="3" class="figure">"{credit_phrase(stay.earned())} earned"</td>
          </tr>
          for row in stay.rows key row.id() {
            <CourseRow report={report} row={row} notes={notes}/>
          }
        </tbody>
      }
      <tbody>
        <tr class="total">
          <th colspan={5 + area_columns} scope="row">"Total"</th>
          <td class="figure">{credit_text(report.earned())}</td>
          <td class="figure">{credit_text(report.average().weight)}</td>
        </tr>
      </tbody>
    </table>
  </section>
}

view CourseRow(report: Report, row: PrintedRow, notes: [Note]) {
  own_notes = row.notes_among(notes)

  <tr class="line">
    <td class="title">
      {row.titles().join(" / ")} <Markers notes={own_notes} topics={[:course, :bonus]}/>
    </td>
    if report.record.uses_subjects() {
      <td class="line-area">{area_text(report.area_of(row.id()))}</td>
    }
    <td><Items texts={row.terms()} separator=","/></td>
    <td class="original"><Items texts={row.marks()} separator=","/></td>
    <td>
      <strong class="converted">{report.record.grade_text(row.lines[0].entry)}</strong>
      if report.record.policy.points(row.grade()) is some(points) { " ({points_text(points)})" }
      <Markers notes={own_notes} topics={[:grade]}/>
    </td>
    <td class="figure">
      <Items texts={row.credits()} separator=" +"/> <Markers notes={own_notes} topics={[:credit]}/>
    </td>
    <td class="figure earned">{credit_text(row.earned())}</td>
    <td class="figure">
      if row.weight() == 0 { "—" } else { {credit_text(row.weight())} }
    </td>
  </tr>
}

// A list that wraps only between its items, so that "Trimester 2" or "1 1/2" is never split.
view Items(texts: [Text], separator: Str) {
  for at, text in texts key at {
    if at > 0 { {separator} <span class="break">" "</span> }
    {text}
  }
}

// The brackets stop a marker from being read as part of the number before it.
view Markers(notes: [Note], topics: [Topic]) {
  numbers = notes.filter(note => topics.has(note.topic)).map(note => "{note.number}")

  if not numbers.is_empty() { <sup>" [{numbers.join(", ")}]"</sup> }
}

view Method(report: Report) {
  policy = report.record.policy

  <section class="whole method">
    <h3>"How the average was worked out"</h3>
    <p>
      "{policy.repeats.sentence} {policy.transfers.sentence} {policy.signs.sentence} "
      "{policy.weighting.sentence} A repeated course earns credit once, and pass-or-fail courses "
      "are never averaged. One credit is a full-year course."
    </p>
    <Arithmetic average={report.average()} policy={policy}/>
  </section>
}

view AreaMethod(report: Report) {
  <section class="whole area-method">
    <h3>"How the subject figures were worked out"</h3>
    <p>
      "The counselor put each course in one area. Credit beyond another area's requirement counts "
      "toward Elective's, but stays listed in its own area. A requirement is Met if earned credit "
      "covers it, and On track if passing everything in progress would. Otherwise it's Short by "
      "what would then still be lacking. Each area's average takes its lines' points and credit "
      "averaged just as the grade average does. So does the academic average, over English, Math, "
      "Science, Social studies and World language."
    </p>
    <Arithmetic average={academic_average(report)} policy={report.record.policy}/>
  </section>
}

view Arithmetic(average: Average, policy: Policy) {
  if average.weight == 0 { return }
  <p class="arithmetic">
    "{credit.tenths_text(average.points)} grade points ÷ {credit_phrase(average.weight)} = "
    "{gpa_text(average.unweighted())}, to three places."
    if policy.weighting != :unweighted {
      " With {credit.tenths_text(average.bonus)} extra points, it's {gpa_text(average.weighted())}."
    }
  </p>
}

view Footnotes(notes: [Note]) {
  if notes.is_empty() { return }
  <section class="notes">
    <h3>"Notes on every conversion"</h3>
    for topic in Topic.all if notes.any(note => note.topic == topic) {
      <h4>{topic.heading}</h4>
      <ol class.short={topic != :course}>
        for note in notes if note.topic == topic {
          <li><b>"{note.number}"</b><span>{note.text}</span></li>
        }
      </ol>
    }
  </section>
}

view Signature(report: Report) {
  record = report.record

  <section class="whole">
    if not record.statement.is_blank() {
      <h3>"From the counselor"</h3>
      <p class="statement">{record.statement}</p>
    }
    <div class="signature">
      <p><strong>{record.counselor}</strong><br/>"Counselor"<br/>{record.contact}</p>
      <p class="date">
        if report.finished_on() is some(day) {
          "Finished on {locale.date(day)}"
        } else {
          "Draft, not finished"
        }
      </p>
    </div>
  </section>
}

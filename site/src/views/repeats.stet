// The third step, where the counselor settles which courses are the same.
import ../desk
import ../rules/answers { Difference }
import ../rules/course { Course, Part }
import ../rules/notes
import ../rules/question { Question }
import ./question_card { QuestionCard }
import ./ruler { PartLabel, Ruler }

pub view Repeats() {
  <OpenQuestions/>
  <Settled/>
  <Comparison/>
}

view OpenQuestions() {
  <section class="stack" tabindex="-1">
    <hgroup>
      <h2>"Possible repeats"</h2>
      <p>
        "A repeated course earns credit once, so each look-alike needs an answer before you can finish."
      </p>
    </hgroup>
    if desk.report.meets(:repeats) {
      <p class="alert success" role="status">"No possible repeat is waiting for an answer."</p>
    }
    for question in desk.report.questions key (question.earlier.id(), question.later.id()) {
      <QuestionCard question={question}/>
    }
    for part in desk.report.unexplained() key part.id() { <UnexplainedCard part={part}/> }
  </section>
}

// Asks about a line that calls itself a repeat, whether or not another looks like it.
view UnexplainedCard(part: Part) {
  var repeated: Int? = none
  live others = desk.report.courses.filter(course => not course.line_ids().has(part.id()))
  live picked = desk.report.courses.filter(
    course => @repeated == course.id() or course.line_ids().has(part.id())
  )

  id = part.id()

  <article class="card stack unexplained">
    <h3>"What does {part.entry.line.title} repeat?"</h3>
    <PartLabel part={part}/>
    <div class="row">
      <CoursePicker label="The course that it repeats" courses={@others} id={edit @repeated}/>
      <button on.click={desk.change(it => it.answers.say_repeats_nothing(id))}>
        "It repeats nothing on this record"
      </button>
    </div>
    if @picked is [earlier, later] {
      <QuestionCard question={Question { earlier, later }} on.answered={@repeated = none}/>
    }
  </article>
}

view Settled() {
  joined = desk.report.courses.filter(course => course.parts.size > 1)
  differences = desk.record.answers.differences
  repeat_nothing = desk.report.courses.flat_map(
    course => course.parts.filter(part => desk.record.answers.repeat_nothing.has(part.id()))
  )

  if joined.is_empty() and differences.is_empty() and repeat_nothing.is_empty() { return }

  <section class="stack" tabindex="-1">
    <hgroup>
      <h2>"Joined and settled"</h2>
      <p>"Terms of one course in one school year are joined for you. Reopen any that's wrong."</p>
    </hgroup>
    <div class="cards">
      for course in joined key course.id() { <JoinedCard course={course}/> }
      for at, difference in differences key at { <DifferenceCard difference={difference}/> }
      for part in repeat_nothing key part.id() { <NoRepeatCard part={part}/> }
    </div>
  </section>
}

view JoinedCard(course: Course) {
  ids = course.line_ids()
  verdict = if course.is_repeated() {
    "Credit counted once"
  } else if course.spans_schools() {
    "Joined across a move"
  } else {
    "Joined"
  }

  <SettledCard
    verdict={verdict}
    name={course.name()}
    on.reopen={desk.change(it => it.answers.take_apart(ids))}
  >
    <Ruler course={course}/>
    <small>{notes.outcome(desk.report, course)}</small>
  </SettledCard>
}

view DifferenceCard(difference: Difference) {
  ids = difference.line_ids()
  parts = desk.report.courses.flat_map(course => course.parts.filter(part => ids.has(part.id())))

  <SettledCard
    verdict="Different courses"
    name={parts.map(part => part.entry.line.title).join(" and ")}
    on.reopen={desk.change(it => it.answers.differences.retain(other => other != difference))}
  >
    for part in parts key part.id() { <PartLabel part={part}/> }
  </SettledCard>
}

view NoRepeatCard(part: Part) {
  id = part.id()

  <SettledCard
    verdict="Repeats nothing on this record"
    name={part.entry.line.title}
    on.reopen={desk.change(it => it.answers.repeat_nothing.retain(other => other != id))}
  >
    <PartLabel part={part}/>
  </SettledCard>
}

view SettledCard(verdict: Str, name: Str, children: view(), on.reopen) {
  <article class="card stack settled">
    <div class="row">
      <span class="badge">{verdict}</span>
      <button class="small end" aria-label="Reopen {name}" on.click={on.reopen()}>"Reopen"</button>
    </div>
    children()
  </article>
}

view Comparison() {
  var first: Int? = none
  var second: Int? = none
  live picked =
    desk.report.courses.filter(course => @first == course.id() or @second == course.id())

  if desk.report.courses.size < 2 { return }
  <section class="stack comparison" tabindex="-1">
    <hgroup>
      <h2>"The same course under another name?"</h2>
      <p>"Titles can't show that Integrated Math 1 repeats Algebra I. Pick any two to compare."</p>
    </hgroup>
    <div class="card fields">
      <CoursePicker label="One course" courses={desk.report.courses} id={edit @first}/>
      <CoursePicker label="The other course" courses={desk.report.courses} id={edit @second}/>
    </div>
    if @picked is [earlier, later] {
      <QuestionCard
        question={Question { earlier, later }}
        on.answered={(@first, @second) = (none, none)}
      />
    }
  </section>
}

view CoursePicker(label: Str, courses: [Course], edit id: Int?) {
  <label>
    {label}
    <select value={edit @id}>
      <option value="">"Choose…"</option>
      for course in courses.sorted_by(one => one.name()) key course.id() {
        <option value="{course.id()}">
          "{course.name()}, {course.parts[0].entry.line.when()}"
        </option>
      }
    </select>
  </label>
}

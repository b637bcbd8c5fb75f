// Asks whether two courses are the same, and draws what each answer would mean.
import ../desk
import ../rules/answers { Difference }
import ../rules/course { Course }
import ../rules/credit { credit_phrase }
import ../rules/question { Fit, Question }
import ./ruler { PartLabel, percent }
import ./timeline { color_of }

pub view QuestionCard(question: Question, on.answered) {
  fn say_same(fit: Fit) {
    asked = copy question
    desk.change(it => asked.say_same(fit, edit it.answers))
    on.answered()
  }

  fn say_different(courses: [Course]) {
    difference = Difference { sides: courses.map(course => course.line_ids()) }
    desk.change(it => it.answers.tell_apart(difference))
    on.answered()
  }

  namesakes = question.namesakes(desk.report.courses)

  <article class="card stack question">
    <h3>"Does {question.later.name()} repeat {question.earlier.name()}?"</h3>
    <div class="sides"><Side course={question.earlier}/><Side course={question.later}/></div>
    <div class="choices">
      for fit in question.repeat_fits() key fit.shift {
        <FitChoice question={question} fit={fit} on.choose={say_same(fit)}/>
      }
      if question.joining_fit() is some(fit) {
        <FitChoice question={question} fit={fit} on.choose={say_same(fit)}/>
      }
      <Choice
        label="Different courses"
        effect="Each counts in full."
        on.choose={say_different([question.earlier, question.later])}
      >
        <Bar course={question.earlier} left={0.0} width={40.0}/>
        <Bar course={question.later} left={60.0} width={40.0}/>
      </Choice>
      if namesakes.size > 2 {
        <Choice
          label="All {namesakes.size} with this title are different"
          effect="As with a band that's taken every year."
          on.choose={say_different(namesakes)}
        />
      }
    </div>
  </article>
}

view Side(course: Course) {
  <div class="side-parts">
    for part in course.parts key part.id() { <PartLabel part={part}/> }
  </div>
}

view FitChoice(question: Question, fit: Fit, on.choose) {
  (first, second) = (question.earlier.length(), question.later.length())
  (first_start, second_start) = fit.starts()
  whole = max(first_start + first, second_start + second)
  overlap = first + second - whole
  effect = if question.has_to_give_way(fit) {
    "They earn at most 1 credit, and any Pass, No pass or withdrawal gives way."
  } else if overlap > 0 {
    "The {credit_phrase(overlap)} that they share is earned once."
  } else {
    "They make {credit_phrase(whole)}."
  }

  <Choice label={fit.label} effect={effect} on.choose={on.choose()}>
    <Bar
      course={question.earlier}
      left={percent(first_start, whole)}
      width={percent(first, whole)}
    />
    <Bar
      course={question.later}
      left={percent(second_start, whole)}
      width={percent(second, whole)}
    />
  </Choice>
}

view Choice(label: Str, effect: Str, children: view(), on.choose) {
  <button class="plain choice" on.click={on.choose()}>
    <span class="sketch" aria-hidden="true">children()</span>
    <strong>{label}</strong>
    <small>{effect}</small>
  </button>
}

view Bar(course: Course, left: F64, width: F64) {
  color = color_of(desk.record, course.parts[0].entry.line.school_id)

  <i class="school-{color}" style.margin-left="{left}%" style.width="{width}%"></i>
}

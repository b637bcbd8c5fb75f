// The fields for one line of a transcript, which both adding and correcting use.
import locale
import ../desk
import ../rules/calendar { Year, year_text }
import ../rules/credit { credit_phrase }
import ../rules/grade { Level }
import ../rules/transcript { Line, School }

// A school year is taken to begin in July.
fn year_at(now: Moment) -> Year {
  today = locale.local_date(now) else panic("the clock gives a date")
  if today.month >= 7 { today.year } else { today.year - 1 }
}

pub var this_year = year_at(Clock.now())

// `children` are the form's buttons.
pub view LineForm(
  school: School,
  edit draft: Line,
  title_id: HtmlName,
  children: view(),
  on.saved,
) {
  var was_refused = false
  live line = Line {
    ..@draft,
    school_id: school.id,
    title: @draft.title.trim(),
    mark: @draft.mark.trim(),
    printed_credit: @draft.printed_credit.trim(),
  }

  fn save() {
    entered = copy @line
    @was_refused = school.problem_with(entered) is not none
    if @was_refused { return }
    desk.change(it => it.put_line(entered))
    on.saved()
  }

  <form class="line-form" on.submit={save()}>
    <TermFields school={school} draft={edit @draft}/>
    <div class="printed">
      <label>
        "Course title" <input id={title_id} autocomplete="off" value={edit @draft.title}/>
      </label>
      <label>"Grade as printed" <input autocomplete="off" value={edit @draft.mark}/></label>
      <label>
        "Credit attempted" <input autocomplete="off" value={edit @draft.printed_credit}/>
      </label>
      <label>
        "Level"
        <select value={edit @draft.level}>
          for level in Level.all { <option value={level.name}>{level.label}</option> }
        </select>
      </label>
    </div>
    <Outcome school={school} line={@line} shows_problem={@was_refused}/>
    <div class="row">children()</div>
  </form>
}

pub view TermFields(school: School, edit draft: Line) {
  terms = school.calendar.terms()

  <div class="when">
    <label>
      "School year"
      <select value={edit @draft.year}>
        for year in min(@this_year - 9, @draft.year)..=max(@this_year + 1, @draft.year) {
          <option value="{year}">{year_text(year)}</option>
        }
      </select>
    </label>
    <label>
      "Term"
      // Another term is likely to be worth another amount, so the old one isn't left to be missed.
      <select value={edit @draft.term} on.change={@draft.printed_credit = ""}>
        if not terms.has(@draft.term) {
          <option value={@draft.term.name}>{@draft.term.label}</option>
        }
        for term in terms { <option value={term.name}>{term.label}</option> }
      </select>
    </label>
  </div>
}

// Shows what the line will become, as it's typed.
view Outcome(school: School, line: Line, shows_problem: Bool) {
  entry = some(school.convert(line)) catch _ { none }

  if entry is some(converted) {
    <p class="outcome success" role="status">
      "{line.mark} converts to {desk.record.grade_text(converted)}, and {line.printed_credit} to {credit_phrase(converted.credit)}."
    </p>
  } else if shows_problem and school.problem_with(line) is some(problem) {
    <p class="outcome danger" role="alert">{problem.explain(line)}</p>
  } else {
    <p class="outcome muted">"For a failed course, give the credit that it would have earned."</p>
  }
}

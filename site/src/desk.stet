// The page's state, which is the one record that's open and the step that's showing.
import locale
import storage
import widgets/toasts
import ./rules/record { Record }
import ./rules/report { Report }

pub table Step | label: Str {
  schools      | "Schools"
  courses      | "Courses"
  repeats      | "Repeats"
  policy       | "Policy"
  report       | "Report"
}

live saved = storage.slot("record", Record {}, area: :unsent)

pub live record = @saved.value
pub live report = Report(@record)
pub live is_unreadable = @saved.is_unreadable

pub var step = Step.schools
var has_begun = false

pub live is_welcoming = not @has_begun and @record == Record {}

pub fn go_to(next: Step) {
  @step = next
  @has_begun = true
  Window.scroll_into_view("top")
}

pub fn change(make_change: pure fn(edit Record)) {
  @has_begun = true
  was_finished = @record.finished_on is not none
  @saved.change(it => it.revise(make_change))
  if was_finished and @record.finished_on is none {
    toasts.show("The report has changed, so it's a draft again.")
  }
}

pub fn finish() {
  today = locale.local_date(Clock.now())
  @saved.change(it => if Report(it).can_finish() { it.finished_on = today })
}

pub fn replace(take next: Record) { @saved.set(next) }

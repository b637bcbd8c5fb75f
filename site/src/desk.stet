// The page's state, which is the one record that's open, its history and the step that's showing.
import locale
import storage
import extra/undo
import widgets/toasts
import ./rules/record { Record }
import ./rules/report { Report }

pub table Step | label: Str {
  schools      | "Schools"
  courses      | "Courses"
  repeats      | "Repeats"
  policy       | "Policy"
  subjects     | "Subjects"
  report       | "Report"
}

live saved = storage.slot("record", Record {}, area: :unsent, on.outside_change: forget_history())

pub live record = @saved.value
pub live report = Report(@record)
pub live is_unreadable = @saved.is_unreadable

// Whose report is open. Another tab can change that at any time, and every report uses the same
// ids. So whatever holds a change that isn't saved yet has to start over when this does.
pub live student = @record.student

pub var step = Step.schools
var has_begun = false

pub live is_welcoming = not @has_begun and @record == Record {}

pub fn go_to(next: Step) {
  @step = next
  @has_begun = true
  Window.scroll_into_view("top")
}

var history = undo.History<Record>.new(max_steps: 100)

// The field that the latest change was typed in, so that a burst of typing is one step to undo.
var typing_in: Text? = none

pub live can_undo = @history.can_undo()
pub live can_redo = @history.can_redo()

pub fn change(make_change: pure fn(edit Record)) { save(none, it => it.revise(make_change)) }

pub fn type_in(field: Str, make_change: pure fn(edit Record)) {
  save(field, it => it.revise(make_change))
}

pub fn finish() {
  today = locale.local_date(Clock.now())
  save(none, it => if Report(it).can_finish() { it.finished_on = today })
}

fn save(field: Str?, make_change: pure fn(edit Record)) {
  before = copy @record
  @saved.change(make_change)
  if @record == before { return }

  if before.finished_on is not none and @record.finished_on is none {
    toasts.show("The report has changed, so it's a draft again.")
  }

  if field is none or field != @typing_in { @history.record(before) }
  @typing_in = field
  @has_begun = true
}

// Opens another record in place of this one, which Undo can bring back.
pub fn replace(take next: Record) {
  @history.record(copy @record)
  @typing_in = none
  @saved.set(next)
  go_to(:schools)
}

pub fn step_back() {
  var shown = copy @record
  if @history.undo(edit shown) { @saved.set(shown) }
  @typing_in = none
}

pub fn step_forward() {
  var shown = copy @record
  if @history.redo(edit shown) { @saved.set(shown) }
  @typing_in = none
}

// Once another tab has changed the record, an Undo here would erase its work.
fn forget_history() {
  @history.clear()
  @typing_in = none
}

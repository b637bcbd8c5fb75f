// The report's footnotes, which explain every conversion. Lines that need the same words share a
// note.
import ./course { Course }
import ./credit { amount_text, credit_phrase, credit_text }
import ./grade { points_text }
import ./report { CountedLine, Report }
import ./transcript { Line }

pub table Topic | heading: Str {
  course        | "Joined and repeated courses"
  grade         | "Grades"
  bonus         | "Extra points"
  credit        | "Credits"
}

pub data Note { key number: Int, topic: Topic, text: Text, line_ids: List<Int> }

pub fn notes_for(report: Report) -> List<Note> {
  // Every line has a note for each thing that there is to say of it.
  claim every topic in Topic.all { covers(result, report, topic) }

  var notes = List<Note>()
  for topic in Topic.all { add_topic(edit notes, report, topic) }

  notes
}

fn add_topic(edit notes: List<Note>, report: Report, topic: Topic) {
  claim keeps_all(notes, old notes)
  claim covers(notes, report, topic)

  in_order = report.counted_lines.sorted_by(one => order_within(topic, one))
  for at, counted in in_order {
    invariant every done in in_order[..at] {
      every text in sentences(report, done, topic) { has_note(notes, done.id(), text) }
    }

    add_sentences(edit notes, topic, counted.id(), sentences(report, counted, topic))
  }
}

fn add_sentences(edit notes: List<Note>, topic: Topic, line_id: Int, texts: [Text]) {
  claim keeps_all(notes, old notes)
  claim every text in texts { has_note(notes, line_id, text) }

  for text in texts {
    match notes.find_where(note => note.text == text) {
      some(at) => notes[at].line_ids.push(line_id)
      none => notes.push(Note { number: notes.size + 1, topic, text, line_ids: [line_id] })
    }
  }
}

spec fn covers(notes: [Note], report: Report, topic: Topic) -> Bool {
  every counted in report.counted_lines {
    every text in sentences(report, counted, topic) { has_note(notes, counted.id(), text) }
  }
}

spec fn keeps_all(notes: [Note], before: [Note]) -> Bool {
  every note in before {
    every line_id in note.line_ids { has_note(notes, line_id, note.text) }
  }
}

spec fn has_note(notes: [Note], line_id: Int, text: Str) -> Bool {
  any note in notes { note.text == text and note.line_ids.has(line_id) }
}

// Each school's notes come together, and its grades run from best to worst, like a key.
fn order_within(topic: Topic, counted: CountedLine) -> (Int, Int) {
  match topic {
    :course | :bonus => (counted.attempt.time, 0)
    :grade => (counted.entry.line.school_id, Int(counted.entry.grade))
    :credit => (counted.entry.line.school_id, -counted.entry.credit)
  }
}

fn sentences(report: Report, counted: CountedLine, topic: Topic) -> List<Text> {
  claim if topic is :grade | :credit { result.size == 1 }

  match topic {
    :course => merge_notes(report, counted)
      + difference_notes(report, counted)
      + no_repeat_notes(report, counted)
    :grade => [grade_note(report, counted)]
    :bonus => bonus_notes(report, counted)
    :credit => [credit_note(report, counted)]
  }
}

fn grade_note(report: Report, counted: CountedLine) -> Text {
  (line, policy) = (counted.entry.line, report.record.policy)
  setting = if line.level == :pass_fail { "in a pass-or-fail course, " } else { "" }
  effect = match policy.points(counted.entry.grade) {
    some(points) if policy.averages(counted.attempt) => "or {points_text(points)}"
    some(_) => "which as a transfer grade isn't averaged"
    none if counted.entry.grade.is_passing => "which earns credit and isn't averaged"
    none if report.record.is_incomplete(counted.entry) =>
      "which has no final grade, earns no credit and isn't averaged"
    none => "which earns no credit and isn't averaged"
  }

  school = report.record.school(line.school_id)
  converted = report.record.grade_text(counted.entry)
  "{school.name}: {setting}{counted.entry.band} converts to {converted}, {effect}."
}

fn bonus_notes(report: Report, counted: CountedLine) -> List<Text> {
  bonus = report.record.policy.bonus(counted.attempt)
  if bonus == 0 or counted.weight == 0 { return [] }
  ["{counted.attempt.level.label} level adds {points_text(bonus)}, in the weighted average only."]
}

fn credit_note(report: Report, counted: CountedLine) -> Text {
  school = report.record.school(counted.entry.line.school_id)
  printed = counted.entry.line.printed_credit
  is_rounded = credit.read_amount(printed) != counted.entry.amount
  reading = if is_rounded { ", a rounded {amount_text(counted.entry.amount)}," } else { "" }
  "{school.name}: a full-year course is {amount_text(school.full_year)}, "
    + "so {printed}{reading} converts to {credit_phrase(counted.entry.credit)}."
}

// This names no course, so that all those it's true of share it.
const plain_course_note =
  "This course's terms are one course, taken at one school in one year, with no overlap."

fn merge_notes(report: Report, counted: CountedLine) -> List<Text> {
  whole = report.courses[report.find_course(counted.id()) else return []]
  if whole.parts.size == 1 { return [] }
  lines = whole.parts.map(part => part.entry.line)
  is_in_one_year = lines.all(line => line.year == counted.entry.line.year)
  if is_in_one_year and not whole.spans_schools() and not whole.is_repeated() {
    return [plain_course_note]
  }

  ["{listed(report, lines)} are one course. {outcome(report, whole)}"]
}

// Says what became of a course that has several lines.
pub fn outcome(report: Report, whole: Course) -> Text {
  lines = report.counted_lines.filter(one => whole.line_ids().has(one.id()))
  earned = credit_phrase(lines.sum(one => one.earned))
  if not whole.is_repeated() {
    return "Each part keeps its own grade, and together they earn {earned}."
  }

  var text = "What was taken again earns credit only once, for {earned} in all."
  for counted in lines {
    if not report.record.policy.averages(counted.attempt)
        or counted.weight == counted.entry.credit {
      continue
    }

    share =
      "averaged for only {credit_text(counted.weight)} of its {credit_phrase(counted.entry.credit)}"
    fate = if counted.weight == 0 { "left out of the average" } else { share }
    text.add(" The {counted.entry.grade.label} of {counted.entry.line.when()} is {fate}.")
  }

  text
}

fn difference_notes(report: Report, counted: CountedLine) -> List<Text> {
  mine = report.record.answers.differences.filter(one => one.line_ids().has(counted.id()))
  mine.map(difference => {
    lines = report.record.lines.filter(line => difference.line_ids().has(line.id))
    "The counselor compared {listed(report, lines)}, and found {difference.sides.size} different courses."
  })
}

fn no_repeat_notes(report: Report, counted: CountedLine) -> List<Text> {
  if not report.record.answers.repeat_nothing.has(counted.id()) { return [] }
  [
    "The counselor answered that {named(report, counted.entry.line)} repeats nothing on this record.",
  ]
}

fn named(report: Report, line: Line) -> Text {
  "{line.title} ({report.record.school(line.school_id).name}, {line.when()})"
}

// Names two or more lines.
fn listed(report: Report, lines: [Line]) -> Text {
  names = lines.map(line => named(report, line))
  last = names.size - 1
  "{names[..last].join(", ")} and {names[last]}"
}

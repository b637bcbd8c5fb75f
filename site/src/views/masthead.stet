// The top of the page, with the running totals and the steps.
import icons { Icon }
import widgets/tabs
import ../desk { Step }
import ../rules/credit { credit_text }
import ../rules/ledger { gpa_text }
import ./toolbar { Toolbar }

pub view Masthead() {
  <header id="top" class="masthead screen-only">
    <div class="bar">
      <span class="wordmark"><Icon name={icons.graduation_cap}/>"One Record"</span>
      <Toolbar/>
    </div>
    if not desk.is_welcoming {
      <Summary/>
      <StepTabs/>
    }
  </header>
}

view Summary() {
  is_settled = desk.report.meets(:repeats) and desk.report.meets(:conversions)
  caveat = if is_settled { "" } else { ", provisional" }

  <div class="bar summary">
    <h1>
      if desk.record.student.is_blank() { "New report" } else { {desk.record.student} }
    </h1>
    <dl class="totals">
      <div><dt>"Average{caveat}"</dt><dd>{gpa_text(desk.report.average().unweighted())}</dd></div>
      <div><dt>"Credits{caveat}"</dt><dd>{credit_text(desk.report.earned())}</dd></div>
    </dl>
  </div>
}

view StepTabs() {
  <div class="bar steps">
    <tabs.Tabs
      id="steps"
      aria-label="Steps"
      items={Step.all}
      selected={desk.step}
      on.select={desk.go_to(value)}
    >
      view label(step) {
        <span class="step-number wide-only" aria-hidden="true">"{Int(step) + 1}"</span>
        <span class="step-name">{step.label}</span>
        if waiting_at(step) > 0 {
          <span class="waiting">"{waiting_at(step)}"</span> <span class="sr-only">" waiting"</span>
        }
      }
    </tabs.Tabs>
  </div>
}

// How many things need the counselor's attention at a step.
fn waiting_at(step: Step) -> Int {
  match step {
    :courses => desk.report.faults.size
    :repeats => desk.report.count_possible_repeats()
    :subjects => desk.report.count_to_place()
    else => 0
  }
}

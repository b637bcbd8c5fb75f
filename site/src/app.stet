import icons { Icon }
import widgets/dialog
import widgets/tabs
import widgets/toasts
import widgets/tooltips
import ./desk { Step }
import ./views/courses { Courses }
import ./views/finishing { Finishing }
import ./views/masthead { Masthead }
import ./views/paper { Paper }
import ./views/people { People }
import ./views/policy_choices { PolicyChoices }
import ./views/repeats { Repeats }
import ./views/schools { Schools }
import ./views/subject_areas { SubjectAreas }
import ./views/welcome { Welcome }

view Page() {
  <Masthead/>
  <main class="workspace">
    if desk.is_welcoming { <Welcome/> } else { <Steps/> }
  </main>
  <dialog.ConfirmDialog/>
  <toasts.ToastList/>
  <tooltips.Tooltips/>
}

view Steps() {
  <tabs.Panel id="steps" class="step-{desk.step.name}">
    <div class="step screen-only">
      // The name is typed here, so this mustn't start over when it changes.
      if desk.step == :schools { <People/> }
      <StepBody key={desk.student}/>
      <NextStep/>
    </div>
    // It's always drawn, so that the browser's own Print gives the report from any step.
    <div class="preview"><Paper report={desk.report}/></div>
  </tabs.Panel>
}

view StepBody() {
  match desk.step {
    :schools => <Schools/>
    :courses => <Courses/>
    :repeats => <Repeats/>
    :policy => <PolicyChoices/>
    :subjects => <SubjectAreas/>
    :report => <Finishing/>
  }
}

view NextStep() {
  next = Step.all.get(Int(desk.step) + 1) else return

  <button class="next" on.click={desk.go_to(next)}>
    "Next: {next.label}" <Icon name={icons.arrow_right}/>
  </button>
}

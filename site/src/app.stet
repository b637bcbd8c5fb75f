import icons { Icon }
import ./desk
import ./rules/example
import ./rules/record { Record }
import ./views/paper { Paper }

view Page() {
  <header class="masthead screen-only">
    <div class="bar">
      <span class="wordmark"><Icon name={icons.graduation_cap}/>"One Record"</span>
    </div>
  </header>
  <main class="workspace">
    if desk.record == Record {} {
      <button on.click={desk.replace(example.record())}>"Try it with an example"</button>
    } else {
      <Paper report={desk.report}/>
    }
  </main>
}

// Undo, and the files that let a counselor keep several students or move to another computer.
import browser
import icons { Icon }
import json
import uploads
import widgets/dialog
import widgets/menus
import widgets/toasts
import ../desk
import ../rules/example
import ../rules/record { Record }

pub view Toolbar() {
  <div class="toolbar dark">
    if not desk.is_welcoming {
      <button
        class="ghost icon"
        aria-label="Undo"
        data-tip="Undo"
        disabled={not desk.can_undo}
        on.click={desk.step_back()}
      >
        <Icon name={icons.undo_2}/>
      </button>
      <button
        class="ghost icon"
        aria-label="Redo"
        data-tip="Redo"
        disabled={not desk.can_redo}
        on.click={desk.step_forward()}
      >
        <Icon name={icons.redo_2}/>
      </button>
      <menus.Menu class="ghost">
        view label() { "New" }
        <menus.MenuItem on.click={begin(Record {})}>"Blank report"</menus.MenuItem>
        <menus.MenuItem on.click={begin(example.record())}>"The example"</menus.MenuItem>
      </menus.Menu>
      <button class="ghost" on.click={download()}>"Save file"</button>
    }
    <uploads.FileButton
      class="ghost"
      accept=".json"
      multiple={false}
      on.files={for file in value { open_file(file) }}
    >
      "Open file"
    </uploads.FileButton>
  </div>
}

fn download() {
  name = "{desk.record.student.trim()} school report.json"
  Files.download(File([json.encode(desk.record)], name.trim()))
}

action open_file(file: File) {
  skip if running

  text = await Files.read_text(file)
  if text is some(saved)
      and json.try_decode<Record>(saved) is some(record)
      and record != Record {} {
    await ask_to_replace(record)
  } else {
    toasts.show("That file doesn't hold a saved report.", kind: :error)
  }
}

action begin(record: Record) {
  skip if running

  await ask_to_replace(record)
}

fn ask_to_replace(record: Record) {
  is_agreed = desk.record == Record {}
    or await dialog.confirm(
      "Replace the report that's open?",
      detail: "This browser keeps one report at a time. To keep this one, cancel and use Save file.",
      accept: "Replace",
      is_destructive: true,
    )
  if is_agreed { desk.replace(record) }
}

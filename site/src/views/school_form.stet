// The dialog that adds a school or changes one. Nothing is stored until it's saved.
import icons { Icon }
import widgets/dialog
import widgets/menus
import ../desk
import ../rules/calendar { Calendar }
import ../rules/credit { FullYear, amount_text, read_amount }
import ../rules/record { unsaved }
import ../rules/scale { Preset, Scale }
import ../rules/transcript { School }

pub fn blank_school() -> School {
  School {
    id: unsaved,
    name: "",
    place: "",
    calendar: :semesters,
    full_year: credit.ticks_per_unit,
    scale: Preset.plus_minus.scale(),
  }
}

data Mistake { message: Text }

fn checked(draft: School, units: Str) -> School {
  if draft.name.is_blank() { fail Mistake { message: "The school needs a name." } }
  amount = read_amount(units) else fail Mistake {
    message: "Give the credit for a full-year course as a number, such as 1 or 10.",
  }

  full_year = FullYear.of(amount) else fail Mistake {
    message: "Credits can't be divided exactly by {units.trim()}. Check the transcript's key.",
  }

  if draft.scale.used_bands().is_empty() {
    fail Mistake { message: "The scale needs at least one mark." }
  }

  if draft.scale.clash() is some((one, other)) {
    fail Mistake {
      message: "{one.label} and {other.label} share a mark. Each mark can have only one grade.",
    }
  }

  School { ..draft, name: draft.name.trim(), place: draft.place.trim(), full_year }
}

pub view SchoolForm(school: School, on.close) {
  var draft = school
  var units = amount_text(school.full_year)
  var is_home = desk.record.home_id == school.id
  var mistake = ""

  fn save() {
    entered = checked(@draft, @units) catch e {
      @mistake = e.message
      return
    }

    sends_report = @is_home
    desk.change(it => {
      id = it.put_school(entered)
      if sends_report { it.home_id = id } else if it.home_id == id { it.home_id = none }
    })

    on.close()
  }

  <dialog.AlertDialog class="wide-dialog" aria-label="School details" on.close={on.close()}>
    <form on.submit={save()} on.input={@mistake = ""}>
      <h2>
        if school.id == unsaved { "New school" } else { {school.name} }
      </h2>
      <div class="fields pairs">
        <label>"School's name" <input autofocus value={edit @draft.name}/></label>
        <label>"Town and state (optional)" <input value={edit @draft.place}/></label>
        <label>
          "Calendar"
          <select value={edit @draft.calendar}>
            for choice in Calendar.all { <option value={choice.name}>{choice.label}</option> }
          </select>
        </label>
        <label>
          "Credit for a full-year course"
          <input aria-label="Credit for a full-year course" value={edit @units}/>
          <small>"As this school prints it, such as 1, 1.5 or 10."</small>
        </label>
      </div>
      <label>
        <input type="checkbox" checked={edit @is_home}/>"This is our school, which sends the report"
      </label>
      <ScaleEditor scale={edit @draft.scale}/>
      if not @mistake.is_empty() { <p class="alert danger" role="alert">{@mistake}</p> }
      <footer>
        <button class="primary">"Save school"</button>
        <button type="button" on.click={on.close()}>"Cancel"</button>
      </footer>
    </form>
  </dialog.AlertDialog>
}

view ScaleEditor(edit scale: Scale) {
  <div class="heading">
    <hgroup>
      <h3>"Grading scale"</h3>
      <p>"Under each grade, put the marks that convert to it, such as 90-100 or P, CR."</p>
    </hgroup>
    <menus.Menu>
      view label() { "Common scales" <Icon name={icons.chevron_down}/> }
      for preset in Preset.all {
        <menus.MenuItem on.click={@scale = preset.scale()}>{preset.label}</menus.MenuItem>
      }
    </menus.Menu>
  </div>
  <div class="bands">
    for at, band in @scale.bands key at {
      <label>
        {band.grade.label}
        <input
          aria-label="Marks for {band.grade.label}"
          autocomplete="off"
          value={edit @scale.bands[at].marks}
        />
      </label>
    }
  </div>
}

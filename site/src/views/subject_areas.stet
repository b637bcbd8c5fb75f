// The fifth step, where the counselor puts each course in an area, and sees if she'll graduate.
import extra/data_table
import widgets/toasts
import ../desk
import ../rules/area { Area }
import ../rules/credit { Required, amount_text, read_required }
import ../rules/ledger { gpa_text }
import ../rules/tally { academic_average, tallies_of }
import ./area_figures { figures_of, given_text }
import ./placing { Placing }

pub view SubjectAreas() {
  <Placing/>
  <Requirements/>
  <Standings/>
}

view Requirements() {
  <section class="stack">
    <hgroup>
      <h2>"What graduation requires"</h2>
      <p>
        "Give the credit that your school requires in each area, where 1 is a full-year course. Blank or 0 requires nothing."
      </p>
    </hgroup>
    <div class="card fields">
      for area in Area.all {
        <RequiredField
          area={area}
          saved={desk.record.subjects.required.get(area).map(ticks => amount_text(ticks)) else ""}
        />
      }
    </div>
  </section>
}

fn set_required(area: Area, ticks: Required) {
  desk.change(it => it.subjects.set_required(area, ticks))
}

// A figure is saved only once it's whole, or a refused "1/7" would leave its "1" behind.
view RequiredField(area: Area, saved: Str) {
  var typed: Text? = none
  var is_refused = false

  fn show_saved() { (@typed, @is_refused) = (none, false) }

  task follow_the_record {
    restart on saved

    show_saved()
  }

  fn save(text: Str) {
    ticks = read_required(text) else {
      @is_refused = true

      // He may have left the field for another step.
      toasts.show("“{text}” wasn't saved as the requirement in {area.label}.", kind: :error)
      return
    }

    set_required(area, ticks)
    show_saved()
  }

  <label>
    {area.label}
    <input
      aria-label="Required in {area.label}"
      aria-invalid={@is_refused}
      autocomplete="off"
      value={@typed else saved}
      on.input={@typed = value}
      on.change={save(value)}
    />
    if @is_refused {
      <small class="danger">
        "That can't be read exactly. Give a figure such as 4, 0.5 or 1/3."
      </small>
    }
  </label>
}

view Standings() {
  live tallies = tallies_of(desk.report)
  live figures = figures_of(@tallies)
  live columns = [
    data_table.column("area", "Area", sortable: false),
    data_table.column("required", "Required", sortable: false, numeric: true),
    data_table.column("earned", "Earned", sortable: false, numeric: true),
    data_table.column("in_progress", "In progress", sortable: false, numeric: true),
    data_table.column("average", "Unweighted average", sortable: false, numeric: true),
    data_table.column("standing", "Standing", sortable: false),
  ]
  live table = data_table.table(@figures, one => one.area, @columns)

  <section class="stack standings">
    <hgroup>
      <h2>"Credits by subject"</h2>
      <p>"Being short doesn't stop you from finishing."</p>
    </hgroup>
    if not desk.report.meets(:repeats) or not desk.report.meets(:conversions) {
      <p class="alert warning">
        "These figures are provisional until every course converts and the possible repeats are settled."
      </p>
    }
    <div class="card stack">
      <data_table.Table table={@table} label="Credits by subject"/>
      if given_text(@tallies) is some(given) { <p class="given">{given}</p> }
      <p class="academic">
        "Academic average: {gpa_text(academic_average(desk.report).unweighted())}"
      </p>
    </div>
  </section>
}

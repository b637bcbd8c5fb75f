// Draws which school the student was at in each part of each year.
import ../rules/calendar { year_text }
import ../rules/record { Record }
import ../rules/timeline { timeline_of }

// A school has the same one of six colors wherever it's shown, as the class "school-N".
pub fn color_of(record: Record, school_id: Int) -> Int {
  (record.schools.find_where(school => school.id == school_id) else 0) % 6
}

pub view Attendance(record: Record) {
  timeline = timeline_of(record.lines) else return

  <figure class="timeline" aria-label="When each school was attended">
    <div class="years">
      for year in timeline.first..=timeline.last { <span>{year_text(year)}</span> }
    </div>
    for school in record.schools {
      lines = record.lines.filter(line => line.school_id == school.id)
      <span class="name">{school.name}</span>
      <div class="track school-{color_of(record, school.id)}">
        for at, stretch in timeline.stretches(lines) key at {
          <i style.left="{stretch.left}%" style.width="{stretch.width}%"></i>
        }
      </div>
    }
  </figure>
}

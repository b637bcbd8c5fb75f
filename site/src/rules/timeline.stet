// Lays out when the student was at each school, for views/timeline.stet to draw.
import ./calendar { Term, Year }
import ./transcript { Line }

// An unbroken time at one school, as percentages of the timeline's width.
pub data Stretch { left: F64, width: F64 }

pub data Timeline { first: Year, last: Year }

pub fn timeline_of(lines: [Line]) -> Timeline? {
  years = lines.map(line => line.year)
  Timeline { first: try years.min(), last: try years.max() }
}

pub fn Timeline.stretches(self, lines: [Line]) -> List<Stretch> {
  var spans = List<(Int, Int)>()
  for line in lines.sorted_by(one => one.start_time()) {
    if edit spans.last() is some(span) and line.start_time() <= span.1 {
      span.1 = max(span.1, line.end_time())
    } else {
      spans.push((line.start_time(), line.end_time()))
    }
  }

  origin = @first * Term.summer.to
  length = F64((@last + 1) * Term.summer.to - origin)
  spans.map(((from, to)) => Stretch {
    left: 100.0 * F64(from - origin) / length,
    width: 100.0 * F64(to - from) / length,
  })
}

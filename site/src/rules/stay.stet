// Groups the printed rows by school year and school.
import ./calendar { Year }
import ./printed { PrintedRow, printed_rows }
import ./report { CountedLine, Report }

// One school's part of one school year. A year with a move in it has two.
pub data Stay { year: Year, school_id: Int, rows: List<PrintedRow> }

pub fn Stay.earned(self) -> Int { @rows.sum(row => row.earned()) }

pub fn stays_of(report: Report) -> List<Stay> {
  // The printed table has each of the report's lines once, under its own year and school.
  claim every counted: CountedLine {
    result.sum(stay => stay.rows.sum(one => one.lines.count_of(counted)))
      == report.counted_lines.count_of(counted)
  }

  claim every stay in result {
    every one in stay.rows {
      one.follows_the_rule(report, report.counted_lines) and every counted in one.lines {
        counted.entry.line.year == stay.year and counted.entry.line.school_id == stay.school_id
      }
    }
  }

  var stays = List<Stay>()
  in_order =
    printed_rows(report, report.counted_lines.sorted_by(one => one.entry.line.start_time()))
  for done, printed in in_order {
    invariant every counted: CountedLine {
      stays.sum(stay => stay.rows.sum(one => one.lines.count_of(counted)))
        == in_order[..done].sum(one => one.lines.count_of(counted))
    }

    first = printed.lines[0].entry.line
    (year, school_id) = (first.year, first.school_id)
    match stays.find_where(stay => stay.year == year and stay.school_id == school_id) {
      some(at) => stays[at].rows.push(printed)
      none => stays.push(Stay { year, school_id, rows: [printed] })
    }
  }

  stays
}

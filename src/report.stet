// Words the rows' histories for the owner.
import unicode
import ./history { Row, Visit }
import ./reading { Direction }

const key = "Girths are in cm. x stump, g gap, ? unmeasured, ! doubtful\n"

pub fn text(rows: [Row]) -> Text {
  if rows.all(row => row.visits.is_empty()) { return "No walks are saved yet.\n" }

  var report = ""
  for row in rows {
    report.add("Row {row.number}\n{history_table(row)}")
    for visit in row.visits { report.add(remarks(visit, Direction.usual_for(row.number))) }
    report.add("\n")
  }

  report + key
}

fn history_table(row: Row) -> Text {
  var lines: List<List<Text>> = [["tree"] + row.visits.map(visit => "{visit.year}")]
  for spot in 0..row.spot_count {
    lines.push(["{spot + 1}"] + row.visits.map(visit => cell(visit, spot)))
  }

  unicode.format_table(lines, List.filled(row.visits.size + 1, unicode.Align.right))
}

fn cell(visit: Visit, spot: Size) -> Text {
  mark = visit.reading.mark_at(spot)
  if visit.doubted[spot] { "!{mark}" } else { "{mark}" }
}

// Says what the table can't show.
fn remarks(visit: Visit, usual: Direction) -> Text {
  var remarks = ""
  if visit.reading.direction != usual { remarks.add("{visit.year}: walked the other way\n") }

  unplaced =
    visit.reading.unplaced().map(entry => "{visit.reading.entries[entry]} (entry {entry + 1})")
  if not unplaced.is_empty() {
    remarks.add("{visit.year}: not placed: {unplaced.join(", ")}\n")
  }

  remarks
}

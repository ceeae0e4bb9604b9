// Words the rows' histories for the owner.
import unicode
import ./history { Row, Status, Visit }
import ./reading { Direction }

const key = "Girths are in cm. x stump, g gap, ? unmeasured, ! doubtful\n"

pub fn text(rows: [Row]) -> Text {
  if rows.all(row => row.visits.is_empty()) { return "No walks are saved yet.\n" }

  var report = ""
  for row in rows {
    report.add("Row {row.number}\n{history_table(row)}")
    for visit in row.visits { report.add(remarks(visit, Direction.usual_for(row.number))) }
    report.add("\n")
  }

  "{report}{key}\n{rows_to_walk_again(rows)}"
}

fn history_table(row: Row) -> Text {
  var lines: List<List<Text>> = [["tree"] + row.visits.map(visit => "{visit.year}")]
  for spot in 0..row.spot_count {
    lines.push(["{spot + 1}"] + row.visits.map(visit => cell(visit, spot)))
  }

  unicode.format_table(lines, List.filled(row.visits.size + 1, unicode.Align.right))
}

fn cell(visit: Visit, spot: Size) -> Text {
  mark = visit.reading.mark_at(spot)
  if visit.statuses[spot] == :doubted { "!{mark}" } else { "{mark}" }
}

// Says what the table can't show.
fn remarks(visit: Visit, usual: Direction) -> Text {
  var remarks = ""
  if visit.reading.direction != usual { remarks.add("{visit.year}: walked the other way\n") }

  unplaced =
    visit.reading.unplaced().map(entry => "{visit.reading.entries[entry]} (entry {entry + 1})")
  if not unplaced.is_empty() {
    remarks.add("{visit.year}: not placed: {unplaced.join(", ")}\n")
  }

  remarks
}

// Only the latest walk counts, since it's too late to measure an earlier year again.
fn rows_to_walk_again(rows: [Row]) -> Text {
  var lines = ""
  for row in rows {
    latest = row.visits.last() else continue
    reasons = reasons_to_walk_again(latest)
    if not reasons.is_empty() { lines.add("  row {row.number}: {reasons.join("; ")}\n") }
  }

  if lines.is_empty() { "No row needs walking again.\n" } else { "Worth walking again:\n{lines}" }
}

fn reasons_to_walk_again(visit: Visit) -> List<Text> {
  entries = visit.reading.entries
  if entries.is_empty() and visit.statuses.has(:missed) { return ["not walked"] }

  var reasons = List<Text>()
  if trees_with(visit, :missed) is some(trees) { reasons.push("{trees} unmeasured") }

  if visit.may_be_reversed {
    reasons.push("may have been walked the other way")
  } else if trees_with(visit, :doubted) is some(trees) {
    reasons.push("unlikely growth at {trees}")
  }

  unplaced = visit.reading.unplaced().count(entry => entries[entry] is :girth(_))
  if unplaced > 0 {
    reasons.push("{unplaced.with_noun("size", "sizes")} not placed")
  }

  reasons
}

// Names the trees that have a status, as in "trees 2, 5", or returns none if there aren't any.
fn trees_with(visit: Visit, wanted: Status) -> Text? {
  var numbers = List<Text>()
  for spot, status in visit.statuses {
    if status == wanted { numbers.push("{spot + 1}") }
  }

  if numbers.is_empty() { return none }
  "{if numbers.size == 1 { "tree" } else { "trees" }} {numbers.join(", ")}"
}

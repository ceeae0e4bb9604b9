// Words the rows' histories for the owner.
part wording

import unicode
import ./carrying
import ./history { Row, Visit }
import ./reading { Direction }
import ./rules
import ./statuses { Status }
import ./stretches
import ./tally { Mark }

const key = "Girths are in cm. x stump, g gap, ? unmeasured, ! doubtful\n"

pub fn text(rows: [Row]) -> Text {
  // **Every row, every walk and every entry that fits no tree is printed.**
  claim if rows.any(row => not row.visits.is_empty()) {
    result == rows.flat_map(row => section_for(row)) + key + "\n" + rows_to_walk_again(rows)
  }

  if rows.all(row => row.visits.is_empty()) { return "No walks are saved yet.\n" }

  var report = ""
  for at, row in rows {
    invariant report == rows[..at].flat_map(done => section_for(done))

    report.add(section(row))
  }

  "{report}{key}\n{rows_to_walk_again(rows)}"
}

fn section(row: Row) -> Text {
  claim result == section_for(row)

  var section = "Row {row.number}\n{lay_out(table_lines(row))}"
  for visit in row.visits { section.add(remarks(visit, Direction.usual_for(row.number))) }

  "{section}\n"
}

// Nothing is proved of how the library spaces the cells.
fn lay_out(lines: [List<Text>]) -> Text {
  require not lines.is_empty()

  unicode.format_table(lines, lines[0].map(_ => unicode.Align.right))
}

fn table_lines(row: Row) -> List<List<Text>> {
  claim is_table_of(result, row)

  columns = List.filled_by(row.visits.size, at => carrying.column(row, at))
  var lines: List<List<Text>> = [["tree"] + row.visits.map(visit => "{visit.year}")]
  for spot in 0..row.spot_count {
    cells =
      List.filled_by(columns.size, at => cell(columns[at][spot], row.visits[at].statuses[spot]))
    lines.push(["{spot + 1}"] + cells)
  }

  lines
}

fn cell(mark: Mark, status: Status) -> Text {
  if status is :doubted(_) { "!{mark}" } else { "{mark}" }
}

// Says what the table can't show.
fn remarks(visit: Visit, usual: Direction) -> Text {
  claim result == remarks_on(visit, usual)

  var remarks = ""
  if visit.reading.direction != usual { remarks.add("{visit.year}: walked the other way\n") }

  unplaced =
    visit.reading.unplaced().map(entry => "{visit.reading.entries[entry]} (entry {entry + 1})")
  if not unplaced.is_empty() {
    remarks.add("{visit.year}: not placed: {unplaced.join(", ")}\n")
  }

  checked = checked_trees(visit)
  if not checked.is_empty() { remarks.add("{visit.year}: checked: {checked.join(", ")}\n") }

  remarks
}

// Names each tree that has a check, with whichever of its check and its entry isn't in the table.
fn checked_trees(visit: Visit) -> List<Text> {
  claim result == listed_checks(visit)

  var trees = List<Text>()
  for spot, check in visit.checks {
    match check {
      :unchecked => {}
      :placed(_, _) => trees.push("tree {spot + 1} (was {visit.reading.mark_at(spot)})")
      :not_placed(mark) => trees.push("tree {spot + 1} ({mark} not placed)")
    }
  }

  trees
}

// Only the latest walk counts, since it's too late to measure an earlier year again.
fn rows_to_walk_again(rows: [Row]) -> Text {
  // **Just the rows that are worth walking again are listed.**
  spec listed = rows.filter(row => is_worth_walking(row))
  claim if listed.is_empty() {
    result == "No row needs walking again.\n"
  } else {
    result == "Worth walking again:\n" + listed.flat_map(row => line_for(row))
  }

  var lines = ""
  for at, row in rows {
    invariant lines
      == rows[..at].filter(done => is_worth_walking(done)).flat_map(done => line_for(done))
    invariant lines.is_empty() == rows[..at].filter(done => is_worth_walking(done)).is_empty()

    latest = row.visits.last() else continue
    reasons = reasons_to_walk_again(latest)
    if not reasons.is_empty() { lines.add("  row {row.number}: {reasons.join("; ")}\n") }
  }

  if lines.is_empty() { "No row needs walking again.\n" } else { "Worth walking again:\n{lines}" }
}

fn reasons_to_walk_again(visit: Visit) -> List<Text> {
  claim result.is_empty() != calls_for_another_walk(visit)

  if visit.reading.entries.is_empty() and visit.pairs.is_empty() and visit.statuses.has(:missed) {
    return ["not walked"]
  }

  var reasons = List<Text>()
  if trees_with(visit, status => status == :missed) is some(trees) {
    reasons.push("{trees} unmeasured")
  }

  if visit.may_be_reversed and doubts_unchecked_entry(visit) {
    reasons.push("may have been walked the other way")
  } else if trees_with(visit, is_unlikely) is some(trees) {
    reasons.push("unlikely growth at {trees}")
  }

  unplaced = stretches.unsettled_sizes(visit) + visit.checks.count(check => check is :not_placed(_))
  if unplaced > 0 {
    reasons.push("{unplaced.with_noun("size", "sizes")} not placed")
  }

  if trees_with(visit, may_be_stump) is some(trees) {
    reasons.push("possible stump last year at {trees}")
  }

  reasons
}

fn doubts_unchecked_entry(visit: Visit) -> Bool {
  for spot, check in visit.checks {
    if check is not :placed(_, _) and visit.statuses[spot] is :doubted(_) { return true }
  }

  false
}

fn is_unlikely(status: Status) -> Bool { status is :doubted(doubt) and doubt.is_unlikely }
fn may_be_stump(status: Status) -> Bool { status is :doubted(doubt) and doubt.may_be_stump }

// Names the trees that have a status, as in "trees 2, 5", or returns none if there aren't any.
fn trees_with(visit: Visit, is_wanted: pure fn(Status) -> Bool) -> Text? {
  claim (result is not none) == visit.statuses.any(is_wanted)

  var numbers = List<Text>()
  for spot, status in visit.statuses {
    if is_wanted(status) { numbers.push("{spot + 1}") }
  }

  if numbers.is_empty() { return none }
  "{if numbers.size == 1 { "tree" } else { "trees" }} {numbers.join(", ")}"
}

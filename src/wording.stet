// What the report has to say, for its claims. These share no code with the report.
part of report

spec fn spelling(mark: Mark) -> [u8] {
  match mark {
    :girth(girth) => signed_decimal(girth)
    :stump => "x"
    :gap => "g"
    :unmeasured => "?"
  }
}

// Each entry that no tree was given, with its place in the walk.
spec fn listed_entries(visit: Visit) -> [[u8]] {
  entries = visit.reading.entries
  range_list(0, entries.size)
    .filter(entry => not visit.reading.matches.has(entry))
    .map(entry => spelling(entries[entry]) + " (entry " + signed_decimal(entry + 1) + ")")
}

// A check is listed with what the walk gave its tree, or else as not placed.
spec fn listed_check(visit: Visit, spot: Int) -> [u8] {
  tree = "tree " + signed_decimal(spot + 1)
  if visit.checks.get(spot) is some(:not_placed(mark)) {
    tree + " (" + spelling(mark) + " not placed)"
  } else {
    tree + " (was " + spelling(rules.walked(visit, spot)) + ")"
  }
}

spec fn listed_checks(visit: Visit) -> [[u8]] {
  range_list(0, visit.checks.size)
    .filter(spot => visit.checks.get(spot) != some(:unchecked))
    .map(spot => listed_check(visit, spot))
}

spec fn remark_of(visit: Visit, label: [u8], items: [[u8]]) -> [u8] {
  if items.is_empty() { [] } else { signed_decimal(visit.year) + label + items.join(", ") + "\n" }
}

spec fn remarks_on(visit: Visit, usual: Direction) -> [u8] {
  turned: [u8] = if visit.reading.direction == usual {
    []
  } else {
    signed_decimal(visit.year) + ": walked the other way\n"
  }

  turned
    + remark_of(visit, ": not placed: ", listed_entries(visit))
    + remark_of(visit, ": checked: ", listed_checks(visit))
}

spec fn cell_for(visits: [Visit], at: Int, spot: Int) -> [u8] {
  doubt: [u8] = if visits.get(at) is some(visit) and rules.is_doubted(visit, spot) {
    "!"
  } else {
    ""
  }

  doubt + spelling(rules.printed(visits, at, spot))
}

// A table has a heading, and then a line for each tree. It has a column for each walk.
spec fn is_table_of(lines: [List<Text>], row: Row) -> Bool {
  lines.size == row.spot_count + 1
    and (every line in lines { line.size == row.visits.size + 1 })
    and lines[0][0] == "tree"
    and (every at, visit in row.visits { lines[0][at + 1] == signed_decimal(visit.year) })
    and every spot in 0..row.spot_count {
      lines[spot + 1][0] == signed_decimal(spot + 1) and every at in 0..row.visits.size {
        lines[spot + 1][at + 1] == cell_for(row.visits, at, spot)
      }
    }
}

spec fn section_for(row: Row) -> [u8] {
  opaque

  remarked = row.visits.flat_map(visit => remarks_on(visit, Direction.usual_for(row.number)))
  "Row " + signed_decimal(row.number) + "\n" + lay_out(table_lines(row)) + remarked + "\n"
}

spec fn calls_for_another_walk(visit: Visit) -> Bool {
  visit.statuses.has(:missed)
    or visit.statuses.any(status => status is :doubted(_))
    or visit.checks.any(check => check is :not_placed(_))
    or has_unsettled_size(visit)
}

spec fn has_unsettled_size(visit: Visit) -> Bool {
  any entry, mark in visit.reading.entries {
    mark is :girth(_)
      and not visit.reading.matches.has(entry)
      and not rules.is_settled(visit, entry)
  }
}

spec fn is_worth_walking(row: Row) -> Bool {
  row.visits.last() is some(latest) and calls_for_another_walk(latest)
}

// The words of the reasons come from the code, and are only tested.
spec fn line_for(row: Row) -> [u8] {
  opaque

  latest = row.visits.last() else return []
  "  row " + signed_decimal(row.number) + ": " + reasons_to_walk_again(latest).join("; ") + "\n"
}

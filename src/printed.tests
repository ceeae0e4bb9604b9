// Reads the printed report as the owner would, and checks it against what was typed. The checks
// share no code with the histories or the report.
import ./book { SavedRow, Walk }
import ./history { Row }
import ./model {
  model_carried, model_is_confirmed, model_is_known_empty, model_is_settled, model_plausible,
  model_possible_stumps,
}
import ./rechecks { Rechecks }
import ./report
import ./woodlots { Coppice, Woodlot }

fn report_on(saved: [SavedRow]) -> Text {
  report.text(List.filled_by(saved.size, index => Row.read(index + 1, saved[index])))
}

// What the report says of one walk. `cells` are from the bottom of the row up.
data Column {
  year: Int,
  cells: List<Text>,
  is_reversed: Bool,
  unplaced: List<Unplaced>,
  checked: List<Checked> = [],
}

data Unplaced { word: Text, entry_number: Int }

// `word` is what the walk gave the tree, or else the check that wasn't placed.
data Checked { tree: Int, word: Text, is_placed: Bool }

fn words_of(line: Str) -> List<Text> { line.words().map(word => "{word}") }

fn number_of(digits: Str) -> Int { digits.to_int() else panic("'{digits}' should be a number") }

// Returns the columns of a row's section, and expects that every line of it is understood.
fn read_section(section: Str, row_number: Int, spot_count: Size) -> List<Column> {
  lines = section.lines()
  expect lines[0] == "Row {row_number}"

  heading = words_of(lines[1])
  expect heading[0] == "tree"
  var columns = heading[1..].map(year => Column {
    year: number_of(year),
    cells: [],
    is_reversed: false,
    unplaced: [],
  })

  for spot in 0..spot_count {
    words = words_of(lines[2 + spot])
    expect words.size == heading.size and words[0] == "{spot + 1}"
    for at in 0..columns.size { columns[at].cells.push(words[at + 1]) }
  }

  for line in lines[2 + spot_count..] {
    (year, some(remark)) = line.cut_text(": ") else panic("'{line}' should be a remark")
    edit column = columns.first_where(each => each.year == number_of(year))
      else panic("{year} should have a column")
    expect column.checked.is_empty()  // That's a year's last remark.
    if remark.strip_prefix("not placed: ") is some(list) {
      for item in list.split_text(", ") { column.unplaced.push(read_unplaced(item)) }
    } else if remark.strip_prefix("checked: ") is some(list) {
      for item in list.split_text(", ") { column.checked.push(read_checked(item)) }
    } else {
      expect remark == "walked the other way"
      column.is_reversed = true
    }
  }

  columns
}

fn read_unplaced(item: Str) -> Unplaced {
  (word, some(rest)) = item.cut_text(" (entry ") else panic("'{item}' should name an entry")
  Unplaced { word, entry_number: number_of(rest.trim_suffix(")")) }
}

fn read_checked(item: Str) -> Checked {
  match item.words().list() {
    ["tree", tree, "(was", word] => Checked {
      tree: number_of(tree),
      word: word.trim_suffix(")"),
      is_placed: true,
    }
    ["tree", tree, word, "not", "placed)"] => Checked {
      tree: number_of(tree),
      word: word.trim_prefix("("),
      is_placed: false,
    }
    else => panic("'{item}' should name a checked tree")
  }
}

// Expects each stump and gap that the model carries over, and puts a ? back in its cell. Any other
// x or g then has to be one that was typed.
fn without_carried(take columns: List<Column>, row: Row) -> List<Column> {
  for at, edit column in columns {
    for spot, edit cell in column.cells {
      mark = model_carried(row, at, spot) else continue
      expect cell == "{mark}"
      cell = "?"
    }
  }

  columns
}

// Just the trees that were named are listed, and each shows its latest check or has it as not
// placed.
fn expect_checks_shown(walk: Walk, column: Column) {
  expect column.checked.map(checked => checked.tree)
    == Set.of(walk.pairs.map(pair => Int(pair.tree))).keys().sorted()

  for checked in column.checked {
    pair = walk.pairs.last_where(each => each.tree == checked.tree) else panic("it was named")
    cell = column.cells[checked.tree - 1].trim_prefix("!")
    expect "{pair.mark}" == if checked.is_placed { cell } else { checked.word[..] }
  }
}

// Each entry is either listed as not placed or given to one tree, and those at trees are in the
// order walked. No unchecked tree shows anything else but a ?.
fn expect_accounted_for(walk: Walk, column: Column, row_number: Int) {
  var typed = words_of(walk.tally)
  for unplaced in reverse column.unplaced {
    expect typed.remove(unplaced.entry_number - 1) == unplaced.word
  }

  var shown = column.cells.map(cell => "{cell.trim_prefix("!")}")
  for checked in column.checked {
    if checked.is_placed { shown[checked.tree - 1] = checked.word }
  }

  if (row_number % 2 == 0) != column.is_reversed { shown.reverse() }
  expect shown.filter(word => word != "?") == typed.filter(word => word != "?")
}

fn expect_no_tree_on_stump(before: Column, after: Column) {
  if after.year != before.year + 1 { return }

  for spot, cell in after.cells {
    if cell.trim_prefix("!").to_int() is some(girth) and girth >= 30 {
      expect before.cells[spot].trim_prefix("!") != "x"
    }
  }
}

fn expect_faithful_report(saved: [SavedRow]) {
  text = report_on(saved)
  sections = text.split_text("\n\n").list()
  expect sections.size == saved.size + 2  // The key and the rows to walk again come last.

  for index, row in saved {
    columns = read_section(sections[index], index + 1, row.spot_count)
    expect columns.map(column => column.year) == row.walks.map(walk => Int(walk.year))
    for at, column in without_carried(columns, Row.read(index + 1, row)) {
      expect_accounted_for(row.walks[at], column, index + 1)
      expect_checks_shown(row.walks[at], column)
      if at > 0 { expect_no_tree_on_stump(columns[at - 1], columns[at]) }
    }
  }
}

test "the report shows each entry once, in order, and nothing that wasn't typed" (lot: Woodlot) {
  expect_faithful_report(lot.saved())
}

test "the report shows each entry of a long row with many years and many strays" {
  walks = List.filled_by(40, age => {
    girths = List.filled_by(120, stop => "{stop * 37 % 101 + 5 * age}")
    strays: List<Text> = List.filled(age, "9000")
    Walk { year: 1990 + age, tally: (girths + strays).join(" ") }
  })

  expect_faithful_report([SavedRow { spot_count: 120, walks }])
}

fn name_trees(numbers: [Text]) -> Text {
  if numbers.size == 1 { "tree {numbers[0]}" } else { "trees {numbers.join(", ")}" }
}

// The table doesn't show why a walk was doubted, so `may_be_reversed` comes from the history.
// Nor does it show why a size was, which entries are settled or which spots are known to be empty.
// Those come from the model.
fn expected_reasons(columns: [Column], row: Row) -> List<Text> {
  latest = columns[columns.size - 1]
  visit = row.visits[columns.size - 1]
  is_plausible = model_plausible(row, visit.year, visit.marks())
  possible_stumps = model_possible_stumps(row, columns.size - 1)

  var missed = List<Text>(), unlikely = List<Text>(), stumps = List<Text>(), reasons = List<Text>()
  for spot, cell in latest.cells {
    if cell == "?" and not model_is_known_empty(row, columns.size, spot) {
      missed.push("{spot + 1}")
    }

    if model_is_confirmed(row, columns.size - 1, spot) { expect not cell.starts_with("!") }
    if possible_stumps.has(spot) {
      expect cell.starts_with("!")
      stumps.push("{spot + 1}")
      if is_plausible[spot] { continue }
    }

    if cell.starts_with("!") { unlikely.push("{spot + 1}") }
  }

  if not missed.is_empty() { reasons.push("{name_trees(missed)} unmeasured") }

  var unchecked = copy latest.cells
  for checked in reverse latest.checked {
    if checked.is_placed { unchecked.remove(checked.tree - 1) }
  }

  if visit.may_be_reversed and unchecked.any(cell => cell != "?") {
    expect unchecked.all(cell => cell == "?" or cell.starts_with("!"))
    reasons.push("may have been walked the other way")
  } else if not unlikely.is_empty() {
    reasons.push("unlikely growth at {name_trees(unlikely)}")
  }

  unsettled = latest.unplaced
    .filter(unplaced => unplaced.word.to_int() is not none)
    .count(unplaced => not model_is_settled(row, columns.size - 1, unplaced.entry_number - 1))
  match unsettled + latest.checked.count(checked => not checked.is_placed) {
    0 => {}
    1 => reasons.push("1 size not placed")
    count => reasons.push("{count} sizes not placed")
  }

  if not stumps.is_empty() {
    reasons.push("possible stump last year at {name_trees(stumps)}")
  }

  reasons
}

fn expect_rows_listed(saved: [SavedRow]) {
  text = report_on(saved)
  sections = text.split_text("\n\n").list()

  var lines = ""
  for index, row in saved {
    columns = read_section(sections[index], index + 1, row.spot_count)
    last = row.walks.size - 1
    worked_out = Row.read(index + 1, row)
    reasons = expected_reasons(without_carried(columns, worked_out), worked_out)
    if reasons.is_empty() { continue }

    is_unvisited = row.walks[last].tally.is_empty() and row.walks[last].pairs.is_empty()
    why = if is_unvisited { "not walked" } else { reasons.join("; ") }
    lines.add("  row {index + 1}: {why}\n")
  }

  expect sections[saved.size + 1]
    == if lines.is_empty() {
      "No row needs walking again.\n"
    } else {
      "Worth walking again:\n{lines}"
    }
}

test "the rows to walk again are just those whose tables show a reason" (lot: Woodlot) {
  expect_rows_listed(lot.saved())
}

test "among unplaced stumps, the report shows all that was typed and lists the right rows" (
  coppice: Coppice,
) {
  expect_faithful_report(coppice.saved())
  expect_rows_listed(coppice.saved())
}

test "with checks, the report shows all that was typed and lists the right rows" (
  lot: Woodlot,
  coppice: Coppice,
  rechecks: Rechecks,
) {
  for saved in [rechecks.added_to(lot.saved()), rechecks.added_to(coppice.saved())] {
    expect_faithful_report(saved)
    expect_rows_listed(saved)
  }
}

test "spots count from the bottom of the row, whichever way it was walked" {
  entries = tally.parse_row("31 99 x")
  expect Reading(entries, :up, [0, none, 2]).marks() == tally.parse_row("31 ? x")
  expect Reading(entries, :down, [0, none, 2]).marks() == tally.parse_row("x ? 31")
}

test "an entry that no spot took is unplaced" {
  expect Reading(tally.parse_row("31 99 x"), :down, [0, none, 2]).unplaced() == [1]
}

expect Direction.usual_for(1) == :up and Direction.usual_for(2) == :down

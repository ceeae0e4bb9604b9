import ./book { SavedRow, Walk }

// The walks are in consecutive years from 2024.
fn row_of(number: Int, spot_count: book.SpotCount, tallies: [Str]) -> Row {
  walks = List.filled_by(tallies.size, index => Walk { year: 2024 + index, tally: tallies[index] })
  Row.read(number, SavedRow { spot_count, walks })
}

expect text([row_of(1, 3, [])]) == "No walks are saved yet.\n"

test "each tree has a line, and each year a column" {
  expect text([row_of(1, 3, ["20 x 60", "25 45 65"]), row_of(2, 2, ["g 43", "g 84"])]) == """
    Row 1
    tree  2024  2025
       1    20    25
       2     x     ?
       3    60    65
    2025: not placed: 45 (entry 2)

    Row 2
    tree  2024  2025
       1    43   !84
       2     g     g

    Girths are in cm. x stump, g gap, ? unmeasured, ! doubtful

    Worth walking again:
      row 1: 1 size not placed
      row 2: unlikely growth at tree 1

    """
}

test "a reversed row is remarked on" {
  expect text([row_of(1, 3, ["20 40 60", "65 45 25"])]).contains("2025: walked the other way\n")
}

fn reasons(spot_count: book.SpotCount, tallies: [Str]) -> Text {
  latest = row_of(1, spot_count, tallies).visits.last() else panic("there's at least one tally")
  reasons_to_walk_again(latest).join("; ")
}

test "a row is worth walking again if a tree has no size that can be trusted" {
  expect reasons(3, ["20 40 60", ""]) == "not walked"
  expect reasons(3, ["20 40 60", "25 65"]) == "tree 2 unmeasured"
  expect reasons(3, ["20 40 60", "? 45 ?"]) == "trees 1, 3 unmeasured"
  expect reasons(3, ["20 40 60", "25 4 65"]) == "unlikely growth at tree 2"
  expect reasons(3, ["20 40"]) == "trees 1, 2, 3 unmeasured; 2 sizes not placed"
  expect reasons(4, ["30 32 34 36", "42 40 38 36"]) == "may have been walked the other way"
}

test "it isn't if every standing tree was measured the last time" {
  expect reasons(3, ["20 40 60", "65 45 25"]) == ""
  expect reasons(4, ["20 x g 60", "25 65"]) == ""
  expect reasons(4, ["20 x x 60", "25 x 65"]) == ""
  expect reasons(2, ["x g", ""]) == ""
  expect reasons(3, ["20 40 60", "25 65", "30 50 70"]) == ""
}

test "a stump from a walk that may have been reversed doesn't excuse a skipped tree" {
  tallies: [Str] = ["30 32 34 36 38", "x 42 40 38 36", "? 41 43 45 47"]
  expect reasons(5, tallies[..2]) == "may have been walked the other way"
  expect reasons(5, tallies) == "tree 1 unmeasured"
}

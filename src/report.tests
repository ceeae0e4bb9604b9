import ./book { SavedRow, Walk }

// The walks are in consecutive years from 2024.
fn row_of(number: Int, spot_count: book.SpotCount, tallies: [Str]) -> Row {
  walks = List.filled_by(tallies.size, index => Walk { year: 2024 + index, tally: tallies[index] })
  Row.read(number, SavedRow { spot_count, walks })
}

expect text([row_of(1, 3, [])]) == "No walks are saved yet.\n"

test "each tree has a line, and each year a column" {
  expect text([row_of(1, 3, ["20 x 60", "25 45 65"]), row_of(2, 2, ["g 43", "g 84"])]) == """
    Row 1
    tree  2024  2025
       1    20    25
       2     x     ?
       3    60    65
    2025: not placed: 45 (entry 2)

    Row 2
    tree  2024  2025
       1    43   !84
       2     g     g

    Girths are in cm. x stump, g gap, ? unmeasured, ! doubtful

    """
}

// The sizes that are doubted because an x wasn't placed the year before.
import ./helpers { column_of, key, last_of, reasons, row_of }
import ./history { Row }
import ./report
import ./tally

test "mature trees are doubted if one of them was last year's stump" {
  expect report.text([row_of(4, ["20 45 45 70", "25 x 75", "30 55 55 80"])]) == """
    Row 1
    tree  2024  2025  2026
       1    20    25    30
       2    45     ?   !55
       3    45     ?   !55
       4    70    75    80
    2025: not placed: x (entry 2)

    {key}
    Worth walking again:
      row 1: possible stump last year at trees 2, 3

    """
}

test "a sprout or a stump leaves room for last year's stump, and an unplaced g needs none" {
  rows = [
    row_of(4, ["60 20 20 90", "65 x 95", "70 29 30 100"]),
    row_of(4, ["90 20 20 60", "95 x 65", "100 30 30 70"], number: 2),
    row_of(4, ["60 20 20 90", "65 x 95", "70 x 30 100"], number: 3),
    row_of(4, ["90 20 20 60", "95 g 65", "100 30 30 70"], number: 4),
  ]

  expect report.text(rows) == """
    Row 1
    tree  2024  2025  2026
       1    60    65    70
       2    20     ?    29
       3    20     ?    30
       4    90    95   100
    2025: not placed: x (entry 2)

    Row 2
    tree  2024  2025  2026
       1    60    65    70
       2    20     ?   !30
       3    20     ?   !30
       4    90    95   100
    2025: not placed: x (entry 2)

    Row 3
    tree  2024  2025  2026
       1    60    65    70
       2    20     ?     x
       3    20     ?    30
       4    90    95   100
    2025: not placed: x (entry 2)

    Row 4
    tree  2024  2025  2026
       1    60    65    70
       2    20     ?    30
       3    20     ?    30
       4    90    95   100
    2025: not placed: g (entry 2)

    {key}
    Worth walking again:
      row 2: possible stump last year at trees 2, 3

    """
}

test "each unplaced stump needs a spot of its own" {
  row = row_of(5, ["20 45 45 45 70", "25 x x 75", "30 55 x 55 80"])
  expect report.text([row]) == """
    Row 1
    tree  2024  2025  2026
       1    20    25    30
       2    45     ?   !55
       3    45     ?     x
       4    45     ?   !55
       5    70    75    80
    2025: not placed: x (entry 2), x (entry 3)

    {key}
    Worth walking again:
      row 1: possible stump last year at trees 2, 4

    """
}

test "a known gap is no room for an unplaced stump, but a known stump is" {
  walk = each("25 x 75", "75 x 25")
  doubted = "30 g !55 !55 80 / possible stump last year at trees 3, 4"
  expect last_of(5, ["20 g 45 45 70", walk, "30 g 55 55 80"]) == doubted
  expect last_of(5, ["20 g 45 45 70", walk, "30 55 55 80"]) == doubted
  expect last_of(5, ["20 x 45 45 70", walk, "30 55 55 80"]) == "30 x 55 55 80"
}

test "what's room for an x goes by its own year's checks, and not the next year's" {
  both = "possible stump last year at trees 3, 4"
  expect reasons(5, ["20 x 45 45 70", "25 x 75 | 2=g", "30 55 55 80"]) == both
  expect reasons(5, ["20 g 45 45 70", "25 x 75 | 2=x", "30 55 55 80"]) == ""
  expect reasons(5, ["20 g 45 45 70", "25 x 75", "30 55 55 80 | 2=x"]) == both
  expect reasons(5, ["20 x 45 45 70", "25 x 75", "30 55 55 80 | 2=g"]) == ""
}

test "a gap that's no longer known to be empty is room for an x" {
  years: [Str] = ["20 g g 45 45 70", "25 4 50 50 75 | 2=g", "30 x 80", "35 g ? 60 60 85"]
  expect reasons(6, years) == "tree 3 unmeasured"
}

test "a stretch follows a reversed walk, and a possible stump may have unlikely growth too" {
  row = row_of(6, ["90 45 45 70 20 33", "38 25 75 x 95", "100 55 155 80 30 43"])
  expect report.text([row]) == """
    Row 1
    tree  2024  2025  2026
       1    90    95   100
       2    45     ?   !55
       3    45     ?  !155
       4    70    75    80
       5    20    25    30
       6    33    38    43
    2025: walked the other way
    2025: not placed: x (entry 4)

    {key}
    Worth walking again:
      row 1: unlikely growth at tree 3; possible stump last year at trees 2, 3

    """
}

test "a stretch runs past a placed ? and to the end of the row, and may have no spots" {
  expect reasons(3, ["20 20 20", "? x", "30 30 30"]) == "possible stump last year at trees 1, 2, 3"
  expect reasons(3, ["45 45 90", "x 95", "55 55 100"]) == "possible stump last year at trees 1, 2"
  expect reasons(3, ["20 45 70", "25 x 50 75", "30 55 80"]) == ""
}

test "an unplaced stump counts only in the very next year" {
  rows = [
    row_of(4, ["20 45 45 70", "25 x 75", "30 55 55 80", "35 60 60 85"]),
    row_of(4, ["70 45 45 20", "75 x 25", "", "85 60 60 35"], number: 2),
  ]

  expect report.text(rows) == """
    Row 1
    tree  2024  2025  2026  2027
       1    20    25    30    35
       2    45     ?   !55    60
       3    45     ?   !55    60
       4    70    75    80    85
    2025: not placed: x (entry 2)

    Row 2
    tree  2024  2025  2026  2027
       1    20    25     ?    35
       2    45     ?     ?    60
       3    45     ?     ?    60
       4    70    75     ?    85
    2025: not placed: x (entry 2)

    {key}
    No row needs walking again.

    """
}

test "an unplaced stump is forgotten after a year with no walk" {
  var row = Row(1, 4)
  row.add_walk(2024, tally.parse_row("20 45 45 70"))
  row.add_walk(2025, tally.parse_row("25 x 75"))
  row.add_walk(2027, tally.parse_row("35 60 60 85"))
  expect row.visits[2].statuses.all(status => status == :clear)
}

test "a possible stump keeps its size in a walk that's reversed or short" {
  expect column_of(5, ["20 45 45 70 99", "25 x 75 104", "109 80 55 55 30"]) == "30 !55 !55 80 109"
  expect column_of(5, ["20 45 45 70 99", "25 x 75 104", "30 55 55 109"]) == "30 !55 !55 ? 109"
}

test "a size may follow from a possible stump's, or from the last undoubted one" {
  tallies: [Str] = ["20 45 45 70", "25 x 75", "30 55 55 80", "35 60 50 85"]
  expect column_of(4, tallies[..3]) == "30 !55 !55 80"
  expect column_of(4, tallies) == "35 60 50 85"
}

test "a possible stump is cleared only by a confirmed size" {
  expect last_of(4, ["20 45 45 70", "25 x 75", "30 55 55 80 | 2=57 3=58"])
    == "30 57 !58 80 / checked: tree 2 (was 55), tree 3 (was 55) / possible stump last year at tree 3"
}

test "an x doubts the next year until it's settled" {
  years: [Str] = ["20 45 45 70 99", "30 55 55 80 109"]
  walk = each("25 x 75 104", "104 75 x 25")
  expect reasons(5, [years[0], "{walk} | 2=50 3=50", years[1]]) == ""
  expect reasons(5, [years[0], "{walk} | 2=50", years[1]])
    == "possible stump last year at trees 2, 3"
  expect reasons(3, ["90 45 45", "95 x | 2=50 3=50", "100 55 55"]) == ""
}

test "a possible stump is the last reason to walk again" {
  expect reasons(3, ["20 45 70", "25 x g 75", "30 55 80"]) == "possible stump last year at tree 2"
  expect reasons(5, ["20 45 45 70 99", "25 x 75 104", "30 55 55 900 80 109"])
    == "1 size not placed; possible stump last year at trees 2, 3"
  expect reasons(4, ["30 32 34 36", "x", "46 44 42 40"])
    == "may have been walked the other way; possible stump last year at trees 1, 2, 3, 4"
}

import ./helpers { reasons, row_of }

expect text([row_of(3, [])]) == "No walks are saved yet.\n"

test "one walk is enough for a report" {
  expect text([row_of(1, ["20"])])
    == "Row 1\ntree  2024\n   1    20\n\n{key}\nNo row needs walking again.\n"
}

test "each tree has a line, and each year a column" {
  expect text([row_of(3, ["20 x 60", "25 45 65"]), row_of(2, ["g 43", "g 84"], number: 2)]) == """
    Row 1
    tree  2024  2025
       1    20    25
       2     x     ?
       3    60    65
    2025: not placed: 45 (entry 2)

    Row 2
    tree  2024  2025
       1    43   !84
       2     g     g

    Girths are in cm. x stump, g gap, ? unmeasured, ! doubtful

    Worth walking again:
      row 1: tree 2 unmeasured; 1 size not placed
      row 2: unlikely growth at tree 1

    """
}

test "a reversed row is remarked on" {
  expect text([row_of(3, ["20 40 60", "65 45 25"])]).contains("2025: walked the other way\n")
}

test "a row isn't said to have been reversed while its direction is in doubt" {
  expect not text([row_of(4, ["30 32 34 36", "41 39 38"])]).contains("the other way")
  expect not text([row_of(4, ["30 60 34 g", "39 65 35"])]).contains("the other way")
}

test "every entry that fits no tree is listed, in an early or a reversed walk too" {
  row = row_of(5, ["20 45 x", "20 45 31 60 38", "43 65 65 36 50 50 25"])
  expect text([row]) == """
    Row 1
    tree  2024  2025  2026
       1     ?    20    25
       2     ?    45    50
       3     ?    31    36
       4     ?    60    65
       5     ?    38    43
    2024: not placed: 20 (entry 1), 45 (entry 2), x (entry 3)
    2026: walked the other way
    2026: not placed: 65 (entry 3), 50 (entry 6)

    {key}
    Worth walking again:
      row 1: 2 sizes not placed

    """
}

test "a row is worth walking again if a tree has no size that can be trusted" {
  expect reasons(3, ["20 40 60", ""]) == "not walked"
  expect reasons(3, ["20 40 60", "25 65"]) == "tree 2 unmeasured"
  expect reasons(3, ["20 40 60", "? 45 ?"]) == "trees 1, 3 unmeasured"
  expect reasons(12, ["1 2 3 4 5 6 7 8 9 ? 11 ?"]) == "trees 10, 12 unmeasured"
  expect reasons(3, ["20 40 60", "25 4 65"]) == "unlikely growth at tree 2"
  expect reasons(3, ["20 40"]) == "trees 1, 2, 3 unmeasured; 2 sizes not placed"
  expect reasons(4, ["30 32 34 36", "42 40 38 36"]) == "may have been walked the other way"
}

test "a row isn't worth walking again if every standing tree was measured the last time" {
  expect reasons(3, ["20 40 60", "65 45 25"]) == ""
  expect reasons(4, ["20 x g 60", "25 65"]) == ""
  expect reasons(4, ["20 x x 60", "25 x 65"]) == ""
  expect reasons(2, ["x g", ""]) == ""
  expect reasons(3, ["20 40 60", "25 65", "30 50 70"]) == ""
}

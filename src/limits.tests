// The walks that README.md gives as limits, which are read as it says.
import ./helpers { last_of, reasons }

test "a ? at a known gap or stump just passes the spot" {
  expect reasons(3, ["20 g 60", "25 ? 65"]) == ""
  expect reasons(3, ["20 x 60", "25 ? 65"]) == ""
}

test "a second reversed walk that follows from the doubted one isn't reported" {
  expect reasons(4, ["30 32 34 36", "42 40 38 36", "48 46 44 42"]) == ""
}

test "each year with a ? at a gap is a year for a seedling to grow in" {
  years: [Str] = ["70 g 110", "75 ? 115", "80 ? 120", "85 ? 125", "90 60 130"]
  expect last_of(3, years) == "90 60 130"
}

test "a size past the end of a full row can't be settled" {
  expect reasons(3, ["20 45 70", "25 50 75 140 | 1=25 2=50 3=75"]) == "1 size not placed"
}

test "a faultless walk with one tree just over the limit can be turned round" {
  expect last_of(5, ["33 26 22 36 33", "49 43 30 39 37"]) == "37 39 30 43 49 / walked the other way"
}

test "leaving out a stump can move the sizes of an uneven row" {
  expect last_of(5, ["x 25 36 43 30", "27 36 57 43"]).starts_with("!27 36 ? 57 43")
}

test "beside a mistyped size, a ? that was typed for a gap can go to the next tree" {
  expect last_of(4, ["18 g 25 32", "21 ? 35 310"]).starts_with("21 g ? 35")
}

test "a missed tree can have its neighbour's size, and keeps it when the neighbour is checked" {
  expect last_of(4, ["20 40 44 70", "25 49 75 | 2=49"]) == "25 49 49 75 / checked: tree 2 (was ?)"
}

test "a missed tree can be given its neighbour's x" {
  expect last_of(5, ["20 54 50 60 80", "27 57 x 87"]) == "27 ? 57 x 87 / tree 2 unmeasured"
}

test "a ? that could be either of two empty spots goes to the first" {
  expect last_of(4, ["20 g x 60", "25 ? 65"]) == "25 ? x 65"
}

test "a felled row that isn't walked isn't listed" {
  expect reasons(3, ["40 45 50", "x x x", ""]) == ""
}

test "a slip that's checked twice is confirmed" {
  expect last_of(3, ["20 40 60", "25 65 | 2=450 2=450"]) == "25 450 65 / checked: tree 2 (was ?)"
}

test "a decimal comma makes two entries" { expect last_of(3, ["20 g 60", "25,5 65"]) == "25 5 65" }

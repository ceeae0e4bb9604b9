import ./book { SavedRow, Walk }
import ./helpers { last_of, line_of, row_of }

test "a stump or a gap that was walked past is shown as what it is, year after year" {
  walk = each("25 65", "65 25")
  expect last_of(4, ["20 x g 60", walk]).starts_with("25 x g 65")
  expect last_of(4, ["20 x g 60", walk, "30 70", "35 75"]) == "35 x g 75"
  expect last_of(4, ["x 20 60 g", walk]).starts_with("x 25 65 g")
}

test "a tree that was missed keeps its ?, even if its spot was once empty" {
  expect last_of(4, ["20 g 60 90", "25 65"]) == "25 g 65 ? / tree 4 unmeasured"
  expect last_of(3, ["50 x 90", "55 9 95", "60 100"]) == "60 ? 100 / tree 2 unmeasured"
  expect last_of(3, ["50 g 90", "55 95 | 2=4", "60 100"]) == "60 ? 100 / tree 2 unmeasured"
  expect line_of(row_of(3, ["20 g 60", "25 200 65", "30 70"]), 2) == "g !200 ?"
}

test "a ? that was typed, and a row that wasn't walked, keep their ? for that year alone" {
  year = each("25 ? 65", "25 65 | 2=?", "", " , ", "| 1=25 3=65")
  expect line_of(row_of(3, ["20 g 60", year, "30 70"]), 2) == "g ? g"
}

test "nothing is carried over in the stretch of a size that wasn't placed, settled or not" {
  first = "20 g g 60 x 90"
  why = "trees 2, 3 unmeasured; 1 size not placed"
  expect last_of(6, [first, "25 4 65 95"]) == "25 ? ? 65 x 95 / not placed: 4 (entry 2) / {why}"
  expect last_of(6, [first, "95 65 4 25"])
    == "25 ? ? 65 x 95 / walked the other way / not placed: 4 (entry 3) / {why}"
  expect last_of(6, [first, "25 4 65 95 | 2=4"])
    == "25 4 ? 65 x 95 / not placed: 4 (entry 2) / checked: tree 2 (was ?) / tree 3 unmeasured; 1 size not placed"
  expect last_of(6, [first, "25 4 65 95", "30 70 100"]) == "30 ? ? 70 x 100 / trees 2, 3 unmeasured"
  expect last_of(5, ["20 45 g 45 70", "25 50 75 | 2=50 4=50"])
    == "25 50 ? 50 75 / not placed: 50 (entry 2) / checked: tree 2 (was ?), tree 4 (was ?)"
}

test "a check that wasn't placed leaves a stump known" {
  expect last_of(3, ["20 x 60", "25 65 | 2=50", "30 70"]) == "30 x 70"
}

test "an x or a check that wasn't placed doesn't keep a ?" {
  expect last_of(4, ["20 x x 60", "25 x 65"]) == "25 x x 65 / not placed: x (entry 2)"
  expect last_of(3, ["20 x 60", "25 65 | {each("", "2=?")} 2=50"])
    == "25 x 65 / checked: tree 2 (50 not placed) / 1 size not placed"
}

test "it's the last undoubted entry that's carried over, and a doubted one isn't enough" {
  expect line_of(row_of(5, ["30 32 g 34 36", "42 40 x 38 36", "42 44 46 48"]), 3) == "g !x g"
  expect line_of(row_of(5, ["30 32 ? 34 36", "42 40 x 38 36", "42 44 46 48"]), 3) == "? !x ?"
  expect line_of(row_of(3, ["20 x 60", "25 65 | 2=g", "30 70"]), 2) == "x g g"
}

test "what's carried over is no entry for the remarks, though growth counts from it" {
  years: [Str] = ["50 x g 90", "55 95 | 3=4", "60 20 9 100"]
  expect last_of(4, years[..2]) == "55 x 4 95 / checked: tree 3 (was ?)"
  expect last_of(4, years) == "60 !20 9 100 / unlikely growth at tree 2"
  expect line_of(row_of(4, years), 2) == "x x !20"
}

test "growth from a gap counts from the last year in which it was carried over" {
  years: [Str] = ["20 g 40 60", "25 45 65", "30 50 70", "35 55 75"]
  expect last_of(4, years + ["40 60 60 80"]) == "40 !60 60 80 / unlikely growth at tree 2"
  expect last_of(4, years + ["40 15 60 80"]) == "40 15 60 80"
  expect last_of(4, years + ["40 60 80 | 2=16"]).starts_with("40 !16 60 80")
  expect last_of(4, years + ["40 60 60 80 | 2=60"]) == "40 60 60 80 / checked: tree 2 (was 60)"
}

test "a year in which a gap kept its ? is still a year for a seedling to grow in" {
  years: [Str] = ["70 g 110", "75 115", each("80 ? 120", "", "80 120 | 2=?")]
  expect last_of(3, years + ["85 30 125"]) == "85 30 125"
  expect last_of(3, years + ["85 31 125"]) == "85 !31 125 / unlikely growth at tree 2"
}

test "a size may follow from a sudden one that was doubted, or from the last carried gap" {
  years: [Str] = ["70 g 110", "75 115", "80 120", "85 40 125"]
  girth = each(30, 31, 37, 38)
  expect line_of(row_of(3, years + ["90 {girth} 130"]), 2)
    == "g g g !40 {if girth is 31 | 37 { "!" } else { "" }}{girth}"
}

test "a doubted stump doesn't give a carried gap more years to grow in" {
  years: [Str] = ["30 32 g 34 36", "42 40 x 38 36", "42 44 46 48", "48 50 16 52 54"]
  expect line_of(row_of(5, years), 3) == "g !x g !16"
}

test "a stump keeps its ? in just the year before a mature tree, walked, checked or doubted" {
  expect line_of(row_of(3, ["60 x 90", "65 95", "70 30 100"]), 2) == "x ? !30"
  expect line_of(row_of(3, ["60 x 90", "65 95", "70 100 | 2=30"]), 2) == "x ? !30"
  expect line_of(row_of(3, ["60 x 90", "65 95", "70 100", "75 50 105"]), 2) == "x x ? !50"
  expect line_of(row_of(3, ["60 x 90", "65 95", "70 29 100"]), 2) == "x x !29"
  expect line_of(row_of(3, ["60 g 90", "65 95", "70 30 100"]), 2) == "g g !30"

  walks = [
    Walk { year: 2024, tally: "60 x 90" },
    Walk { year: 2025, tally: "65 95" },
    Walk { year: 2027, tally: "75 30 105" },
  ]

  expect line_of(Row.read(1, SavedRow { spot_count: 3, walks }), 2) == "x x 30"
}

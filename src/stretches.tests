// Settling, and the stumps and gaps that an unplaced size makes missed trees of. The rule on an
// unplaced x is tested in possible_stumps.tests.
import ./helpers { last_of, line_of, reasons, row_of }

test "a size is settled once its own stretch has a check and no missed tree" {
  first = "20 45 45 70 99"
  walk = each("25 50 75 104", "104 75 50 25")
  expect reasons(5, [first, "{walk} | 2=50 3=x"]) == ""
  expect reasons(5, [first, "{walk} | 2=50 3=?"]) == "tree 3 unmeasured; 1 size not placed"
  expect reasons(5, [first, "{walk} | 2=50 3=x 4=?"]) == "tree 4 unmeasured"
}

test "a known gap needn't be checked, but a stretch needs a check that was placed" {
  expect reasons(5, ["20 45 g 45 70", "25 50 75 | 2=50 4=50"]) == ""
  expect reasons(3, ["20 x 70", "25 50 75 | 1=25 3=75"]) == "tree 2 unmeasured; 1 size not placed"
  expect reasons(3, ["20 x 70", "25 50 75 | 2=50"]) == "tree 2 unmeasured; 2 sizes not placed"
  expect reasons(3, ["20 x 70", "25 50 75 | 2=?"]) == "tree 2 unmeasured; 1 size not placed"
  expect reasons(3, ["20 x 70", "25 50 75 | 2=x"]) == ""
}

test "an entry whose stretch has no spots can't be settled, even if a bound is struck out" {
  expect reasons(3, ["20 45 g", "25 140 50 g | 1=25 2=50 3=g"]) == "1 size not placed"
  expect reasons(3, ["20 45 g", "25 50 g 140 900 | 3=?"]) == "2 sizes not placed"
}

test "a stump where a size wasn't placed is a missed tree until it gets an entry" {
  years: [Str] = ["20 x 60", "25 45 65", "30 70"]
  expect last_of(3, years) == "30 ? 70 / tree 2 unmeasured"
  expect line_of(row_of(3, years), 2) == "x ? ?"

  passed = each("35 75", "35 ? 75", "35 75 | 2=?", "")
  expect last_of(3, years + [passed, "40 80"]) == "40 ? 80 / tree 2 unmeasured"
  expect last_of(3, years + [each("35 x 75", "35 75 | 2=x"), "40 80"]) == "40 x 80"
}

test "a stretch with more unplaced sizes than possible trees makes a missed tree of each spot" {
  first = "20 45 g 45 70"
  expect last_of(5, [first, "25 50 75", "30 55 55 80"]) == "30 55 g 55 80"
  expect last_of(4, ["20 g g 60", "25 4 65", "30 70"]) == "30 ? ? 70 / trees 2, 3 unmeasured"
  expect last_of(4, ["20 g g 60", "25 4 65 | 2=g", "30 70"]) == "30 g ? 70 / tree 3 unmeasured"
}

test "a gap that an unplaced size made a missed tree of is room for the next year's size" {
  years: [Str] = ["50 g g g 90", "55 4 95 | 4=g", "60 9 100", "65 105"]
  expect last_of(5, years[..3]).ends_with("trees 2, 3 unmeasured; 1 size not placed")
  expect last_of(5, years) == "65 ? ? g 105 / trees 2, 3 unmeasured"
}

// Which sizes are doubted, and what a doubt does to later years.
import ./helpers { column_of, reasons }

test "a mistyped size is kept and doubted, and doesn't spoil the next year" {
  expect column_of(3, ["20 43 60", "25 84 65"]) == "25 !84 65"
  expect column_of(3, ["20 43 60", "25 84 65", "30 53 70"]) == "30 53 70"
}

test "a mistake in the first walk is outvoted by the next two" {
  expect column_of(3, ["20 84 60", "25 53 65"]) == "25 !53 65"
  expect column_of(3, ["20 84 60", "25 53 65", "30 58 70"]) == "30 58 70"
}

test "a stump that was entered by mistake doesn't hide the tree for good" {
  expect column_of(3, ["20 x 60", "25 45 65", "30 50 70"]) == "30 !50 70"
  expect column_of(3, ["20 x 60", "25 45 65", "30 50 70", "35 55 75"]) == "35 55 75"
}

test "a complete walk that fits better reversed is doubted, and doesn't spoil the next year" {
  expect column_of(4, ["30 32 34 36", "42 40 38 36"]) == "!42 !40 !38 !36"
  expect column_of(4, ["30 32 34 36", "42 40 38 36", "39 41 43 45"]) == "39 41 43 45"
}

test "a complete walk isn't doubted if it fits only a little better reversed" {
  expect column_of(3, ["30 32 34", "40 38 36"]) == "40 38 36"
  expect column_of(3, ["30 32 35", "41 38 36"]) == "!41 !38 !36"
}

test "a stump from a walk that may have been reversed doesn't excuse a skipped tree" {
  tallies: [Str] = ["30 32 34 36 38", "x 42 40 38 36", "? 41 43 45 47"]
  expect reasons(5, tallies[..2]) == "may have been walked the other way"
  expect reasons(5, tallies) == "tree 1 unmeasured"
}

test "a doubted stump doesn't excuse a skipped tree, even as the spot's only entry" {
  tallies: [Str] = ["? 32 34 36 38", "x 42 40 38 36", "? 41 43 45 47"]
  expect reasons(5, tallies[..2]) == "may have been walked the other way"
  expect reasons(5, tallies) == "tree 1 unmeasured"
}

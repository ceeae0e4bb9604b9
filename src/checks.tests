import ./helpers { last_of }

test "a checked tree shows its latest check, and the last remark has what the walk gave it" {
  expect last_of(3, ["20 45 70", "75 25 | 3=x 2=60 2=50"])
    == "25 50 x / walked the other way / checked: tree 2 (was ?), tree 3 (was 75)"
}

test "a check doesn't help to place its own year's walk" {
  expect last_of(4, ["20 45 45 70", "25 50 75 | 2=x"])
    == "25 x ? 75 / not placed: 50 (entry 2) / checked: tree 2 (was ?) / tree 3 unmeasured; 1 size not placed"
}

test "later walks are lined up with a check" {
  expect last_of(3, ["| 1=20 2=45 3=70", "25 75"]) == "25 ? 75 / tree 2 unmeasured"
  expect last_of(3, ["20 45 70 | 2=g", "25 75"]) == "25 g 75"
}

test "a ? strikes out an entry" {
  expect last_of(2, ["20 45", "25 99 | 2=?"])
    == "25 ? / checked: tree 2 (was 99) / tree 2 unmeasured"
  expect last_of(2, ["20 g", "25 99 | 2=?"]) == "25 ? / checked: tree 2 (was 99)"
  expect last_of(2, ["20 x | 2=?", "25 50"]) == "25 50"
}

test "a mature check isn't placed on last year's stump, and the walk's entry stays" {
  expect last_of(2, ["20 x", "25 9 | 2=12 2=30"])
    == "25 9 / checked: tree 2 (30 not placed) / 1 size not placed"
  expect last_of(2, ["20 x", "25 9 | 2=29"])
    == "25 !29 / checked: tree 2 (was 9) / unlikely growth at tree 2"
  expect last_of(2, ["20 x", "25 ?", "30 ? | 2=30"]) == "30 30 / checked: tree 2 (was ?)"
}

test "a checked stump rules out next year's mature tree, walked or checked" {
  expect last_of(2, ["20 45 | 2=x", "25 50 | 2=50"])
    == "25 ? / not placed: 50 (entry 2) / checked: tree 2 (50 not placed) / tree 2 unmeasured; 2 sizes not placed"
}

test "the limit on growth comes from what the table shows" {
  expect last_of(2, ["20 45", "38 ?"]) == "!38 ? / tree 2 unmeasured; unlikely growth at tree 1"
  expect last_of(2, ["20 45", "38 ? | 2=63"]) == "38 63 / checked: tree 2 (was ?)"
  expect last_of(2, ["20 45", "38 63 | 2=x"])
    == "!38 x / checked: tree 2 (was 63) / unlikely growth at tree 1"
}

test "a row with a check isn't said not to have been walked" {
  expect last_of(2, ["20 45", "| 1=?"]) == "? ? / checked: tree 1 (was ?) / trees 1, 2 unmeasured"
  expect last_of(2, ["20 x", "| 2=50"])
    == "? ? / checked: tree 2 (50 not placed) / tree 1 unmeasured; 1 size not placed"
  expect last_of(2, ["20 45 | 1=21", ""]) == "? ? / not walked"
}

// Whether tree 2 gets a ! for a size that's far below last year's.
fn is_doubted(year: Str) -> Bool { last_of(3, ["20 60 90", year]).contains("!") }

test "a size is confirmed within 2 cm of the walk's, or of the check that it replaced" {
  girth = each(47..=53)
  expect is_doubted("25 50 95 | 2={girth}") == (girth is 47 | 53)
  expect is_doubted("25 ? 95 | 2=50 2={girth}") == (girth is 47 | 53)
}

test "a check isn't confirmed by another tree's, or by one before the check that it replaced" {
  expect is_doubted("25 ? 95 | 2=50 2={each("40", "?", "x")} 2=50")
  expect is_doubted("25 ? 95 | 1=50 2=50 1=25")
  expect not is_doubted("25 50 95 | 2=40 2=50")
}

test "a check that wasn't placed can confirm the next, but not the walk's size" {
  expect last_of(2, ["20 x", "25 ? | 2=30 2=29"]) == "25 29 / checked: tree 2 (was ?)"
  expect last_of(2, ["20 x", "25 29 | 2=30"])
    == "25 !29 / checked: tree 2 (30 not placed) / unlikely growth at tree 2; 1 size not placed"
}

test "the next year follows from a confirmed size alone" {
  expect last_of(3, ["20 60 90", "25 50 95 | 2=50", "30 70 100"])
    == "30 !70 100 / unlikely growth at tree 2"
}

test "a walk may have been reversed only while one of its doubted entries is unchecked" {
  first = "30 32 34 36 38"
  expect last_of(5, [first, "? 42 40 38 36 | 2=38 3=40 4=42"])
    .ends_with("/ tree 1 unmeasured; may have been walked the other way")
  expect last_of(5, [first, "? 42 40 38 36 | 2=38 3=40 4=42 5=44"]).ends_with("/ tree 1 unmeasured")
  expect last_of(5, [first, "? 42 40 38 36 | 1=36 2=38 3=40 4=42 5=99"])
    .ends_with("/ unlikely growth at tree 5")
}

test "while a walk may have been reversed, that reason covers a checked tree's unlikely growth" {
  expect last_of(4, ["30 32 34 36", "42 40 38 36 | 1=36 2=99"])
    == "36 !99 !38 !36 / checked: tree 1 (was 42), tree 2 (was 40) / may have been walked the other way"
}

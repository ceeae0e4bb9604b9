import ./book { SavedRow, Walk }
import ./helpers { column_of, key, row_of, seen }
import ./history { Row }
import ./report

// Returns the smallest and the largest plausible girths.
fn plausible_range(past: Past, limit: Limit = 15) -> (Int?, Int?) {
  var girths = List<Int>()
  for girth in 0..200 {
    if past.is_plausible(:girth(girth), limit) { girths.push(girth) }
  }

  (girths.first(), girths.last())
}

test "a tree may read a little short, and grows by a limited amount each year" {
  expect plausible_range(seen(:girth(40))) == (38, 55)
  expect plausible_range(seen(:girth(40), 3)) == (38, 85)
  expect plausible_range(seen(:girth(40), 3), 24) == (38, 112)
}

test "a sprout or a seedling starts small" {
  mark = each(Mark.stump, Mark.gap)
  expect plausible_range(seen(mark)) == (0, 15)
  expect plausible_range(seen(mark, 4)) == (0, 60)
  expect plausible_range(seen(mark), 24) == (0, 24)
}

test "even the highest limit doesn't make a mature tree of last year's stump" {
  expect plausible_range(seen(:gap), 30) == (0, 30)
  expect plausible_range(seen(:stump), 30) == (0, 29)
}

test "only a mature tree on last year's stump is ruled out" {
  expect seen(:stump).rules_out(:girth(30))
  expect not seen(:stump).rules_out(:girth(29))
  expect not seen(:stump, 2).rules_out(:girth(30))
  expect not seen(:gap).rules_out(:girth(30))
}

test "a size may follow from a doubted one, or from the one before it" {
  past = Past {
    sightings: [
      Sighting { years_ago: 2, mark: :girth(84) },
      Sighting { years_ago: 1, mark: :girth(52) },
    ],
  }

  expect past.is_plausible(:girth(57), 15) and past.is_plausible(:girth(90), 15)
  expect not past.is_plausible(:girth(75), 15)
}

test "anything is plausible at a spot that was never seen" (mark: Mark, limit: Limit) {
  expect Past {}.is_plausible(mark, limit)
}

test "any spot may turn out to be a stump or a gap, or be passed with a ?" (
  past: Past,
  limit: Limit,
) {
  expect [Mark.stump, :gap, :unmeasured].all(mark => past.is_plausible(mark, limit))
}

test limit_of_gains {
  []                                   => 15
  [12]                                 => 15
  [7, 7]                               => 15
  [8, 8]                               => 16
  [14, 9]                              => 18
  [90, 9, 11]                          => 22
  [16, 16]                             => 30
  [Int.max_value(), Int.max_value()]   => 30
  [-Int.max_value(), -Int.max_value()] => 15
}

// The limit is twice this spot's gain, or 15 if it has none.
fn limit_beside_fast_tree(past: Past, mark: Mark) -> Limit {
  limit_of_walk([past, seen(:girth(20))], [mark, :girth(45)])
}

test "a gain is from a tree's latest size, and is rounded down to a year" {
  trusted = Sighting { years_ago: 3, mark: :girth(20) }
  expect limit_beside_fast_tree(Past { sightings: [trusted] }, :girth(52)) == 20

  doubted = Sighting { years_ago: 1, mark: :girth(43) }
  expect limit_beside_fast_tree(Past { sightings: [doubted, trusted] }, :girth(52)) == 18

  felled = Sighting { years_ago: 1, mark: :stump }
  expect limit_beside_fast_tree(Past { sightings: [felled, trusted] }, :girth(52)) == 15
}

test "growth is judged over all the years since a tree was measured" {
  expect column_of(2, ["20 40", "25 ?", "30 70"]) == "30 70"
  expect column_of(2, ["20 40", "25 ?", "30 71"]) == "30 !71"
}

test "growth is doubted above twice the lower middle gain, and always above 30 cm a year" {
  expect column_of(6, ["20 60 35 80 50 100", "28 69 44 90 68 119"]) == "28 69 44 90 68 !119"
  expect column_of(5, ["20 70 40 100 55", "38 88 58 130 86"]) == "38 88 58 130 !86"
}

test "a stump may sprout, but isn't a mature tree the next year" {
  expect column_of(3, ["20 x 60", "25 9 65"]) == "25 9 65"
  expect column_of(3, ["20 x 60", "25 45 65"]) == "25 ? 65"
}

test "a faultless walk of fast-growing trees is shown as it was typed" {
  row = row_of(6, ["14 19 22 26 17 24", "31 36 38 43 34 41", "47 53 55 60 50 58"])
  expect report.text([row]) == """
    Row 1
    tree  2024  2025  2026
       1    14    31    47
       2    19    36    53
       3    22    38    55
       4    26    43    60
       5    17    34    50
       6    24    41    58

    {key}
    No row needs walking again.

    """
}

test "each row has its own limit, and a fast one that was reversed is turned round" {
  slow = row_of(4, ["20 45 31 60", "25 50 48 65"])
  fast = row_of(5, ["20 45 31 60 38", "56 78 49 63 38"], number: 2)
  expect report.text([slow, fast]) == """
    Row 1
    tree  2024  2025
       1    20    25
       2    45    50
       3    31   !48
       4    60    65

    Row 2
    tree  2024  2025
       1    38    56
       2    60    78
       3    31    49
       4    45    63
       5    20    38
    2025: walked the other way

    {key}
    Worth walking again:
      row 1: unlikely growth at tree 3

    """
}

test "a stump in a fast row may have a large sprout, but not a mature tree" {
  sprouted = row_of(5, ["20 x 31 60 38", "38 29 49 78 56"])
  mature = row_of(5, ["20 x 31 60 38", "38 30 49 78 56"], number: 2)
  expect report.text([sprouted, mature]) == """
    Row 1
    tree  2024  2025
       1    20    38
       2     x    29
       3    31    49
       4    60    78
       5    38    56

    Row 2
    tree  2024  2025
       1    38    56
       2    60    78
       3    31    49
       4     x     ?
       5    20    38
    2025: not placed: 30 (entry 2)

    {key}
    Worth walking again:
      row 2: tree 4 unmeasured; 1 size not placed

    """
}

test "a gain is spread over the years between two walks" {
  saved = SavedRow {
    spot_count: 3,
    walks: [Walk { year: 2022, tally: "20 45 31" }, Walk { year: 2024, tally: "56 82 66" }],
  }

  expect report.text([Row.read(1, saved)]) == """
    Row 1
    tree  2022  2024
       1    20    56
       2    45    82
       3    31    66

    {key}
    No row needs walking again.

    """
}

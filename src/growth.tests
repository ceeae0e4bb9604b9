import ./helpers { seen }

// Returns the smallest and the largest plausible girths.
fn plausible_range(past: Past, limit: Limit = 15) -> (Int?, Int?) {
  var girths = List<Int>()
  for girth in 0..200 {
    if past.is_plausible(:girth(girth), limit) { girths.push(girth) }
  }

  (girths.first(), girths.last())
}

test "a tree may read a little short, and grows by a limited amount each year" {
  expect plausible_range(seen(:girth(40))) == (38, 55)
  expect plausible_range(seen(:girth(40), 3)) == (38, 85)
  expect plausible_range(seen(:girth(40), 3), 24) == (38, 112)
}

test "a sprout or a seedling starts small" {
  mark = each(Mark.stump, Mark.gap)
  expect plausible_range(seen(mark)) == (0, 15)
  expect plausible_range(seen(mark, 4)) == (0, 60)
  expect plausible_range(seen(mark), 24) == (0, 24)
}

test "even the highest limit doesn't make a mature tree of last year's stump" {
  expect plausible_range(seen(:gap), 30) == (0, 30)
  expect plausible_range(seen(:stump), 30) == (0, 29)
}

test "only a mature tree on last year's stump is ruled out" {
  expect seen(:stump).rules_out(:girth(30))
  expect not seen(:stump).rules_out(:girth(29))
  expect not seen(:stump, 2).rules_out(:girth(30))
  expect not seen(:gap).rules_out(:girth(30))
}

test "a size may follow from a doubted one, or from the one before it" {
  past = Past {
    sightings: [
      Sighting { years_ago: 2, mark: :girth(84) },
      Sighting { years_ago: 1, mark: :girth(52) },
    ],
  }

  expect past.is_plausible(:girth(57), 15) and past.is_plausible(:girth(90), 15)
  expect not past.is_plausible(:girth(75), 15)
}

test "anything is plausible at a spot that was never seen" (mark: Mark, limit: Limit) {
  expect Past {}.is_plausible(mark, limit)
}

test "any spot may turn out to be a stump or a gap, or be passed with a ?" (
  past: Past,
  limit: Limit,
) {
  expect [Mark.stump, :gap, :unmeasured].all(mark => past.is_plausible(mark, limit))
}

test limit_of_gains {
  []                                   => 15
  [12]                                 => 15
  [7, 7]                               => 15
  [8, 8]                               => 16
  [14, 9]                              => 18
  [90, 9, 11]                          => 22
  [16, 16]                             => 30
  [Int.max_value(), Int.max_value()]   => 30
  [-Int.max_value(), -Int.max_value()] => 15
}

// The limit is twice this spot's gain, or 15 if it has none.
fn limit_beside_fast_tree(past: Past, mark: Mark) -> Limit {
  limit_of_walk([past, seen(:girth(20))], [mark, :girth(45)])
}

test "a gain is from a tree's latest size, and is rounded down to a year" {
  trusted = Sighting { years_ago: 3, mark: :girth(20) }
  expect limit_beside_fast_tree(Past { sightings: [trusted] }, :girth(52)) == 20

  doubted = Sighting { years_ago: 1, mark: :girth(43) }
  expect limit_beside_fast_tree(Past { sightings: [doubted, trusted] }, :girth(52)) == 18

  felled = Sighting { years_ago: 1, mark: :stump }
  expect limit_beside_fast_tree(Past { sightings: [felled, trusted] }, :girth(52)) == 15
}

fn seen(mark: Mark, years_ago: YearsAgo = 1) -> Past {
  Past {
    was_stump_last_year: mark == :stump and years_ago == 1,
    sightings: [Sighting { years_ago, mark }],
  }
}

// Returns the smallest and the largest plausible girths.
fn plausible_range(past: Past) -> (Int?, Int?) {
  var girths = List<Int>()
  for girth in 0..200 {
    if past.is_plausible(:girth(girth)) { girths.push(girth) }
  }

  (girths.first(), girths.last())
}

test "a tree may read a little short, and grows by a limited amount each year" {
  expect plausible_range(seen(:girth(40))) == (38, 55)
  expect plausible_range(seen(:girth(40), 3)) == (38, 85)
}

test "a sprout or a seedling starts small" {
  mark = each(Mark.stump, Mark.gap)
  expect plausible_range(seen(mark)) == (0, 15)
  expect plausible_range(seen(mark, 4)) == (0, 60)
}

test "only a mature tree on last year's stump is ruled out" {
  expect seen(:stump).rules_out(:girth(30))
  expect not seen(:stump).rules_out(:girth(29))
  expect not seen(:stump, 2).rules_out(:girth(30))
  expect not seen(:gap).rules_out(:girth(30))
}

test "a size may follow from a doubted one, or from the one before it" {
  past = Past {
    sightings: [
      Sighting { years_ago: 2, mark: :girth(84) },
      Sighting { years_ago: 1, mark: :girth(52) },
    ],
  }

  expect past.is_plausible(:girth(57)) and past.is_plausible(:girth(90))
  expect not past.is_plausible(:girth(75))
}

test "anything is plausible at a spot that was never seen" (mark: Mark) {
  expect Past {}.is_plausible(mark)
}

test "any spot may turn out to be a stump or a gap, or be skipped" (past: Past) {
  expect past.is_plausible(:stump) and past.is_plausible(:gap) and past.is_plausible(:unmeasured)
}

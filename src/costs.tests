import ./helpers { seen }

fn cost_of(past: Past, mark: Mark, pace: Pace) -> Cost {
  pair(past, mark, pace) else panic("only a stump rules anything out")
}

test "a size costs more the further it is from the row's pace" {
  pace = Pace { gain: 6, limit: 15 }
  costs = [46, 45, 49, 55, 56].map(girth => cost_of(seen(:girth(40)), :girth(girth), pace))
  expect costs == [0, 5, 15, 45, implausible]
}

test "a known gap or stump is much likelier to be passed than a tree is" {
  expect skip(seen(each(Mark.gap, Mark.stump))) + margin <= skip(seen(:girth(40)))
  expect skip(Past {}) == skip(seen(:girth(40)))
}

test "a plausible mark is always cheaper than one that isn't" (past: Past, mark: Mark, pace: Pace) {
  if pair(past, mark, pace) is some(cost) {
    expect (cost < implausible) == past.is_plausible(mark, pace.limit)
  }
}

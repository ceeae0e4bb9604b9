import ./helpers { seen }

// These are close enough together to be mistaken for each other.
table Sample | mark: Mark {
  sprout     | :girth(8)
  small      | :girth(30)
  medium     | :girth(34)
  large      | :girth(40)
  stump      | :stump
  gap        | :gap
  unmeasured | :unmeasured
}

type Samples = List<Sample> where it.size <= 5

// Lists every way to give entries to stops without crossing.
fn all_alignments(stop_count: Size, entry_count: Size) -> List<Matches> {
  if stop_count == 0 { return [[]] }

  var found = List<Matches>()
  for earlier in all_alignments(stop_count - 1, entry_count) { found.push(earlier + [none]) }
  for entry in 0..entry_count {
    for earlier in all_alignments(stop_count - 1, entry) { found.push(earlier + [some(entry)]) }
  }

  found
}

fn total_cost(matches: [Size?], stops: [Past], entries: [Mark], pace: Pace) -> Int? {
  var total = costs.stray_entry * (entries.size - matches.count(entry => entry is not none))
  for stop, past in stops {
    total += if matches[stop] is some(entry) {
      try costs.pair(past, entries[entry], pace)
    } else {
      costs.skip(past)
    }
  }

  total
}

fn marks_of(matches: [Size?], entries: [Mark]) -> List<Mark> {
  matches.map(found => if found is some(entry) { entries[entry] } else { Mark.unmeasured })
}

test "the search agrees with trying every alignment" (
  before: Samples,
  now: Samples,
  pace: Pace,
  slack: u8,
) {
  stops = before.map(sample => seen(sample.mark))
  entries = now.map(sample => sample.mark)
  all = all_alignments(stops.size, entries.size)
  lowest = all.filter_map(matches => total_cost(matches, stops, entries, pace)).min()
    else panic("skipping every stop is always possible")

  best = cheapest(stops, entries, pace)
  expect lowest_cost(stops, entries, pace, lowest + slack + 1) == lowest
  expect lowest_cost(stops, entries, pace, lowest - slack) is none
  expect total_cost(best, stops, entries, pace) == lowest

  expected = marks_of(best, entries)
  limit = lowest + slack
  rivals =
    all.filter(matches => total_cost(matches, stops, entries, pace) is some(cost) and cost < limit)
  var disputed = List<Size>()
  for stop in 0..stops.size {
    if rivals.any(rival => marks_of(rival, entries)[stop] != expected[stop]) { disputed.push(stop) }
  }

  expect disputed_stops(stops, entries, pace, expected, limit) == disputed
}

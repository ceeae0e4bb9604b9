// Lines up a walk's entries with the spots that it passed, for one direction and one pace. It works
// as an edit distance does: each step pairs a stop with an entry, skips a stop or drops an entry.
import ./costs { Pace }
import ./pasts { Past }
import ./reading { Matches, are_in_order }
import ./tally { Mark }

// The cost of the cheapest way to finish the walk, from each stop with each entry next.
type Remaining { width: Size, cells: List<Int> }

fn Remaining.at(self, stop: Int, entry: Int) -> Int { @cells[stop * @width + entry] }

fn Remaining.new(stops: [Past], entries: [Mark], pace: Pace) -> Remaining {
  width = entries.size + 1
  var cells = List.filled(stops.size * width, 0) + costs_after_last_stop(entries)
  for stop in reverse 0..stops.size {
    start = stop * width
    cells.copy_items(start + width, start, width)
    prepend_stop(edit cells[start..start + width], stops[stop], entries, pace)
  }

  Remaining { width, cells }
}

// Any entries that are left then are strays.
fn costs_after_last_stop(entries: [Mark]) -> List<Int> {
  List.filled_by(entries.size + 1, entry => (entries.size - entry) * costs.stray_entry)
}

// Turns the costs of finishing from the stop after `past` into those of finishing from `past`.
fn prepend_stop(edit line: [Int], past: Past, entries: [Mark], pace: Pace) {
  require line.size == entries.size + 1

  skip = costs.skip(past)
  var after_pair = line[entries.size], cheapest = skip + after_pair
  line[entries.size] = cheapest
  for entry, mark in reverse entries {
    cheapest = min(costs.stray_entry + cheapest, skip + line[entry])
    if costs.pair(past, mark, pace) is some(cost) { cheapest = min(cheapest, cost + after_pair) }
    after_pair = replace(edit line[entry], cheapest)
  }
}

// Returns the cost of the cheapest alignment, or none if it isn't below `limit`. Most guesses are
// far off, so this gives up as soon as the stops that it has seen cost too much.
pub fn lowest_cost(stops: [Past], entries: [Mark], pace: Pace, limit: Int) -> Int? {
  var line = costs_after_last_stop(entries)
  for past in reverse stops {
    if line.all(cost => cost >= limit) { return none }
    prepend_stop(edit line, past, entries, pace)
  }

  if line[0] < limit { line[0] } else { none }
}

// Whether no stop is given an entry that its past rules out.
pub spec fn are_possible(matches: [Size?], stops: [Past], entries: [Mark]) -> Bool {
  matches.size <= stops.size and every stop in 0..matches.size {
    if matches[stop] is some(entry) {
      entry < entries.size and not stops[stop].rules_out(entries[entry])
    }
  }
}

// Returns an alignment that has the lowest cost.
pub fn cheapest(stops: [Past], entries: [Mark], pace: Pace) -> Matches {
  claim result.size == stops.size
  claim are_in_order(result, entries.size) and are_possible(result, stops, entries)

  remaining = Remaining(stops, entries, pace)
  var matches = Matches(), entry: Size = 0
  while matches.size < stops.size {
    // The matches so far use only the entries before `entry`.
    invariant entry <= entries.size and are_in_order(matches, entry)

    stop = matches.size
    left = remaining.at(stop, entry)
    if entry < entries.size
        and costs.pair(stops[stop], entries[entry], pace) is some(cost)
        and left == cost + remaining.at(stop + 1, entry + 1) {
      matches.push(entry)
      entry += 1
    } else if entry < entries.size and left == costs.stray_entry + remaining.at(stop, entry + 1) {
      entry += 1
    } else {
      matches.push(none)
    }
  }

  matches
}

// Returns the stops that some alignment cheaper than `limit` leaves with a mark other than the one
// in `expected`.
pub fn disputed_stops(
  stops: [Past],
  entries: [Mark],
  pace: Pace,
  expected: [Mark],
  limit: Int,
) -> List<Size> {
  require expected.size == stops.size

  // The cheapest way to reach a point is the cheapest way to finish from it, going backwards.
  ahead = Remaining(stops, entries, pace)
  behind = Remaining(stops.reversed(), entries.reversed(), pace)

  var disputed = List<Size>()
  for stop, past in stops {
    for entry in 0..=entries.size {
      spent = behind.at(stops.size - stop, entries.size - entry)
      is_skipped = expected[stop] != :unmeasured
        and spent + costs.skip(past) + ahead.at(stop + 1, entry) < limit
      is_given_another = entry < entries.size
        and entries[entry] != expected[stop]
        and costs.pair(past, entries[entry], pace) is some(cost)
        and spent + cost + ahead.at(stop + 1, entry + 1) < limit

      if is_skipped or is_given_another {
        disputed.push(stop)
        break
      }
    }
  }

  disputed
}

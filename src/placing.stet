// Decides how one walk of one row is read. `pasts` has an item for each spot, from the bottom up.
import ./alignment
import ./costs { Pace }
import ./growth
import ./pasts { Past }
import ./reading { Direction, Matches, Reading, in_row_order, in_walking_order }
import ./tally { Mark }

// The old reader's rule: the nth entry belongs to the nth spot along the walk.
pub spec fn entry_by_position(spot: Int, spot_count: Int, direction: Direction) -> Int {
  match direction {
    :up => spot
    :down => spot_count - 1 - spot
  }
}

// A complete walk has an entry for every spot, and each is plausible where it falls, under the
// limit that the walk has when it's read by position.
pub spec fn is_complete(pasts: [Past], entries: [Mark], usual: Direction) -> Bool {
  entries.size == pasts.size and every spot in 0..pasts.size {
    pasts[spot].is_plausible(
      entries[entry_by_position(spot, pasts.size, usual)],
      growth.limit_of_walk(pasts, in_row_order(entries, usual)),
    )
  }
}

pub fn read(pasts: [Past], entries: [Mark], usual: Direction) -> Reading {
  claim result.entries == entries and result.spot_count() == pasts.size
  claim every spot in 0..pasts.size { not pasts[spot].rules_out(result.mark_at(spot)) }
  claim if is_complete(pasts, entries, usual) {
    every spot in 0..pasts.size {
      result.mark_at(spot) == entries[entry_by_position(spot, pasts.size, usual)]
    }
  }

  stops = in_walking_order(pasts, usual)
  if fits_by_position(pasts, entries, usual) {
    return Reading(entries, usual, by_position(stops, entries))
  }

  guesses = likely_guesses(pasts, entries, usual)
  best = guesses.min_by(guess => guess.cost) else panic("the first guess is always kept")
  limit = best.cost + costs.margin

  // A mistyped size isn't reason enough to move the others.
  if entries.size == stops.size and cost_by_position(stops, entries) < limit {
    return Reading(entries, usual, by_position(stops, entries))
  }

  // Only what all of these agree on is kept, so any of them would give the same marks. But the
  // owner is told of a reversal, so that's chosen only if the usual direction is clearly worse.
  contenders = guesses.filter(guess => guess.cost < limit)
  chosen =
    contenders.filter(guess => guess.direction == usual).min_by(guess => guess.cost) else best

  var matches = alignment.cheapest(in_walking_order(pasts, chosen.direction), entries, chosen.pace)
  proposal = Reading(entries, chosen.direction, matches)
  for guess in contenders {
    for stop in disputed_stops(proposal, pasts, guess, limit) { matches[stop] = none }
  }

  Reading(entries, chosen.direction, matches)
}

// Among similar trees, a reversed row can pass for a complete one. `read` then has to agree with
// the old reader, so the most that can be done is to warn the owner.
pub fn may_be_reversed(pasts: [Past], entries: [Mark], usual: Direction) -> Bool {
  claim if result { is_complete(pasts, entries, usual) }

  if not fits_by_position(pasts, entries, usual) { return false }

  stops = in_walking_order(pasts, usual)
  cost_reversed = costs.reversal + cost_by_position(stops.reversed(), entries)
  cost_reversed + costs.margin <= cost_by_position(stops, entries)
}

// One way that the walk might have gone. `cost` is that of its best alignment, with
// `direction_cost`.
data Guess { direction: Direction, pace: Pace, direction_cost: Int, cost: Int }

// Returns the guesses that aren't clearly worse than an earlier one.
fn likely_guesses(pasts: [Past], entries: [Mark], usual: Direction) -> List<Guess> {
  var guesses = List<Guess>(), limit = Int.max_value()
  for direction in [usual, usual.opposite()] {
    stops = in_walking_order(pasts, direction)
    direction_cost = if direction == usual { 0 } else { costs.reversal }
    for pace in costs.paces(stops, entries, costs.highest_aligned_gain) {
      lowest = alignment.lowest_cost(stops, entries, pace, limit - direction_cost) else continue
      cost = direction_cost + lowest
      limit = min(limit, cost + costs.margin)
      guesses.push(Guess { direction, pace, direction_cost, cost })
    }
  }

  guesses
}

// Returns the stops of `proposal` that `rival` could fill differently for less than `limit`.
// They're left unmeasured, since a size on the wrong tree would mislead every later year.
fn disputed_stops(proposal: Reading, pasts: [Past], rival: Guess, limit: Int) -> List<Size> {
  stops = alignment.disputed_stops(
    in_walking_order(pasts, rival.direction),
    proposal.entries,
    rival.pace,
    in_walking_order(proposal.marks(), rival.direction),
    limit - rival.direction_cost,
  )

  if rival.direction == proposal.direction { return stops }
  stops.map(stop => pasts.size - 1 - stop)
}

fn fits_by_position(pasts: [Past], entries: [Mark], usual: Direction) -> Bool {
  if entries.size != pasts.size { return false }

  marks = in_row_order(entries, usual)
  limit = growth.limit_of_walk(pasts, marks)
  for spot, past in pasts {
    if not past.is_plausible(marks[spot], limit) { return false }
  }

  true
}

// Returns the cost of reading a full walk by position, at the pace that suits it best. That may be
// any that a limit allows, or a very fast row would seem to fit better shifted.
fn cost_by_position(stops: [Past], entries: [Mark]) -> Int {
  require entries.size == stops.size

  totals = costs.paces(stops, entries, growth.highest_limit).map(pace => {
    var total = 0
    for stop, past in stops {
      total += match costs.pair(past, entries[stop], pace) {
        some(cost) => cost
        none => costs.skip(past) + costs.stray_entry
      }
    }

    total
  })

  totals.min() else panic("there's a total for each pace")
}

fn by_position(stops: [Past], entries: [Mark]) -> Matches {
  require entries.size == stops.size
  claim result.size == stops.size
  claim every stop in 0..stops.size {
    result[stop] == if stops[stop].rules_out(entries[stop]) { none } else { some(stop) }
  }

  var matches = Matches()
  for stop, past in stops {
    matches.push(if past.rules_out(entries[stop]) { none } else { stop })
  }

  matches
}

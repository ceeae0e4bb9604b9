// Decides how one walk of one row is read. `pasts` has an item for each spot, from the bottom up.
import ./growth { Past }
import ./reading { Direction, Matches, Reading }
import ./tally { Mark }

// The old reader's rule: the nth entry belongs to the nth spot along the walk.
pub spec fn entry_by_position(spot: Int, spot_count: Int, direction: Direction) -> Int {
  match direction {
    :up => spot
    :down => spot_count - 1 - spot
  }
}

// A complete walk has an entry for every spot, and each is plausible where it falls.
pub spec fn is_complete(pasts: [Past], entries: [Mark], usual: Direction) -> Bool {
  entries.size == pasts.size and every spot in 0..pasts.size {
    pasts[spot].is_plausible(entries[entry_by_position(spot, pasts.size, usual)])
  }
}

pub fn read(pasts: [Past], entries: [Mark], usual: Direction) -> Reading {
  claim result.entries == entries and result.spot_count() == pasts.size
  claim every spot in 0..pasts.size { not pasts[spot].rules_out(result.mark_at(spot)) }
  claim if is_complete(pasts, entries, usual) {
    every spot in 0..pasts.size {
      result.mark_at(spot) == entries[entry_by_position(spot, pasts.size, usual)]
    }
  }

  if entries.size == pasts.size {
    return Reading(entries, usual, by_position(along(pasts, usual), entries))
  }

  Reading(entries, usual, List.filled(pasts.size, none))
}

// Puts the spots in the order that a walk reaches them.
fn along(pasts: [Past], direction: Direction) -> List<Past> {
  if direction == :up { copy pasts } else { pasts.reversed() }
}

fn by_position(stops: [Past], entries: [Mark]) -> Matches {
  require entries.size == stops.size
  claim result.size == stops.size
  claim every stop in 0..stops.size {
    result[stop] == if stops[stop].rules_out(entries[stop]) { none } else { some(stop) }
  }

  var matches = Matches()
  for stop, past in stops {
    matches.push(if past.rules_out(entries[stop]) { none } else { stop })
  }

  matches
}

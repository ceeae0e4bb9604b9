// Why a cell of the table is missed, carried over or doubted.
import ./book { Year }
import ./checks { Check }
import ./growth { Limit }
import ./history { Row, Visit }
import ./pasts { Past, are_pasts_of, emptiness_agrees, suddenness_agrees, walk_agrees }
import ./reading { Reading }
import ./rules
import ./stretches
import ./tally { Mark }

// What a walk leaves to check at one spot.
pub type Status =
  | clear           // There's nothing to check.
  | carried         // A known stump or gap was walked past.
  | missed          // A tree may stand here, and it has no size.
  | doubted(Doubt)  // The mark may be mistyped, or belong to another tree.

pub data Doubt {
  is_unlikely: Bool,   // The size is implausible or sudden, or its walk may have been reversed.
  may_be_stump: Bool,  // An x that wasn't placed last year may belong here.
} where is_unlikely or may_be_stump

// All that bears on one spot's status in one year.
data Cell {
  past: read Past,
  walked: Mark,  // what the walk gave it
  check: Check,

  // These are the same for the whole walk.
  limit: Limit,
  may_be_reversed: Bool,

  is_walked_past: Bool,  // Nothing that was typed belongs here, or may be its size.
  is_overfull: Bool,     // Its stretch has more unplaced sizes than spots that may have had a tree.
  may_be_stump: Bool,    // It has a mature size, and last year's unplaced x has no room elsewhere.
}

fn Cell.status(self) -> Status {
  mark = @check.laid_over(@walked)
  if mark == :unmeasured {
    if not @past.is_known_empty() or @is_overfull { return :missed }
    return if @is_walked_past { :carried } else { :clear }
  }

  if @check.is_confirmed(@walked) { return :clear }

  // A check names its tree, so it's in the right place whichever way the walk went.
  is_unlikely = @may_be_reversed and @check is not :placed(_, _)
    or not @past.is_plausible(mark, @limit)
    or @past.is_sudden(mark, @limit)
  if not is_unlikely and not @may_be_stump { return :clear }
  :doubted(Doubt { is_unlikely, may_be_stump: @may_be_stump })
}

// Returns each spot's status after a row's next walk and its checks.
pub fn statuses_for(
  row: Row,
  year: Year,
  pasts: [Past],
  reading: Reading,
  checks: [Check],
  may_be_reversed: Bool,
) -> List<Status> {
  proved require are_pasts_of(pasts, row.visits, year)
  require row.is_before(year), pasts.size == row.spot_count
  require reading.spot_count() == row.spot_count, checks.size == row.spot_count

  claim result.size == row.spot_count

  // They're the statuses that the rules give the visit which is made from these parts.
  claim every visit: Visit {
    if visit.year == year
        and visit.reading == reading
        and visit.checks == checks
        and visit.may_be_reversed == may_be_reversed {
      every spot, status in result { status == rules.status_at(row.visits, visit, spot) }
    }
  }

  marks = List.filled_by(row.spot_count, spot => checks[spot].laid_over(reading.mark_at(spot)))
  limit = growth.limit_of_walk(pasts, marks)
  passed = walked_past(reading, checks)
  overfull = stretches.overfull_spots(row, year, pasts, reading)
  suspects = stretches.possible_stumps(row, year, pasts, marks)

  proof walk_agrees(pasts, row.visits, year, marks)
  prove every visit: Visit {
    if visit.reading == reading and visit.checks == checks { rules.all_recorded(visit) == marks }
  }

  List.filled_by(row.spot_count, spot => {
    proof emptiness_agrees(pasts[spot], row.visits, year, spot)
    proof suddenness_agrees(pasts[spot], row.visits, year, spot, marks[spot], limit)

    cell = Cell {
      past: pasts[spot],
      walked: reading.mark_at(spot),
      check: checks[spot],
      limit,
      may_be_reversed,
      is_walked_past: passed[spot],
      is_overfull: overfull[spot],
      may_be_stump: suspects[spot],
    }

    cell.status()
  })
}

// Says of each spot whether the row was walked, and nothing that was typed belongs to the spot or
// may be its size.
fn walked_past(reading: Reading, checks: [Check]) -> List<Bool> {
  require checks.size == reading.spot_count()
  claim result.size == checks.size
  claim every spot, is_passed in result { is_passed == rules.is_walked_past(reading, checks, spot) }

  if reading.entries.is_empty() or not reading.matches.has(none) {
    return List.filled(checks.size, false)
  }

  may_have_sprout = stretches.spots_with_unplaced_sizes(reading)
  List.filled_by(checks.size, spot => {
    reading.entry_at(spot) is none
      and checks[spot] is not :placed(_, _)
      and not may_have_sprout[spot]
  })
}

// Fills in the cells that statuses.stet says are carried over, for printing. What's carried over
// isn't an entry, so no walk is placed by it.
import ./growth
import ./history { Row }
import ./rules
import ./stretches
import ./tally { Mark }

// Returns the marks that are printed for one walk of a row.
pub fn column(row: Row, at: Size) -> List<Mark> {
  require at < row.visits.size
  claim result.size == row.spot_count
  claim every spot, mark in result { mark == rules.printed(row.visits, at, spot) }

  visit = row.visits[at]
  List.filled_by(row.spot_count, spot => {
    // The rule carries over each known empty spot that was walked past, but an overfull one has the
    // status `missed`. They agree because no overfull spot counts as walked past.
    proof stretches.overfull_spots_have_sizes(row.visits[..at], visit.reading, spot)
    if visit.statuses[spot] != :carried { return visit.mark_at(spot) }

    // No stump may be seen to become a mature tree in a year.
    mark = last_undoubted(row, at, spot)
    if mark == :stump and is_mature_next_year(row, at, spot) { Mark.unmeasured } else { mark }
  })
}

fn last_undoubted(row: Row, at: Size, spot: Size) -> Mark {
  require at < row.visits.size, spot < row.spot_count
  claim rules.trusted(row.visits[..at], spot) is some(sure) and result == rules.recorded(sure, spot)

  for visit in reverse row.visits[..at] {
    mark = visit.mark_at(spot)
    if mark != :unmeasured and visit.statuses[spot] is not :doubted(_) { return mark }
  }

  panic("a spot that's carried over has an undoubted entry")
}

fn is_mature_next_year(row: Row, at: Size, spot: Size) -> Bool {
  require at < row.visits.size, spot < row.spot_count
  claim result == rules.is_mature_in(row.visits, row.visits[at].year + 1, spot)

  row.visits.get(at + 1) is some(next)
    and next.year == row.visits[at].year + 1
    and growth.is_mature(next.mark_at(spot))
}

// What a row's earlier walks say about each spot. A new walk is placed and judged by these pasts.
part lemmas/pasts

import ./book { Year }
import ./growth { Limit, Sighting, YearsAgo, is_mature }
import ./history { Row, Visit }
import ./placing
import ./reading { Direction }
import ./rules
import ./tally { Mark }

// What the earlier walks say about one spot.
pub data Past {
  was_stump_last_year: Bool = false,

  // A tree may have stood here on the last walk, whatever was seen before.
  was_missed: Bool = false,

  // The latest sighting that wasn't doubted, and the latest doubted one since. Either may be the
  // wrong one, so a new size may follow from either. With neither, nothing is known of the spot.
  sightings: List<Sighting> = [],

  // When it was last carried over as a stump or a gap, if it's had no undoubted entry since.
  carried_years_ago: YearsAgo? = none,
}

// Returns what a walk in `year` can expect at each spot of a row.
pub fn pasts_for(row: Row, year: Year) -> List<Past> {
  require row.is_before(year)
  claim result.size == row.spot_count
  claim are_pasts_of(result, row.visits, year)

  List.filled_by(row.spot_count, spot => Past {
    was_stump_last_year: row.visits.last() is some(last)
      and last.year + 1 == year
      and last.mark_at(spot) == :stump,
    was_missed: row.visits.last() is some(last) and last.statuses[spot] == :missed,
    sightings: sightings_of(row, spot, year),
    carried_years_ago: carried_years_ago(row, spot, year),
  })
}

fn carried_years_ago(row: Row, spot: Size, year: Year) -> YearsAgo? {
  require spot < row.spot_count, row.is_before(year)
  claim result == rules.carried_years_ago(row.visits, year, spot)

  for visit in reverse row.visits {
    if visit.statuses[spot] == :carried { return year - visit.year }
    if visit.statuses[spot] is not :doubted(_) and visit.mark_at(spot) != :unmeasured { break }
  }

  none
}

fn sightings_of(row: Row, spot: Size, year: Year) -> List<Sighting> {
  require spot < row.spot_count, row.is_before(year)
  claim are_sightings_of(result, row.visits, year, spot)

  var sightings = List<Sighting>()
  for at, visit in reverse row.visits {
    invariant every later in at..row.visits.size {
      rules.recorded(row.visits[later], spot) == :unmeasured
        or rules.is_doubted(row.visits[later], spot)
    }

    invariant if sightings.is_empty() {
      every later in at..row.visits.size { rules.recorded(row.visits[later], spot) == :unmeasured }
    } else {
      sightings.size == 1
        and rules.latest(row.visits, spot) is some(latest)
        and is_sighting_of(sightings[0], latest, year, spot)
        and rules.is_doubted(latest, spot)
        and every before in 0..at { row.visits[before].year < latest.year }
    }

    mark = visit.mark_at(spot)
    if mark == :unmeasured { continue }

    is_doubted = visit.statuses[spot] is :doubted(_)
    sighting = Sighting { years_ago: year - visit.year, mark, is_doubted }
    if not is_doubted { return sightings + [sighting] }
    if sightings.is_empty() { sightings.push(sighting) }
  }

  sightings
}

// A stump may sprout, but it can't be a mature tree in a year. No alignment may say that it is.
pub fn Past.rules_out(self, mark: Mark) -> Bool {
  claim result == (@was_stump_last_year and mark is :girth(girth) and girth >= 30)

  @was_stump_last_year and is_mature(mark)
}

// A mark that isn't plausible may still be right, or be a typing mistake for the right tree.
pub fn Past.is_plausible(self, mark: Mark, limit: Limit) -> Bool {
  if @rules_out(mark) { return false }
  @sightings.is_empty() or @sightings.any(sighting => sighting.can_become(mark, limit))
}

// Whether a size is too large for a spot that was walked past as empty, and follows from no doubted
// size either. That only brings a !, and has no part in placing a walk.
pub fn Past.is_sudden(self, mark: Mark, limit: Limit) -> Bool {
  years_ago = @carried_years_ago else return false
  mark is :girth(girth)
    and girth > limit * years_ago
    and not @sightings.any(
      sighting => sighting.mark is :girth(_) and sighting.can_become(mark, limit)
    )
}

// Whether the spot is known to be empty. One doubted sighting isn't enough.
pub fn Past.is_known_empty(self) -> Bool {
  not @was_missed
    and @sightings.any(sighting => not sighting.is_doubted)
    and @sightings.all(sighting => sighting.mark is :stump | :gap)
}

// Whether it's known to be empty, and to have no stump either.
pub fn Past.is_known_gap(self) -> Bool {
  @is_known_empty()
    and @sightings.any(sighting => not sighting.is_doubted and sighting.mark == :gap)
}

// The latest sighting, doubted or not, if it was of a tree with a size.
pub fn Past.latest_size(self) -> Sighting? {
  latest = try @sightings.min_by(sighting => sighting.years_ago)
  if latest.mark is :girth(_) { latest } else { none }
}

// The yearly gain that a mark gives the tree, if its latest sighting had a size too.
pub fn Past.gain_to(self, mark: Mark) -> Int? {
  :girth(girth) = mark else return none
  earlier = try @latest_size()
  earlier.growth_to(girth).floor_div(earlier.years_ago)
}

// A row's walks, each read in the light of those before it.
part harms

import ./book { Pair, SavedRow, SpotCount, Walk, Year }
import ./checks { Check, by_spot }
import ./pasts { completeness_agrees, pasts_for }
import ./placing
import ./reading { Direction, Reading }
import ./rules
import ./statuses { Status, statuses_for }
import ./stretches
import ./tally { Mark }

// One year's walk of one row, and the checks that followed it.
pub data Visit {
  year: Year,
  reading: Reading,        // the walk alone
  pairs: List<Pair>,       // as they were saved
  checks: List<Check>,     // one for each spot
  statuses: List<Status>,  // one for each spot
  may_be_reversed: Bool,
} where checks.size == reading.spot_count() and statuses.size == reading.spot_count()

// Returns a spot's entry, checked or walked. carrying.stet may print a stump or a gap for a ?.
pub fn Visit.mark_at(self, spot: Size) -> Mark {
  require spot < @reading.spot_count()
  claim result == rules.recorded(self, spot)

  @checks[spot].laid_over(@reading.mark_at(spot))
}

pub fn Visit.marks(self) -> List<Mark> { List.filled_by(@checks.size, spot => @mark_at(spot)) }

pub type Row {
  pub readonly number: Int,
  pub readonly spot_count: SpotCount,
  pub readonly visits: List<Visit> = [],
}
  claim every visit in @visits {
    visit.reading.spot_count() == @spot_count and visit.statuses.size == @spot_count
  }
  claim every later in 0..@visits.size {
    every earlier in 0..later { @visits[earlier].year < @visits[later].year }
  }

  // **A tree has the latest check that names it,** which is placed unless a stump rules it out.
  claim every at, visit in @visits {
    every spot, check in visit.checks {
      check == rules.check_from(
        visit.pairs,
        spot,
        rules.was_stump_last_year(@visits[..at], visit.year, spot),
      )
    }
  }

  // **A spot that shows a stump never shows a mature tree the next year, checked or not.**
  claim every before in @visits {
    every after in @visits {
      if after.year == before.year + 1 {
        every spot in 0..@spot_count {
          if rules.recorded(before, spot) == :stump
              and rules.recorded(after, spot) is :girth(girth) {
            girth < 30
          }
        }
      }
    }
  }

  // **If last year's unplaced stumps can't all fit in their stretch, its mature sizes are
  // doubted,** unless they're confirmed or the stumps are settled.
  claim every at, visit in @visits {
    every spot in 0..@spot_count {
      if rules.may_be_stump(@visits[..at], visit.year, rules.all_recorded(visit), spot) {
        rules.is_doubted(visit, spot) or rules.is_confirmed(visit, spot)
      }
    }
  }

  // **A complete walk is read by position.**
  claim every at, visit in @visits {
    if rules.is_complete(@visits[..at], visit, @number) {
      rules.all_walked(visit) == rules.by_position(visit.reading.entries, @number)
    }
  }

  // **Just the unlikely sizes and the possible stumps are doubted, and just the trees that may be
  // standing are missed.** Only a complete walk is doubted as a whole, and a confirmed size never
  // is.
  claim every at, visit in @visits {
    every spot, status in visit.statuses { status == rules.status_at(@visits[..at], visit, spot) }
  }
  claim every at, visit in @visits {
    if visit.may_be_reversed { rules.is_complete(@visits[..at], visit, @number) }
  }

pub fn Row.new(number: Int, spot_count: SpotCount) -> Row { Row { number, spot_count } }

// A book that was edited by hand may hold a tally that can't be read.
pub data DamagedWalk { year: Year, row_number: Int, error: tally.TallyError }

// Whether the history has a visit for each saved walk and no other, with all that was typed for it.
pub spec fn Row.is_history_of(self, saved: SavedRow) -> Bool {
  @spot_count == saved.spot_count and are_visits_of(@visits, saved.walks)
}

spec fn are_visits_of(visits: [Visit], walks: [Walk]) -> Bool {
  visits.size == walks.size and every at, walk in walks {
    visits[at].year == walk.year
      and tally.parse_row(walk.tally) returns entries
      and visits[at].reading.entries == entries
      and visits[at].pairs == walk.pairs
  }
}

pub fn Row.read(number: Int, saved: SavedRow) -> Row {
  // **No saved walk or check is lost,** and a row is only refused for a tally that can't be read.
  claim if succeeds { result.number == number and result.is_history_of(saved) }
  claim succeeds == every walk in saved.walks { tally.parse_row(walk.tally) succeeds }

  var row = Row(number, saved.spot_count)
  for at, walk in saved.walks {
    // The row is the history of the walks so far.
    invariant row.number == number
      and row.spot_count == saved.spot_count
      and are_visits_of(row.visits, saved.walks[..at])

    entries = tally.parse_row(walk.tally) catch error {
      fail DamagedWalk { year: walk.year, row_number: number, error }
    }

    // allow(slow-guard): The order of the years comes from Python, and a book has few of them.
    row.add_walk(walk.year, entries, walk.pairs)
  }

  row
}

pub fn Row.add_walk(edit self, year: Year, entries: [Mark], pairs: [Pair] = []) {
  require @is_before(year)

  // Earlier years are never rewritten, and the new one holds just what was typed.
  claim @number == old @number and @spot_count == old @spot_count
  claim @visits.size == old @visits.size + 1 and @visits[..@visits.size - 1] == old @visits
  claim @visits.last() is some(visit)
    and visit.year == year
    and visit.reading.entries == entries
    and visit.pairs == pairs

  // **A check never moves an entry.** The walk is placed by the earlier years alone.
  claim @visits.last() is some(visit)
    and visit.reading
      == placing.read(pasts_for(old self, year), entries, Direction.usual_for(@number))

  pasts = pasts_for(self, year)
  usual = Direction.usual_for(@number)
  reading = placing.read(pasts, entries, usual)
  may_be_reversed = placing.may_be_reversed(pasts, entries, usual)
  checks = by_spot(pairs, pasts)
  statuses = statuses_for(self, year, pasts, reading, checks, may_be_reversed)
  visit = Visit { year, reading, pairs, checks, statuses, may_be_reversed }

  // Row's claims are in the terms of rules.stet, and the code above works from the pasts.
  proof completeness_agrees(pasts, @visits, visit, @number)
  prove if rules.is_complete(@visits, visit, @number) {
    rules.all_walked(visit) == rules.by_position(entries, @number)
  }

  @visits.push(visit)
  prove every at in 0..@visits.size { @visits[..at] == (old @visits)[..at] }
}

pub fn Row.is_before(self, year: Year) -> Bool { @visits.all(visit => visit.year < year) }

// A walk's placed entries, other than a ?, are its bounds. They cut the row into stretches, each of
// which has the stops strictly between two bounds, or between a bound and an end of the row. An
// entry that wasn't placed was made somewhere in its stretch, but where can't be known. Checks
// never alter a stretch. This file finds the stretches, and has each rule that uses them.
part lemmas/stretches

import ./book { Year }
import ./growth
import ./history { Row, Visit }
import ./pasts { Past, are_pasts_of, emptiness_agrees }
import ./reading { Reading, in_row_order, in_walking_order }
import ./rules
import ./tally { Mark }

// A stretch has the stops from `first` up to `end`, which may be none.
data Stretch {
  first: Size,
  end: Size,
  sizes: Size,   // how many unplaced sizes were typed in it
  stumps: Size,  // how many unplaced x entries
}

fn Stretch.new(first: Size, end: Size, typed: [Mark]) -> Stretch {
  sizes = typed.count(entry => entry is :girth(_))
  stumps = typed.count(entry => entry == :stump)
  Stretch { first, end, sizes, stumps }
}

// Returns all of a walk's stretches, in the order that it went through them.
fn stretches_of(reading: Reading) -> List<Stretch> {
  claim are_stretches_before(result, reading, reading.spot_count() + 1)

  var stretches = List<Stretch>(), first: Size = 0, first_entry: Size = 0
  for stop, matched in reading.matches {
    invariant are_stretches_before(stretches, reading, first)
    invariant is_bound_or_start(reading, first - 1)
      and first <= stop
      and first_entry == rules.entry_of(reading, first - 1) + 1
      and every other in first..stop { not rules.is_bound(reading, other) }

    entry = matched else continue
    if reading.entries[entry] == :unmeasured { continue }

    stretches.push(Stretch(first, stop, reading.entries[first_entry..entry]))
    first = stop + 1
    first_entry = entry + 1
  }

  stretches.push(Stretch(first, reading.spot_count(), reading.entries[first_entry..]))
  stretches
}

// Says of each spot whether it's in a stretch that passes `test`.
fn spots_where(reading: Reading, test: pure fn(Stretch) -> Bool) -> List<Bool> {
  claim result.size == reading.spot_count()
  claim every spot, is_inside in result {
    is_inside == passes(reading, rules.stop_of(reading, spot), test)
  }

  var found = List<Bool>()
  stretches = stretches_of(reading)
  for at, stretch in stretches {
    invariant found.size == min(start_of(stretches, at), reading.spot_count())
    invariant every done, is_inside in found { is_inside == passes(reading, done, test) }

    proof bounds_agree(reading, stretch.first - 1, stretch.end)
    found.grow_to(stretch.end, test(stretch))
    if stretch.end < reading.spot_count() { found.push(false) }  // That's the bound.
  }

  in_row_order(found, reading.direction)
}

// ---- Settling ----

// Checks can leave nothing to find in a stretch. Its entries are settled once it has a checked
// tree, and none that was missed.
fn Stretch.is_settled(self, visit: Visit) -> Bool {
  require @first <= @end <= visit.reading.spot_count()
  claim result == rules.settles(visit, @first - 1, @end)

  var has_check = false
  for stop in @first..@end {
    spot = visit.reading.spot_of(stop)
    if visit.statuses[spot] == :missed { return false }
    if visit.checks[spot] is :placed(_, _) { has_check = true }
  }

  has_check
}

// Counts the sizes of a walk that weren't placed, and aren't settled.
pub fn unsettled_sizes(visit: Visit) -> Size {
  claim result == rules.unsettled_sizes(visit, visit.reading.entries.size)

  var count: Size = 0
  stretches = stretches_of(visit.reading)
  for at, stretch in stretches {
    invariant count
      == rules.unsettled_sizes(visit, rules.entry_of(visit.reading, start_of(stretches, at) - 1))

    proof settling_agrees(visit, stretch)
    if not stretch.is_settled(visit) { count += stretch.sizes }
  }

  count
}

// ---- Sizes that weren't placed ----

// Says of each spot whether it's in the stretch of such a size, which may be its sprout or
// seedling.
pub fn spots_with_unplaced_sizes(reading: Reading) -> List<Bool> {
  claim result.size == reading.spot_count()
  claim every spot, is_inside in result { is_inside == rules.may_have_unplaced_size(reading, spot) }

  prove every spot in 0..reading.spot_count() {
    rules.may_have_unplaced_size(reading, spot)
      == passes(reading, rules.stop_of(reading, spot), stretch => stretch.sizes > 0)
  } by {
    sizes_agree(reading, spot)
  }

  spots_where(reading, stretch => stretch.sizes > 0)
}

// Says of each spot whether its stretch has more such sizes than spots that may have had a tree.
// One of those sizes may then be at any of its stumps and gaps.
pub fn overfull_spots(row: Row, year: Year, pasts: [Past], reading: Reading) -> List<Bool> {
  proved require are_pasts_of(pasts, row.visits, year)
  require pasts.size == reading.spot_count()
  claim result.size == pasts.size
  claim every spot, is_overfull in result {
    is_overfull == rules.is_overfull(row.visits, reading, spot)
  }

  is_empty = in_walking_order(pasts.map(past => past.is_known_empty()), reading.direction)
  prove every stop, is_known in is_empty {
    is_known == rules.is_known_empty(row.visits, rules.spot_of(reading, stop))
  } by {
    emptiness_agrees(
      pasts[rules.spot_of(reading, stop)],
      row.visits,
      year,
      rules.spot_of(reading, stop),
    )
  }

  spots_where(reading, stretch => {
    is_empty[stretch.first..stretch.end].count(is_known => not is_known) < stretch.sizes
  })
}

// ---- Stumps that weren't placed ----

// Says of each spot whether its size in `year` may be on a stump that wasn't placed the year
// before.
pub fn possible_stumps(row: Row, year: Year, pasts: [Past], marks: [Mark]) -> List<Bool> {
  proved require are_pasts_of(pasts, row.visits, year)
  require row.is_before(year), pasts.size == row.spot_count, marks.size == row.spot_count
  claim result.size == row.spot_count
  claim every spot, is_suspect in result {
    is_suspect == rules.may_be_stump(row.visits, year, marks, spot)
  }

  if row.visits.last() is some(last) and last.year + 1 == year {
    gaps = pasts.map(past => past.is_known_gap())
    prove every spot, is_gap in gaps { is_gap == rules.is_known_gap(row.visits, spot) }

    prove gaps == rules.known_gaps(row.visits, marks.size)
    return possible_stumps_after(last, gaps, marks)
  }

  List.filled(row.spot_count, false)
}

// Which spot of its stretch an x was can't be known, but they can't all be mature trees the next
// year, unless checks have settled it. `gaps` says which spots were known gaps after the walk
// `before` and its checks.
fn possible_stumps_after(before: Visit, gaps: [Bool], marks: [Mark]) -> List<Bool> {
  require marks.size == before.reading.spot_count(), gaps.size == marks.size
  claim result.size == marks.size
  claim every spot, is_suspect in result {
    is_suspect == rules.may_be_stump_of(before, gaps, marks, spot)
  }

  // Each x needs a spot of its own, which wasn't a gap and has no mature tree.
  room_by_spot =
    List.filled_by(marks.size, spot => not gaps[spot] and not growth.is_mature(marks[spot]))
  room = in_walking_order(room_by_spot, before.reading.direction)
  lacks_room = spots_where(before.reading, stretch => {
    room[stretch.first..stretch.end].count(is_room => is_room) < stretch.stumps
      and not stretch.is_settled(before)
  })

  List.filled_by(marks.size, spot => lacks_room[spot] and growth.is_mature(marks[spot]))
}

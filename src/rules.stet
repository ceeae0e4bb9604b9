// The rules on a row's history as the owner gave them, by topic, for claims to use. They look only
// at the record of the `earlier` walks, and must share no code with what they judge: growth.stet,
// pasts.stet, checks.stet, stretches.stet, statuses.stet and carrying.stet.
import ./book { Pair }
import ./checks { Check }
import ./history { Visit }
import ./reading { Reading }
import ./statuses { Doubt, Status }
import ./tally { Mark }

// ---- What a walk and its checks give each spot ----

// What the walk gave a spot.
pub spec fn walked(visit: Visit, spot: Int) -> Mark {
  if 0 <= spot < visit.reading.spot_count() { visit.reading.mark_at(spot) } else { :unmeasured }
}

// What's recorded for a spot: its placed check, or else what the walk gave it. That's a ? where a
// stump or a gap is carried over, so it isn't always what the table shows, which is `printed`.
pub spec fn recorded(visit: Visit, spot: Int) -> Mark {
  if visit.checks.get(spot) is some(:placed(mark, _)) { mark } else { walked(visit, spot) }
}

pub spec fn all_walked(visit: Visit) -> [Mark] {
  range_list(0, visit.reading.spot_count()).map(spot => walked(visit, spot))
}

pub spec fn all_recorded(visit: Visit) -> [Mark] {
  range_list(0, visit.reading.spot_count()).map(spot => recorded(visit, spot))
}

// Spots count from the bottom of the row, and stops from wherever the report says the walk began.
pub spec fn spot_of(reading: Reading, stop: Int) -> Int {
  if reading.direction == :up { stop } else { reading.spot_count() - 1 - stop }
}

pub spec fn stop_of(reading: Reading, spot: Int) -> Int {
  if reading.direction == :up { spot } else { reading.spot_count() - 1 - spot }
}

// ---- Checks ----

// What the pairs give a spot, with the oldest first.
pub spec fn entered_for(pairs: [Pair], spot: Int) -> [Mark] {
  pairs.filter(pair => pair.tree == spot + 1).map(pair => pair.mark)
}

// A later check of a tree replaces the earlier. One of 30 or more isn't placed on last year's
// stump.
pub spec fn check_from(pairs: [Pair], spot: Int, was_stump: Bool) -> Check {
  entered = entered_for(pairs, spot)
  mark = entered.last() else return :unchecked
  if was_stump and mark is :girth(girth) and girth >= 30 { return :not_placed(mark) }
  :placed(mark, entered.get(entered.size - 2))
}

// A tree whose check isn't placed counts as unchecked.
pub spec fn is_checked(visit: Visit, spot: Int) -> Bool {
  visit.checks.get(spot) is some(:placed(_, _))
}

// A checked size is confirmed if it's within 2 cm of the walk's, or of the check that it replaced.
pub spec fn confirms(check: Check, by_walk: Mark) -> Bool {
  :placed(:girth(girth), replaced) = check else return false
  (by_walk is :girth(first) and first - 2 <= girth <= first + 2)
    or (replaced is some(:girth(second)) and second - 2 <= girth <= second + 2)
}

pub spec fn is_confirmed(visit: Visit, spot: Int) -> Bool {
  visit.checks.get(spot) is some(check) and confirms(check, walked(visit, spot))
}

// ---- What the earlier walks say of a spot ----

pub spec fn is_doubted(visit: Visit, spot: Int) -> Bool {
  0 <= spot < visit.statuses.size and visit.statuses[spot] is :doubted(_)
}

pub spec fn is_missed(visit: Visit, spot: Int) -> Bool { visit.statuses.get(spot) == some(:missed) }

// This includes a stump that keeps its ? because a mature size follows.
pub spec fn is_carried(visit: Visit, spot: Int) -> Bool {
  visit.statuses.get(spot) == some(:carried)
}

// The latest walk that recorded anything but ? at a spot.
pub spec fn latest(earlier: [Visit], spot: Int) -> Visit? {
  earlier.last_where(visit => recorded(visit, spot) != :unmeasured)
}

// The latest that recorded it without a ! too.
pub spec fn trusted(earlier: [Visit], spot: Int) -> Visit? {
  earlier.last_where(visit => recorded(visit, spot) != :unmeasured and not is_doubted(visit, spot))
}

pub spec fn was_stump_last_year(earlier: [Visit], year: Int, spot: Int) -> Bool {
  any visit in earlier { visit.year == year - 1 and recorded(visit, spot) == :stump }
}

pub spec fn was_missed(earlier: [Visit], spot: Int) -> Bool {
  earlier.last() is some(last) and is_missed(last, spot)
}

// A spot is known to be empty if its latest entry and its last undoubted one are both x or g. But
// once it's a missed tree, it stays one until it gets an entry.
pub spec fn is_known_empty(earlier: [Visit], spot: Int) -> Bool {
  not was_missed(earlier, spot)
    and latest(earlier, spot) is some(last)
    and recorded(last, spot) is :stump | :gap
    and trusted(earlier, spot) is some(sure)
    and recorded(sure, spot) is :stump | :gap
}

pub spec fn is_known_gap(earlier: [Visit], spot: Int) -> Bool {
  is_known_empty(earlier, spot)
    and trusted(earlier, spot) is some(sure)
    and recorded(sure, spot) == :gap
}

pub spec fn known_gaps(earlier: [Visit], spot_count: Int) -> [Bool] {
  range_list(0, spot_count).map(spot => is_known_gap(earlier, spot))
}

// ---- Growth ----

// The tape may read 2 cm short, and a sprout or a seedling grows from nothing.
pub spec fn follows(visit: Visit?, year: Int, spot: Int, girth: Int, limit: Int) -> Bool {
  from = visit else return false
  before = if recorded(from, spot) is :girth(size) { size } else { 0 }
  before - 2 <= girth <= before + limit * (year - from.year)
}

pub spec fn is_plausible(earlier: [Visit], year: Int, spot: Int, mark: Mark, limit: Int) -> Bool {
  :girth(girth) = mark else return true
  if girth >= 30 and was_stump_last_year(earlier, year, spot) { return false }

  latest(earlier, spot) is none
    or follows(latest(earlier, spot), year, spot, girth, limit)
    or follows(trusted(earlier, spot), year, spot, girth, limit)
}

// A tree has a yearly gain if it gets a size, and its latest entry is a size too.
pub spec fn gain(earlier: [Visit], year: Int, spot: Int, mark: Mark) -> Int? {
  from = try latest(earlier, spot)
  if mark is :girth(now) and recorded(from, spot) is :girth(before) and from.year < year {
    (now - before).floor_div(year - from.year)
  } else {
    none
  }
}

// `marks` has what the walk gives each spot.
pub spec fn gains(earlier: [Visit], year: Int, marks: [Mark]) -> [Int] {
  range_list(0, marks.size).filter_map(spot => gain(earlier, year, spot, marks[spot]))
}

// The middle gain is the highest that more than half of the gains reach.
pub spec fn most_reach(yearly_gains: [Int], size: Int) -> Bool {
  2 * yearly_gains.count(each => each >= size) > yearly_gains.size
}

// Twice the middle gain, from 15 to 30.
pub spec fn limit_for(yearly_gains: [Int]) -> Int {
  claim 15 <= result <= 30

  if yearly_gains.size < 2 { return 15 }
  middle = range_list(8, 16).last_where(size => most_reach(yearly_gains, size)) else return 15
  2 * middle
}

// Whether the mark that a walk gives a spot is plausible, under the limit that the walk has.
pub spec fn fits(earlier: [Visit], year: Int, marks: [Mark], spot: Int) -> Bool {
  0 <= spot < marks.size
    and is_plausible(earlier, year, spot, marks[spot], limit_for(gains(earlier, year, marks)))
}

// How long ago a spot was last carried over, if it's had no undoubted entry since.
pub spec fn carried_years_ago(earlier: [Visit], year: Int, spot: Int) -> Int? {
  last = try earlier.last_where(visit => {
    is_carried(visit, spot) or recorded(visit, spot) != :unmeasured and not is_doubted(visit, spot)
  })

  if is_carried(last, spot) { year - last.year } else { none }
}

// For the !, a sprout or a seedling has only had the years since its spot was last carried over.
// But a size may still follow from a doubted one.
pub spec fn is_sudden(earlier: [Visit], year: Int, spot: Int, mark: Mark, limit: Int) -> Bool {
  :girth(girth) = mark else return false
  years = carried_years_ago(earlier, year, spot) else return false
  girth > limit * years
    and not follows_size(latest(earlier, spot), year, spot, girth, limit)
    and not follows_size(trusted(earlier, spot), year, spot, girth, limit)
}

spec fn follows_size(visit: Visit?, year: Int, spot: Int, girth: Int, limit: Int) -> Bool {
  visit is some(from)
    and recorded(from, spot) is :girth(_)
    and follows(visit, year, spot, girth, limit)
}

// ---- Complete walks ----

// What the old reader gives each spot, from a walk with an entry for each. Even rows are walked
// down.
pub spec fn by_position(entries: [Mark], row_number: Int) -> [Mark] {
  if row_number % 2 == 0 { entries.reversed() } else { entries }
}

pub spec fn is_complete(earlier: [Visit], visit: Visit, row_number: Int) -> Bool {
  marks = by_position(visit.reading.entries, row_number)
  marks.size == visit.reading.spot_count()
    and every spot in 0..marks.size { fits(earlier, visit.year, marks, spot) }
}

// ---- Stretches, by the bounds round a stop and by where an entry could be ----

// A placed entry bounds a stretch, unless it's a ?.
pub spec fn is_bound(reading: Reading, stop: Int) -> Bool {
  0 <= stop < reading.spot_count()
    and reading.matches[stop] is some(entry)
    and reading.entries[entry] != :unmeasured
}

// The stretch round a stop lies strictly between these two. They may be past the ends of the row.
pub spec fn bound_before(reading: Reading, stop: Int) -> Int {
  range_list(0, stop).last_where(other => is_bound(reading, other)) else -1
}

pub spec fn bound_after(reading: Reading, stop: Int) -> Int {
  range_list(0, reading.spot_count())
      .first_where(other => other > stop and is_bound(reading, other))
    else reading.spot_count()
}

// The index of the entry at a bound, which is past the walk's ends where the bound is past the
// row's.
pub spec fn entry_of(reading: Reading, bound: Int) -> Int {
  if bound < 0 { return -1 }
  if reading.matches.get(bound) is some(some(entry)) { entry } else { reading.entries.size }
}

// Whether an entry that wasn't placed could have been made at a stop: the two are on the same side
// of every size, x and g that was placed.
pub spec fn could_be_at(reading: Reading, entry: Int, stop: Int) -> Bool {
  every other, matched in reading.matches {
    if matched is some(placed) and reading.entries[placed] != :unmeasured {
      (placed < entry and other < stop) or (placed > entry and other > stop)
    }
  }
}

// ---- Settling ----

// Whether the stretch between two bounds has a checked tree, and no unmeasured tree that may be
// standing.
pub spec fn settles(visit: Visit, first: Int, last: Int) -> Bool {
  (any stop in first + 1..last { is_checked(visit, spot_of(visit.reading, stop)) })
    and every stop in first + 1..last { not is_missed(visit, spot_of(visit.reading, stop)) }
}

// An entry that wasn't placed is settled if it could have been made at a checked tree, and not at
// an unmeasured tree that may be standing.
pub spec fn is_settled(visit: Visit, entry: Int) -> Bool {
  reading = visit.reading
  (any stop in 0..reading.spot_count() {
    could_be_at(reading, entry, stop) and is_checked(visit, spot_of(reading, stop))
  })
    and every stop in 0..reading.spot_count() {
      if could_be_at(reading, entry, stop) { not is_missed(visit, spot_of(reading, stop)) }
    }
}

pub spec fn is_unsettled_size(visit: Visit, entry: Int) -> Bool {
  visit.reading.entries.get(entry) is some(:girth(_))
    and not visit.reading.matches.has(entry)
    and not is_settled(visit, entry)
}

// How many of a walk's entries before `end` are such sizes.
pub spec fn unsettled_sizes(visit: Visit, end: Int) -> Int {
  range_list(0, end).count(entry => is_unsettled_size(visit, entry))
}

// ---- Sizes that weren't placed ----

// Whether a spot is in the stretch of a size that wasn't placed, settled or not.
pub spec fn may_have_unplaced_size(reading: Reading, spot: Int) -> Bool {
  any entry, mark in reading.entries {
    mark is :girth(_)
      and not reading.matches.has(entry)
      and could_be_at(reading, entry, stop_of(reading, spot))
  }
}

// Whether a spot's stretch has more sizes than spots that weren't known to be empty before.
pub spec fn is_overfull(earlier: [Visit], reading: Reading, spot: Int) -> Bool {
  stop = stop_of(reading, spot)
  first = bound_before(reading, stop)
  last = bound_after(reading, stop)
  room =
    range_list(first + 1, last).count(other => not is_known_empty(earlier, spot_of(reading, other)))
  sizes = range_list(entry_of(reading, first) + 1, entry_of(reading, last))
    .count(entry => reading.entries.get(entry) is some(:girth(_)))
  not is_bound(reading, stop) and room < sizes
}

// ---- Stumps that weren't placed ----

pub spec fn is_mature_at(marks: [Mark], spot: Int) -> Bool {
  marks.get(spot) is some(:girth(girth)) and girth >= 30
}

// A spot is room for an x unless it was one of the known `gaps` after that x's year, or has a
// mature size in the `marks` of the next.
pub spec fn is_room(gaps: [Bool], marks: [Mark], spot: Int) -> Bool {
  gaps.get(spot) != some(true) and not is_mature_at(marks, spot)
}

// Whether the stretch between two bounds has less room than it had x entries. Those weren't placed,
// or they'd be bounds themselves.
pub spec fn lacks_room(
  reading: Reading,
  first: Int,
  last: Int,
  gaps: [Bool],
  marks: [Mark],
) -> Bool {
  room = range_list(first + 1, last).count(stop => is_room(gaps, marks, spot_of(reading, stop)))
  stumps = range_list(entry_of(reading, first) + 1, entry_of(reading, last))
    .count(entry => reading.entries.get(entry) == :stump)
  room < stumps
}

pub spec fn may_be_stump_of(before: Visit, gaps: [Bool], marks: [Mark], spot: Int) -> Bool {
  reading = before.reading
  stop = stop_of(reading, spot)
  is_mature_at(marks, spot)
    and not is_bound(reading, stop)
    and lacks_room(reading, bound_before(reading, stop), bound_after(reading, stop), gaps, marks)
    and not settles(before, bound_before(reading, stop), bound_after(reading, stop))
}

// Whether a walk shows a mature size at a spot that may have been entered as a stump last year.
pub spec fn may_be_stump(earlier: [Visit], year: Int, marks: [Mark], spot: Int) -> Bool {
  any before in earlier {
    before.year == year - 1
      and may_be_stump_of(before, known_gaps(earlier, marks.size), marks, spot)
  }
}

// ---- Carrying over ----

// Whether a row was walked, and nothing that was typed for it belongs to a spot or may be its size.
pub spec fn is_walked_past(reading: Reading, checks: [Check], spot: Int) -> Bool {
  not reading.entries.is_empty()
    and reading.matches.get(stop_of(reading, spot)) is some(none)
    and checks.get(spot) is not some(:placed(_, _))
    and not may_have_unplaced_size(reading, spot)
}

pub spec fn is_mature_in(visits: [Visit], year: Int, spot: Int) -> Bool {
  any visit in visits {
    visit.year == year and recorded(visit, spot) is :girth(girth) and girth >= 30
  }
}

// The mark in a cell. A known empty spot that was walked past has its last undoubted entry, unless
// that would put a stump in the year before a mature tree.
pub spec fn printed(visits: [Visit], at: Int, spot: Int) -> Mark {
  visit = visits.get(at) else return :unmeasured
  if is_walked_past(visit.reading, visit.checks, spot)
      and is_known_empty(visits[..at], spot)
      and trusted(visits[..at], spot) is some(sure)
      and not (recorded(sure, spot) == :stump and is_mature_in(visits, visit.year + 1, spot)) {
    recorded(sure, spot)
  } else {
    recorded(visit, spot)
  }
}

// ---- Which spots are missed, carried over or doubted ----

pub spec fn status_at(earlier: [Visit], visit: Visit, spot: Int) -> Status {
  if recorded(visit, spot) == :unmeasured {
    if not is_known_empty(earlier, spot) or is_overfull(earlier, visit.reading, spot) {
      return :missed
    }

    return if is_walked_past(visit.reading, visit.checks, spot) { :carried } else { :clear }
  }

  if is_confirmed(visit, spot) { return :clear }

  limit = limit_for(gains(earlier, visit.year, all_recorded(visit)))
  is_unlikely = visit.may_be_reversed and not is_checked(visit, spot)
    or not fits(earlier, visit.year, all_recorded(visit), spot)
    or is_sudden(earlier, visit.year, spot, recorded(visit, spot), limit)
  is_suspect = may_be_stump(earlier, visit.year, all_recorded(visit), spot)
  if not is_unlikely and not is_suspect { return :clear }
  :doubted(Doubt { is_unlikely, may_be_stump: is_suspect })
}

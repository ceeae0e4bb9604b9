// What must never happen to the owner's records, whatever the finer rules on growth are.
part of history

// **A careful walk is never scrambled.** If every tree had a size on the last walk, and has gained
// from 0 to 15 cm a year since, the walk gives each the size that was typed for it.
pub proof fn steady_trees_keep_their_sizes(row: Row, at: Size) {
  require 1 <= at < row.visits.size

  spec before = row.visits[at - 1]
  spec visit = row.visits[at]
  spec typed = rules.by_position(visit.reading.entries, row.number)

  require typed.size == row.spot_count
  require every spot in 0..row.spot_count {
    rules.recorded(before, spot) is :girth(then)
      and typed[spot] is :girth(now)
      and then <= now <= then + 15 * (visit.year - before.year)
  }

  claim every spot in 0..row.spot_count { visit.reading.mark_at(spot) == typed[spot] }

  // Each size follows from the last walk's, so the walk is complete.
  prove every spot in 0..row.spot_count { rules.latest(row.visits[..at], spot) == before }
  prove rules.is_complete(row.visits[..at], visit, row.number)
}

// **A wild size never passes unmarked.** If a tree had an undoubted size on the last walk, one
// that's over 2 cm less, or over 30 cm a year more, is doubted unless it was measured twice.
pub proof fn wild_sizes_are_doubted(row: Row, at: Size, spot: Size) {
  require 1 <= at < row.visits.size, spot < row.spot_count

  spec before = row.visits[at - 1]
  spec visit = row.visits[at]
  claim if rules.recorded(before, spot) is :girth(then)
      and before.statuses[spot] is not :doubted(_)
      and rules.recorded(visit, spot) is :girth(now)
      and (now < then - 2 or now > then + 30 * (visit.year - before.year)) {
    visit.statuses[spot] is :doubted(_) or rules.is_confirmed(visit, spot)
  }

  if rules.recorded(before, spot) is :girth(_) and before.statuses[spot] is not :doubted(_) {
    prove rules.latest(row.visits[..at], spot) == before
    prove rules.trusted(row.visits[..at], spot) == before
  }
}

// **A large tree never appears unmarked at an empty spot.** If the last walk has an undoubted x or
// g there, or walked past it as one, a size of over 30 cm a year is doubted unless it was measured
// twice.
pub proof fn sudden_trees_are_doubted(row: Row, at: Size, spot: Size) {
  require 1 <= at < row.visits.size, spot < row.spot_count

  spec before = row.visits[at - 1]
  spec visit = row.visits[at]

  require rules.printed(row.visits, at - 1, spot) is :stump | :gap
    or rules.is_walked_past(before.reading, before.checks, spot)
  require before.statuses[spot] is not :doubted(_) | :missed

  claim if rules.recorded(visit, spot) is :girth(now) and now > 30 * (visit.year - before.year) {
    visit.statuses[spot] is :doubted(_) or rules.is_confirmed(visit, spot)
  }

  spec earlier = row.visits[..at]
  if rules.recorded(before, spot) == :unmeasured {
    prove rules.is_carried(before, spot)
    prove rules.is_known_empty(row.visits[..at - 1], spot)
    prove rules.latest(earlier, spot) == rules.latest(row.visits[..at - 1], spot)
    prove rules.trusted(earlier, spot) == rules.trusted(row.visits[..at - 1], spot)
    prove rules.carried_years_ago(earlier, visit.year, spot) == visit.year - before.year
  } else {
    prove rules.recorded(before, spot) is :stump | :gap
    prove rules.latest(earlier, spot) == before and rules.trusted(earlier, spot) == before
    prove if rules.recorded(visit, spot) is :girth(now) and now > 30 * (visit.year - before.year) {
      not rules.fits(earlier, visit.year, rules.all_recorded(visit), spot)
    }
  }
}

// **A skipped tree is never written off.** An unmeasured spot counts as missed, unless some earlier
// walk found a stump or a gap there that wasn't doubted.
pub proof fn skipped_trees_are_missed(row: Row, at: Size, spot: Size) {
  require at < row.visits.size, spot < row.spot_count

  spec visit = row.visits[at]
  claim if rules.recorded(visit, spot) == :unmeasured and visit.statuses[spot] != :missed {
    any before in row.visits[..at] {
      rules.recorded(before, spot) is :stump | :gap and before.statuses[spot] is not :doubted(_)
    }
  }
}

// **A stump never grows back unnoticed, though it wasn't placed.** If every spot where it could
// have stood shows a gap that year, or a size of 30 cm or more the next, each of those sizes is
// doubted or was measured twice, unless checks settled the stump.
pub proof fn unplaced_stumps_are_remembered(row: Row, at: Size, entry: Size, stop: Size) {
  require 1 <= at < row.visits.size, stop < row.spot_count

  spec before = row.visits[at - 1].reading
  spec visit = row.visits[at]

  require visit.year == row.visits[at - 1].year + 1
  require entry < before.entries.size and before.entries[entry] == :stump
  require not rules.is_settled(row.visits[at - 1], entry)
  require rules.could_be_at(before, entry, stop)
  require every other in 0..row.spot_count {
    if rules.could_be_at(before, entry, other) {
      rules.printed(row.visits, at - 1, rules.spot_of(before, other)) == :gap
        or rules.recorded(visit, rules.spot_of(before, other)) is :girth(girth) and girth >= 30
    }
  }

  spec spot = rules.spot_of(before, stop)
  claim if rules.recorded(visit, spot) is :girth(girth) and girth >= 30 {
    rules.is_doubted(visit, spot) or rules.is_confirmed(visit, spot)
  }

  spec gaps = rules.known_gaps(row.visits[..at], row.spot_count)
  prove every other in 0..row.spot_count {
    if rules.could_be_at(before, entry, other) {
      not rules.is_room(gaps, rules.all_recorded(visit), rules.spot_of(before, other))
    }
  } by {
    prove rules.walked(row.visits[at - 1], rules.spot_of(before, other)) == :unmeasured
    printed_gaps_are_known(row, at - 1, rules.spot_of(before, other))
  }

  full_stretch_lacks_room(row.visits[at - 1], gaps, rules.all_recorded(visit), entry, stop)
}

// A g that the walk didn't give a spot was carried over or checked, so it isn't doubted.
proof fn printed_gaps_are_known(row: Row, at: Size, spot: Size) {
  require at < row.visits.size, spot < row.spot_count
  require rules.walked(row.visits[at], spot) == :unmeasured

  spec visit = row.visits[at]
  spec through = row.visits[..at + 1]
  claim if rules.printed(row.visits, at, spot) == :gap { rules.is_known_gap(through, spot) }

  if rules.printed(row.visits, at, spot) == :gap {
    if rules.recorded(visit, spot) == :unmeasured {
      carrying_hides_nothing(row, at, spot)
      prove rules.latest(through, spot) == rules.latest(row.visits[..at], spot)
      prove rules.trusted(through, spot) == rules.trusted(row.visits[..at], spot)
    } else {
      prove rules.recorded(visit, spot) == :gap and rules.is_checked(visit, spot)
      prove visit.statuses[spot] == :clear
      prove rules.latest(through, spot) == visit and rules.trusted(through, spot) == visit
    }
  }
}

proof fn full_stretch_lacks_room(
  visit: Visit,
  gaps: [Bool],
  marks: [Mark],
  entry: Size,
  stop: Size,
) {
  spec before = visit.reading

  require not rules.is_settled(visit, entry)
  require entry < before.entries.size and before.entries[entry] == :stump
  require stop < before.spot_count() and rules.could_be_at(before, entry, stop)
  require every other in 0..before.spot_count() {
    if rules.could_be_at(before, entry, other) {
      not rules.is_room(gaps, marks, rules.spot_of(before, other))
    }
  }

  spec spot = rules.spot_of(before, stop)
  claim if rules.is_mature_at(marks, spot) { rules.may_be_stump_of(visit, gaps, marks, spot) }

  spec first = rules.bound_before(before, stop)
  spec last = rules.bound_after(before, stop)
  prove every other in first + 1..last { not rules.is_bound(before, other) }

  // The x is one of the stretch's entries, and none of its spots has room for it.
  spec between = range_list(rules.entry_of(before, first) + 1, rules.entry_of(before, last))
  prove between[entry - rules.entry_of(before, first) - 1] == entry
  prove range_list(first + 1, last)
      .count(other => rules.is_room(gaps, marks, rules.spot_of(before, other)))
    == 0
}

// **A check never goes astray.** The last pair that names a tree is shown at that tree, unless it
// would put a mature tree on last year's stump, and then it's kept as not placed.
pub proof fn checks_reach_their_trees(row: Row, at: Size, index: Size) {
  require at < row.visits.size, index < row.visits[at].pairs.size

  spec visit = row.visits[at]
  spec pair = visit.pairs[index]
  spec spot = pair.tree - 1

  require spot < row.spot_count
  require every later in index + 1..visit.pairs.size { visit.pairs[later].tree != pair.tree }

  claim if pair.mark is :girth(girth)
      and girth >= 30
      and rules.was_stump_last_year(row.visits[..at], visit.year, spot) {
    visit.checks[spot] == :not_placed(pair.mark)
      and visit.mark_at(spot) == visit.reading.mark_at(spot)
  } else {
    visit.mark_at(spot) == pair.mark
  }
}

// **A check never touches another tree.** One that no pair names shows what the walk gave it, and
// isn't confirmed.
pub proof fn unnamed_trees_keep_their_entries(row: Row, at: Size, spot: Size) {
  require at < row.visits.size, spot < row.spot_count

  spec visit = row.visits[at]

  require every pair in visit.pairs { pair.tree != spot + 1 }

  claim visit.mark_at(spot) == visit.reading.mark_at(spot) and not rules.is_confirmed(visit, spot)
}

// **A size that's right can always be cleared.** If a tree's latest check repeats the walk's size,
// it has no !.
pub proof fn repeated_sizes_are_cleared(row: Row, at: Size, spot: Size) {
  require at < row.visits.size, spot < row.spot_count

  spec visit = row.visits[at]
  spec walked = visit.reading.mark_at(spot)

  require walked is :girth(_) and rules.entered_for(visit.pairs, spot).last() == walked

  claim visit.mark_at(spot) == walked and visit.statuses[spot] == :clear
}

// **Nothing is settled unless the owner went back.**
pub proof fn only_checks_settle(row: Row, at: Size, entry: Size) {
  require at < row.visits.size, row.visits[at].pairs.is_empty()
  claim not rules.is_settled(row.visits[at], entry)
}

// **Carrying over only ever turns a ? into an x or a g,** and never that of a missed tree. So no
// size, ! or reason to walk again is hidden by it or made up.
pub proof fn carrying_hides_nothing(row: Row, at: Size, spot: Size) {
  require at < row.visits.size, spot < row.spot_count

  spec visit = row.visits[at]
  spec cell = rules.printed(row.visits, at, spot)
  claim if cell != visit.mark_at(spot) {
    visit.mark_at(spot) == :unmeasured
      and cell is :stump | :gap
      and visit.statuses[spot] == :carried
  }

  stretches.overfull_spots_have_sizes(row.visits[..at], visit.reading, spot)
}

// **A missed tree is never printed as a stump or a gap.** If it had a size, doubted or not, and no
// entry since, it has a ?.
pub proof fn missed_trees_stay_unmeasured(row: Row, sized: Size, at: Size, spot: Size) {
  require sized < at < row.visits.size, spot < row.spot_count
  require row.visits[sized].mark_at(spot) is :girth(_)
  require every later in sized + 1..at + 1 {
    rules.recorded(row.visits[later], spot) == :unmeasured
  }

  claim rules.printed(row.visits, at, spot) == :unmeasured
}

// **A size that wasn't placed is never written off.** If it can only have stood at known stumps or
// gaps, each of them is a missed tree, and has a ?, until it gets an entry.
pub proof fn unplaced_sizes_are_remembered(
  row: Row,
  sized: Size,
  entry: Size,
  stop: Size,
  at: Size,
) {
  require sized <= at < row.visits.size, stop < row.spot_count

  spec reading = row.visits[sized].reading
  spec spot = rules.spot_of(reading, stop)

  require entry < reading.entries.size and reading.entries[entry] is :girth(_)
  require rules.could_be_at(reading, entry, stop)
  require every other in 0..row.spot_count {
    if rules.could_be_at(reading, entry, other) {
      rules.is_known_empty(row.visits[..sized], rules.spot_of(reading, other))
    }
  }

  require every later in sized..at + 1 { rules.recorded(row.visits[later], spot) == :unmeasured }

  claim row.visits[at].statuses[spot] == :missed
  claim rules.printed(row.visits, at, spot) == :unmeasured

  empty_stretch_is_overfull(row.visits[..sized], reading, entry, stop)
  missed_trees_stay_missed(row, sized, at, spot)
  carrying_hides_nothing(row, at, spot)
}

proof fn empty_stretch_is_overfull(earlier: [Visit], reading: Reading, entry: Size, stop: Size) {
  require entry < reading.entries.size and reading.entries[entry] is :girth(_)
  require stop < reading.spot_count() and rules.could_be_at(reading, entry, stop)
  require every other in 0..reading.spot_count() {
    if rules.could_be_at(reading, entry, other) {
      rules.is_known_empty(earlier, rules.spot_of(reading, other))
    }
  }

  claim rules.is_overfull(earlier, reading, rules.spot_of(reading, stop))

  spec first = rules.bound_before(reading, stop)
  spec last = rules.bound_after(reading, stop)
  prove every other in first + 1..last { not rules.is_bound(reading, other) }

  // The size is one of the stretch's entries, and none of its spots may have had a tree.
  spec between = range_list(rules.entry_of(reading, first) + 1, rules.entry_of(reading, last))
  prove between[entry - rules.entry_of(reading, first) - 1] == entry
  prove range_list(first + 1, last)
      .count(other => not rules.is_known_empty(earlier, rules.spot_of(reading, other)))
    == 0
}

proof fn missed_trees_stay_missed(row: Row, missed: Size, at: Size, spot: Size) {
  require missed <= at < row.visits.size, spot < row.spot_count
  require row.visits[missed].statuses[spot] == :missed
  require every later in missed..at + 1 { rules.recorded(row.visits[later], spot) == :unmeasured }

  claim row.visits[at].statuses[spot] == :missed

  if missed < at { missed_trees_stay_missed(row, missed, at - 1, spot) }
}

// **No printed stump is a mature tree the next year,** whether it was entered or carried over.
pub proof fn printed_stumps_never_mature(row: Row, before: Size, after: Size, spot: Size) {
  require before < row.visits.size, after < row.visits.size, spot < row.spot_count
  require row.visits[after].year == row.visits[before].year + 1
  require rules.printed(row.visits, before, spot) == :stump

  claim if rules.printed(row.visits, after, spot) is :girth(girth) { girth < 30 }
}

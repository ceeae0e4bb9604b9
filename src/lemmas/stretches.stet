// Proves that the stretches which the code finds are those of rules.stet.
part of stretches

spec fn is_bound_or_start(reading: Reading, stop: Int) -> Bool {
  stop == -1 or rules.is_bound(reading, stop)
}

// The indexes of the entries that were typed between two bounds.
spec fn entries_between(reading: Reading, first: Int, last: Int) -> [Int] {
  range_list(rules.entry_of(reading, first) + 1, rules.entry_of(reading, last))
}

spec fn sizes_between(reading: Reading, first: Int, last: Int) -> Int {
  entries_between(reading, first, last)
    .count(entry => reading.entries.get(entry) is some(:girth(_)))
}

spec fn stumps_between(reading: Reading, first: Int, last: Int) -> Int {
  entries_between(reading, first, last).count(entry => reading.entries.get(entry) == :stump)
}

// Whether these are the bounds of one stretch. They may be past the ends of the row.
spec fn are_bounds(reading: Reading, first: Int, last: Int) -> Bool {
  first < last
    and is_bound_or_start(reading, first)
    and (last == reading.spot_count() or rules.is_bound(reading, last))
    and every stop in first + 1..last { not rules.is_bound(reading, stop) }
}

spec fn is_stretch_of(stretch: Stretch, reading: Reading) -> Bool {
  are_bounds(reading, stretch.first - 1, stretch.end)
    and stretch.sizes == sizes_between(reading, stretch.first - 1, stretch.end)
    and stretch.stumps == stumps_between(reading, stretch.first - 1, stretch.end)
}

// Where a stretch has to begin, if it's to follow the first `count` of these.
spec fn start_of(stretches: [Stretch], count: Int) -> Int {
  if stretches.get(count - 1) is some(before) { before.end + 1 } else { 0 }
}

// Whether these are all of the stretches that begin before a stop, in order.
spec fn are_stretches_before(stretches: [Stretch], reading: Reading, stop: Int) -> Bool {
  start_of(stretches, stretches.size) == stop and every at, stretch in stretches {
    stretch.first == start_of(stretches, at) and is_stretch_of(stretch, reading)
  }
}

// Whether a stop is in a stretch that passes `test`.
spec fn passes(reading: Reading, stop: Int, test: pure fn(Stretch) -> Bool) -> Bool {
  first = rules.bound_before(reading, stop)
  last = rules.bound_after(reading, stop)
  not rules.is_bound(reading, stop) and test(Stretch {
    first: first + 1,
    end: last,
    sizes: sizes_between(reading, first, last),
    stumps: stumps_between(reading, first, last),
  })
}

proof fn bounds_agree(reading: Reading, first: Int, last: Int) {
  require are_bounds(reading, first, last)
  claim every stop in first + 1..last {
    rules.bound_before(reading, stop) == first and rules.bound_after(reading, stop) == last
  }
}

// An entry that was typed between two bounds wasn't placed, unless it's a ?, and could have been
// made at just the stops between them.
proof fn entry_agrees(reading: Reading, first: Int, last: Int, entry: Int) {
  require are_bounds(reading, first, last)
  require rules.entry_of(reading, first) < entry < rules.entry_of(reading, last)

  claim if reading.entries[entry] != :unmeasured { not reading.matches.has(entry) }
  claim every stop in 0..reading.spot_count() {
    rules.could_be_at(reading, entry, stop) == (first < stop < last)
  }
}

// A spot may have an unplaced size just when its stretch has a size.
proof fn sizes_agree(reading: Reading, spot: Size) {
  require spot < reading.spot_count()

  spec stop = rules.stop_of(reading, spot)
  spec first = rules.bound_before(reading, stop)
  spec last = rules.bound_after(reading, stop)
  claim rules.may_have_unplaced_size(reading, spot)
    == (not rules.is_bound(reading, stop) and sizes_between(reading, first, last) > 0)

  spec between = entries_between(reading, first, last)
  if not rules.is_bound(reading, stop) {
    prove are_bounds(reading, first, last)
    if between.first_where(entry => reading.entries.get(entry) is some(:girth(_))) is some(entry) {
      // That size wasn't placed, and could have been made at this stop.
      entry_agrees(reading, first, last, entry)
    } else {
      prove every entry, mark in reading.entries {
        if mark is :girth(_) { not rules.could_be_at(reading, entry, stop) }
      } by {
        prove if rules.could_be_at(reading, entry, stop) {
          between[entry - rules.entry_of(reading, first) - 1] == entry
        }
      }
    }
  }
}

// A stretch adds all of its sizes to the unsettled ones, or else none.
proof fn settling_agrees(visit: Visit, stretch: Stretch) {
  require is_stretch_of(stretch, visit.reading)

  spec reading = visit.reading
  spec first = stretch.first - 1
  spec start = rules.entry_of(reading, first)
  spec end = rules.entry_of(reading, stretch.end)
  spec added = if rules.settles(visit, first, stretch.end) { 0 } else { stretch.sizes }
  claim rules.unsettled_sizes(visit, end) == rules.unsettled_sizes(visit, start) + added

  prove every entry in start + 1..end {
    rules.is_unsettled_size(visit, entry)
      == (reading.entries.get(entry) is some(:girth(_))
        and not rules.settles(visit, first, stretch.end))
  } by {
    // The stops where the entry could have been made are just the stretch's.
    entry_agrees(reading, first, stretch.end, entry)
  }

  prove entries_between(reading, first, stretch.end)
      .count(entry => rules.is_unsettled_size(visit, entry))
    == added
  prove range_list(0, end)
    == range_list(0, start + 1) + entries_between(reading, first, stretch.end)
}

// A spot is only overfull if it's in the stretch of a size that wasn't placed.
pub proof fn overfull_spots_have_sizes(earlier: [Visit], reading: Reading, spot: Size) {
  require spot < reading.spot_count()
  claim if rules.is_overfull(earlier, reading, spot) { rules.may_have_unplaced_size(reading, spot) }

  sizes_agree(reading, spot)
}

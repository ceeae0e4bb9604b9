// A walk's placed entries, other than a ?, cut its row into stretches. The entries that weren't
// placed lie in those.
import ./history { Visit }
import ./reading { Reading, in_row_order }
import ./rules
import ./tally { Mark }

// Says of each spot whether it's in a stretch that passes `test`. That's given the stretch's first
// stop, the one after its last, and the entries that were typed in it.
pub fn spots_where(reading: Reading, test: pure fn(Size, Size, [Mark]) -> Bool) -> List<Bool> {
  claim result.size == reading.spot_count()
  claim every spot, is_inside in result {
    is_inside == passes(reading, rules.stop_of(reading, spot), test)
  }

  entries = reading.entries

  // `found` has an answer for each stop up to the last bound, and the next stretch begins there.
  var found = List<Bool>(), first_entry: Size = 0
  for stop, matched in reading.matches {
    invariant is_bound_or_start(reading, found.size - 1)
      and found.size <= stop
      and first_entry == rules.entry_of(reading, found.size - 1) + 1
      and every other in found.size..stop { not rules.is_bound(reading, other) }
    invariant every done, is_inside in found { is_inside == passes(reading, done, test) }

    entry = matched else continue
    if entries[entry] == :unmeasured { continue }

    proof bounds_agree(reading, found.size - 1, stop)
    found.grow_to(stop, test(found.size, stop, entries[first_entry..entry]))
    found.push(false)
    first_entry = entry + 1
  }

  end = reading.spot_count()
  proof bounds_agree(reading, found.size - 1, end)
  found.grow_to(end, test(found.size, end, entries[first_entry..]))
  in_row_order(found, reading.direction)
}

spec fn passes(reading: Reading, stop: Int, test: pure fn(Size, Size, [Mark]) -> Bool) -> Bool {
  first = rules.bound_before(reading, stop)
  last = rules.bound_after(reading, stop)
  not rules.is_bound(reading, stop)
    and test(
      first + 1,
      last,
      reading.entries[rules.entry_of(reading, first) + 1..rules.entry_of(reading, last)],
    )
}

spec fn is_bound_or_start(reading: Reading, stop: Int) -> Bool {
  stop == -1 or rules.is_bound(reading, stop)
}

proof fn bounds_agree(reading: Reading, first: Int, last: Int) {
  require first < last, is_bound_or_start(reading, first)
  require last == reading.spot_count() or rules.is_bound(reading, last)
  require every stop in first + 1..last { not rules.is_bound(reading, stop) }

  claim every stop in first + 1..last {
    rules.bound_before(reading, stop) == first and rules.bound_after(reading, stop) == last
  }
}

// A spot is only overfull if it's in the stretch of a size that wasn't placed.
pub proof fn overfull_spots_have_sizes(earlier: [Visit], reading: Reading, spot: Size) {
  require spot < reading.spot_count()
  claim if rules.is_overfull(earlier, reading, spot) { rules.may_have_unplaced_size(reading, spot) }

  spec stop = rules.stop_of(reading, spot)
  spec first = rules.bound_before(reading, stop)
  spec last = rules.bound_after(reading, stop)
  spec between = range_list(rules.entry_of(reading, first) + 1, rules.entry_of(reading, last))
  if not rules.is_bound(reading, stop)
      and between.first_where(entry => reading.entries.get(entry) is some(:girth(_)))
        is some(entry) {
    prove rules.could_be_at(reading, entry, stop)
  }
}

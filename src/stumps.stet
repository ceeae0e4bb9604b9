// What follows from an x that wasn't placed. It lies in a stretch: the spots between the nearest
// placed entries before and after it, other than a ?. Which of them it was can't be known, but the
// next year they can't all be mature trees, unless checks have settled it.
import ./growth
import ./history { Visit }
import ./placing { along }
import ./reading { Reading }
import ./rules
import ./settling
import ./tally { Mark }

// Says of each spot whether its size in `marks` may be on a stump that the walk `before` didn't
// place.
pub fn suspects(before: Visit, marks: [Mark]) -> List<Bool> {
  require marks.size == before.reading.spot_count()
  claim result.size == marks.size
  claim every spot, is_suspect in result {
    is_suspect == rules.may_be_stump_of(before, marks, spot)
  }

  last_year = before.reading
  entries = last_year.entries
  stops = along(marks, last_year.direction)

  // `found` has an answer for each stop up to the last bound, and the next stretch begins there.
  var found = List<Bool>(), first_entry: Size = 0
  for stop, matched in last_year.matches {
    invariant is_bound_or_start(last_year, found.size - 1)
      and found.size <= stop
      and first_entry == rules.entry_of(last_year, found.size - 1) + 1
      and every other in found.size..stop { not rules.is_bound(last_year, other) }
    invariant are_suspects(found, before, marks)

    entry = matched else continue
    if entries[entry] == :unmeasured { continue }

    proof stretch_agrees(last_year, marks, stops, found.size - 1, stop)
    is_settled = settling.settles(before, found.size, stop)
    found += suspects_in_stretch(entries[first_entry..entry], stops[found.size..stop], is_settled)
    found.push(false)
    first_entry = entry + 1
  }

  proof stretch_agrees(last_year, marks, stops, found.size - 1, stops.size)
  is_settled = settling.settles(before, found.size, stops.size)
  found += suspects_in_stretch(entries[first_entry..], stops[found.size..], is_settled)
  along(found, last_year.direction)
}

// `entries` were typed in the stretch last year, and `marks` are what it shows now.
fn suspects_in_stretch(entries: [Mark], marks: [Mark], is_settled: Bool) -> List<Bool> {
  lacks_room = not is_settled and is_crowded(entries, marks)
  marks.map(mark => lacks_room and growth.is_mature(mark))
}

// Each x needs a spot of its own that has no mature tree.
fn is_crowded(entries: [Mark], marks: [Mark]) -> Bool {
  marks.count(mark => not growth.is_mature(mark)) < entries.count(entry => entry == :stump)
}

spec fn is_bound_or_start(reading: Reading, stop: Int) -> Bool {
  stop == -1 or rules.is_bound(reading, stop)
}

spec fn are_suspects(found: [Bool], before: Visit, marks: [Mark]) -> Bool {
  every stop, is_suspect in found {
    is_suspect == rules.may_be_stump_of(before, marks, rules.along(before.reading, stop))
  }
}

// Between two neighbouring bounds, the code counts what rules.stet does.
proof fn stretch_agrees(reading: Reading, marks: [Mark], stops: [Mark], first: Int, last: Int) {
  require marks.size == reading.spot_count(), stops.size == marks.size
  require every stop, mark in stops { mark == marks[rules.along(reading, stop)] }
  require first < last, is_bound_or_start(reading, first)
  require last == marks.size or rules.is_bound(reading, last)
  require every stop in first + 1..last { not rules.is_bound(reading, stop) }

  claim every stop in first + 1..last {
    rules.bound_before(reading, stop) == first and rules.bound_after(reading, stop) == last
  }

  claim rules.lacks_room(reading, first, last, marks) == is_crowded(
    reading.entries[rules.entry_of(reading, first) + 1..rules.entry_of(reading, last)],
    stops[first + 1..last],
  )
}

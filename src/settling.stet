// An entry that wasn't placed lies in a stretch: the spots between the nearest placed entries
// before and after it, other than a ?. Checks don't alter a stretch, but they can leave nothing to
// find in it. Its entries are then settled.
import ./history { Visit }
import ./reading { Reading }
import ./rules

pub fn is_settled(visit: Visit, entry: Size) -> Bool {
  require not visit.reading.matches.has(entry)
  claim result == rules.is_settled(visit, entry)

  (first, end) = stretch_of(visit.reading, entry)
  settles(visit, first, end)
}

// Whether the stops from `first` up to `end` have a checked tree, and none that was missed.
pub fn settles(visit: Visit, first: Size, end: Size) -> Bool {
  require first <= end <= visit.reading.spot_count()
  claim result == rules.settles(visit, first - 1, end)

  var has_check = false
  for stop in first..end {
    spot = visit.reading.spot_of(stop)
    if visit.statuses[spot] == :missed { return false }
    if visit.checks[spot] is :placed(_, _) { has_check = true }
  }

  has_check
}

// Says of each spot whether it's in the stretch of a size that wasn't placed.
pub fn in_stretches_of_sizes(reading: Reading) -> List<Bool> {
  claim result.size == reading.spot_count()
  claim every spot, is_inside in result { is_inside == rules.may_have_unplaced_size(reading, spot) }

  var found = List.filled(reading.spot_count(), false)
  for entry, mark in reading.entries {
    invariant found.size == reading.spot_count() and every spot, is_inside in found {
      is_inside == any done in 0..entry {
        reading.entries[done] is :girth(_)
          and not reading.matches.has(done)
          and rules.could_be_at(reading, done, rules.stop_of(reading, spot))
      }
    }

    if mark is not :girth(_) or reading.matches.has(entry) { continue }

    (first, end) = stretch_of(reading, entry)
    spec before = found
    for stop in first..end {
      invariant found.size == before.size and every spot, is_inside in found {
        is_inside == (before[spot] or first <= rules.stop_of(reading, spot) < stop)
      }

      found[reading.spot_of(stop)] = true
    }
  }

  found
}

// Returns the first stop of an unplaced entry's stretch, and the one after its last.
fn stretch_of(reading: Reading, unplaced: Size) -> (Size, Size) {
  require not reading.matches.has(unplaced)
  claim result.0 <= result.1 <= reading.spot_count()
  claim every stop in 0..reading.spot_count() {
    (result.0 <= stop < result.1) == rules.could_be_at(reading, unplaced, stop)
  }

  var first: Size = 0
  for stop, matched in reading.matches {
    entry = matched else continue
    if reading.entries[entry] == :unmeasured { continue }
    if entry > unplaced { return (first, stop) }
    first = stop + 1
  }

  (first, reading.spot_count())
}

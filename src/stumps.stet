// What follows from an x that wasn't placed. It lies in a stretch: the spots between the nearest
// placed entries before and after it, other than a ?. Which of them it was can't be known, but the
// next year they can't all be mature trees, unless checks have settled it.
import ./growth
import ./history { Visit }
import ./placing { along }
import ./rules
import ./settling
import ./stretches
import ./tally { Mark }

// Says of each spot whether its size in `marks` may be on a stump that the walk `before` didn't
// place.
pub fn suspects(before: Visit, marks: [Mark]) -> List<Bool> {
  require marks.size == before.reading.spot_count()
  claim result.size == marks.size
  claim every spot, is_suspect in result {
    is_suspect == rules.may_be_stump_of(before, marks, spot)
  }

  stops = along(marks, before.reading.direction)
  lacks_room = stretches.spots_where(before.reading, (first, end, entries) => {
    is_crowded(entries, stops[first..end]) and not settling.settles(before, first, end)
  })

  List.filled_by(marks.size, spot => lacks_room[spot] and growth.is_mature(marks[spot]))
}

// Each x needs a spot of its own that has no mature tree.
fn is_crowded(entries: [Mark], marks: [Mark]) -> Bool {
  marks.count(mark => not growth.is_mature(mark)) < entries.count(entry => entry == :stump)
}

// What follows from an x that wasn't placed. It lies in a stretch: the spots between the nearest
// placed entries before and after it, other than a ?. Which of them it was can't be known, but the
// next year they can't all be mature trees, unless checks have settled it.
import ./growth
import ./history { Visit }
import ./reading { in_walking_order }
import ./rules
import ./settling
import ./stretches
import ./tally { Mark }

// Says of each spot whether its size in `marks` may be on a stump that the walk `before` didn't
// place. `gaps` says which spots were known gaps after that walk and its checks.
pub fn suspects(before: Visit, gaps: [Bool], marks: [Mark]) -> List<Bool> {
  require marks.size == before.reading.spot_count(), gaps.size == marks.size
  claim result.size == marks.size
  claim every spot, is_suspect in result {
    is_suspect == rules.may_be_stump_of(before, gaps, marks, spot)
  }

  // Each x needs a spot of its own, which wasn't a gap and has no mature tree.
  room_by_spot =
    List.filled_by(marks.size, spot => not gaps[spot] and not growth.is_mature(marks[spot]))
  room = in_walking_order(room_by_spot, before.reading.direction)
  lacks_room = stretches.spots_where(before.reading, (first, end, entries) => {
    room[first..end].count(is_room => is_room) < entries.count(entry => entry == :stump)
      and not settling.settles(before, first, end)
  })

  List.filled_by(marks.size, spot => lacks_room[spot] and growth.is_mature(marks[spot]))
}

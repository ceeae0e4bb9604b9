// What the owner found on going back to single trees, after a walk.
import ./book { Pair }
import ./growth { Past }
import ./rules
import ./tally { Mark }

// A tree's latest check in one year.
pub type Check =
  | unchecked
  | placed(Mark)
  | not_placed(Mark)  // It's a mature size, and the spot showed a stump the year before.

// Returns a check for each spot. `pairs` has the oldest first.
pub fn by_spot(pairs: [Pair], pasts: [Past]) -> List<Check> {
  require every pair in pairs { pair.tree <= pasts.size }
  claim result.size == pasts.size
  claim every spot, check in result {
    check == rules.check_from(pairs, spot, pasts[spot].was_stump_last_year)
  }

  var checks = List.filled(pasts.size, Check.unchecked)
  for pair in pairs {
    spot = pair.tree - 1
    checks[spot] = if pasts[spot].rules_out(pair.mark) {
      :not_placed(pair.mark)
    } else {
      :placed(pair.mark)
    }
  }

  checks
}

// Returns what the table shows for a tree that the walk gave `walked`.
pub fn Check.shown_over(self, walked: Mark) -> Mark {
  if self is :placed(mark) { mark } else { walked }
}

// What the owner found on going back to single trees, after a walk.
import ./book { Pair }
import ./growth
import ./pasts { Past }
import ./rules
import ./tally { Girth, Mark }

// A tree's latest check in one year.
pub type Check =
  | unchecked
  | placed(mark: Mark, replaced: Mark?)  // `replaced` is the check before it, if there was one.
  | not_placed(Mark)  // It's a mature size, and the spot showed a stump the year before.

// Returns a check for each spot. `pairs` has the oldest first.
pub fn by_spot(pairs: [Pair], pasts: [Past]) -> List<Check> {
  require every pair in pairs { pair.tree <= pasts.size }
  claim result.size == pasts.size
  claim every spot, check in result {
    check == rules.check_from(pairs, spot, pasts[spot].was_stump_last_year)
  }

  var checks = List.filled(pasts.size, Check.unchecked)
  for pair in pairs {
    spot = pair.tree - 1
    checks[spot] = if pasts[spot].rules_out(pair.mark) {
      :not_placed(pair.mark)
    } else {
      :placed(pair.mark, checks[spot].entered())
    }
  }

  checks
}

fn Check.entered(self) -> Mark? {
  match self {
    :unchecked => none
    :placed(mark, _) | :not_placed(mark) => mark
  }
}

// Returns what's recorded for a tree that the walk gave `walked`.
pub fn Check.laid_over(self, walked: Mark) -> Mark {
  if self is :placed(mark, _) { mark } else { walked }
}

// Whether a checked size agrees with another measurement of its tree, as closely as a tape can.
pub fn Check.is_confirmed(self, walked: Mark) -> Bool {
  claim result == rules.confirms(self, walked)

  :placed(:girth(girth), replaced) = self else return false
  agrees(girth, walked) or replaced is some(earlier) and agrees(girth, earlier)
}

fn agrees(girth: Girth, mark: Mark) -> Bool {
  mark is :girth(other) and (girth - other).abs() <= growth.tape_error
}

// How much a tree can grow between two walks.
import ./pasts { Past }
import ./rules
import ./tally { Girth, Mark }

// These are all girths, in centimetres.
const lowest_limit = 15
pub const highest_limit = 30
pub const tape_error = 2
const mature_girth = 30

// The most that a tree can plausibly have gained each year. Each walk of each row has its own.
pub type Limit = Int where lowest_limit <= it <= highest_limit

pub type YearsAgo = Int where 1 <= it < 9000  // Years have four digits.

// What an earlier walk found at a spot.
pub data Sighting { years_ago: YearsAgo, mark: Mark, is_doubted: Bool = false }

pub fn is_mature(mark: Mark) -> Bool { mark is :girth(girth) and girth >= mature_girth }

pub fn Sighting.can_become(self, mark: Mark, limit: Limit) -> Bool {
  :girth(girth) = mark else return true  // Any tree can be felled or die.
  -tape_error <= @growth_to(girth) <= limit * @years_ago
}

// A sprout or a new seedling grows from nothing.
pub fn Sighting.growth_to(self, girth: Girth) -> Int {
  if @mark is :girth(earlier) { girth - earlier } else { girth }
}

// Returns the limit of a walk that gives each spot the mark with the same index.
pub fn limit_of_walk(pasts: [Past], marks: [Mark]) -> Limit {
  require marks.size == pasts.size
  claim result == rules.limit_for(
    range_list(0, pasts.size).filter_map(spot => pasts[spot].gain_to(marks[spot]))
  )

  var gains = List<Int>()
  for spot, past in pasts {
    invariant gains == range_list(0, spot).filter_map(done => pasts[done].gain_to(marks[done]))

    if past.gain_to(marks[spot]) is some(gain) { gains.push(gain) }
  }

  limit_of_gains(gains)
}

// The limit is twice the middle yearly gain, so that a few mistyped sizes can't raise it.
pub fn limit_of_gains(gains: [Int]) -> Limit {
  claim result == rules.limit_for(gains)

  // More than half of the gains reach the middle one, and no more than half pass it.
  claim if gains.size < 2 { result == 15 }
  claim if result > 15 { 2 * gains.count(gain => 2 * gain >= result) > gains.size }
  claim if gains.size >= 2 and result < 30 {
    2 * gains.count(gain => 2 * gain > result) <= gains.size
  }

  if gains.size < 2 { return lowest_limit }

  middle = gains.sorted()[(gains.size - 1) / 2]
  prove every size in 8..16 { rules.most_reach(gains, size) == (size <= middle) }
  max(2 * middle.clamp(0, highest_limit / 2), lowest_limit)
}

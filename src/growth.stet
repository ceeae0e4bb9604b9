// What can become of a planting spot between two walks.
import ./rules
import ./tally { Girth, Mark }

// These are all girths, in centimetres.
const lowest_limit = 15
pub const highest_limit = 30
pub const tape_error = 2
const mature_girth = 30

// The most that a tree can plausibly have gained each year. Each walk of each row has its own.
pub type Limit = Int where lowest_limit <= it <= highest_limit

pub type YearsAgo = Int where 1 <= it < 9000  // Years have four digits.

// What an earlier walk found at a spot.
pub data Sighting { years_ago: YearsAgo, mark: Mark, is_doubted: Bool = false }

// What the earlier walks say about one spot.
pub data Past {
  was_stump_last_year: Bool = false,

  // A tree may have stood here on the last walk, whatever was seen before.
  was_missed: Bool = false,

  // The latest sighting that wasn't doubted, and the latest doubted one since. Either may be the
  // wrong one, so a new size may follow from either. With neither, nothing is known of the spot.
  sightings: List<Sighting> = [],

  // When it was last carried over as a stump or a gap, if it's had no undoubted entry since.
  carried_years_ago: YearsAgo? = none,
}

pub fn is_mature(mark: Mark) -> Bool { mark is :girth(girth) and girth >= mature_girth }

// A stump may sprout, but it can't be a mature tree in a year. No alignment may say that it is.
pub fn Past.rules_out(self, mark: Mark) -> Bool {
  claim result == (@was_stump_last_year and mark is :girth(girth) and girth >= 30)

  @was_stump_last_year and is_mature(mark)
}

// A mark that isn't plausible may still be right, or be a typing mistake for the right tree.
pub fn Past.is_plausible(self, mark: Mark, limit: Limit) -> Bool {
  if @rules_out(mark) { return false }
  @sightings.is_empty() or @sightings.any(sighting => sighting.can_become(mark, limit))
}

// Whether a size is too large for a spot that was walked past as empty, and follows from no doubted
// size either. That only brings a !, and has no part in placing a walk.
pub fn Past.is_sudden(self, mark: Mark, limit: Limit) -> Bool {
  years_ago = @carried_years_ago else return false
  mark is :girth(girth)
    and girth > limit * years_ago
    and not @sightings.any(
      sighting => sighting.mark is :girth(_) and sighting.can_become(mark, limit)
    )
}

// Whether the spot is known to be empty. One doubted sighting isn't enough.
pub fn Past.is_known_empty(self) -> Bool {
  not @was_missed
    and @sightings.any(sighting => not sighting.is_doubted)
    and @sightings.all(sighting => sighting.mark is :stump | :gap)
}

// Whether it's known to be empty, and to have no stump either.
pub fn Past.is_known_gap(self) -> Bool {
  @is_known_empty()
    and @sightings.any(sighting => not sighting.is_doubted and sighting.mark == :gap)
}

// The latest sighting, doubted or not, if it was of a tree with a size.
pub fn Past.latest_size(self) -> Sighting? {
  latest = try @sightings.min_by(sighting => sighting.years_ago)
  if latest.mark is :girth(_) { latest } else { none }
}

// The yearly gain that a mark gives the tree, if its latest sighting had a size too.
pub fn Past.gain_to(self, mark: Mark) -> Int? {
  :girth(girth) = mark else return none
  earlier = try @latest_size()
  earlier.growth_to(girth).floor_div(earlier.years_ago)
}

pub fn Sighting.can_become(self, mark: Mark, limit: Limit) -> Bool {
  :girth(girth) = mark else return true  // Any tree can be felled or die.
  -tape_error <= @growth_to(girth) <= limit * @years_ago
}

// A sprout or a new seedling grows from nothing.
pub fn Sighting.growth_to(self, girth: Girth) -> Int {
  if @mark is :girth(earlier) { girth - earlier } else { girth }
}

// Returns the limit of a walk that gives each spot the mark with the same index.
pub fn limit_of_walk(pasts: [Past], marks: [Mark]) -> Limit {
  require marks.size == pasts.size
  claim result == rules.limit_for(
    range_list(0, pasts.size).filter_map(spot => pasts[spot].gain_to(marks[spot]))
  )

  var gains = List<Int>()
  for spot, past in pasts {
    invariant gains == range_list(0, spot).filter_map(done => pasts[done].gain_to(marks[done]))

    if past.gain_to(marks[spot]) is some(gain) { gains.push(gain) }
  }

  limit_of_gains(gains)
}

// The limit is twice the middle yearly gain, so that a few mistyped sizes can't raise it.
pub fn limit_of_gains(gains: [Int]) -> Limit {
  claim result == rules.limit_for(gains)

  // More than half of the gains reach the middle one, and no more than half pass it.
  claim if gains.size < 2 { result == 15 }
  claim if result > 15 { 2 * gains.count(gain => 2 * gain >= result) > gains.size }
  claim if gains.size >= 2 and result < 30 {
    2 * gains.count(gain => 2 * gain > result) <= gains.size
  }

  if gains.size < 2 { return lowest_limit }

  middle = gains.sorted()[(gains.size - 1) / 2]
  prove every size in 8..16 { rules.most_reach(gains, size) == (size <= middle) }
  max(2 * middle.clamp(0, highest_limit / 2), lowest_limit)
}

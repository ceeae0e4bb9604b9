// How unlikely each part of an alignment is. Costs add up, and 7 more means about half as likely.
import ./growth { Limit, Sighting }
import ./pasts { Past }
import ./tally { Mark }

pub type Cost = Int where 0 <= it <= 100

// The girth that a typical tree of the row has gained each year, to the nearest centimetre. It
// depends on the species, the age, the rains and the tape, so an alignment is tried at every one.
// Missing the true gain by a little would cost something at every tree, and favour a shifted row.
type Gain = Int where lowest_gain <= it <= growth.highest_limit
const lowest_gain = -growth.tape_error

// Skips and reversals are lined up in rows that gain up to this much.
pub const highest_aligned_gain = 24

// A guess at how a row grew. A walk's own limit isn't known until its sizes are placed, so this has
// the one that it would get if every tree had made the typical gain.
pub data Pace { gain: Gain, limit: Limit }

// Returns the paces at which to try a walk.
pub fn paces(pasts: [Past], entries: [Mark], highest_gain: Gain) -> List<Pace> {
  sizes_before = pasts.count(past => past.latest_size() is not none)
  most_gains = min(sizes_before, entries.count(entry => entry is :girth(_)))

  var all = List<Pace>()
  for gain in lowest_gain..=highest_gain {
    all.push(Pace { gain, limit: growth.limit_of_gains(List.filled(most_gains, gain)) })
  }

  all
}

// One alignment is clearly better than another if it's cheaper by this much.
pub const margin: Cost = 20

// This is above the margin, so the usual direction stands where the sizes can't tell.
pub const reversal: Cost = 25

// An entry that belongs to no spot, such as one that was typed twice.
pub const stray_entry: Cost = 70

// This is below a skipped tree and a stray entry together, so a mistyped size stays with its tree.
const implausible: Cost = 60

// A known stump or gap may be left out, so passing one costs next to nothing.
const passed_empty_spot: Cost = 5

// This is above that by more than the margin, so a short walk is taken to have left out its empty
// spots and not its trees.
const skipped_tree: Cost = 30

// Any entry at a spot of which nothing is known. It's the same for each, since there's nothing to
// choose by, and below a skipped tree, so the spot still takes one.
const first_entry: Cost = 20

// Each centimetre by which a tree misses the pace costs this much, divided by one more than the
// years between. Trees drift apart over the years, so it then counts for less.
const centimetre_off_pace: Cost = 10

// The most that missing the pace can cost. It's below `implausible`, so a plausible size always
// fits better than one that isn't.
const far_off_pace: Cost = 45

// The cost of walking past a spot without making an entry.
pub fn skip(past: Past) -> Cost {
  if past.is_known_empty() { passed_empty_spot } else { skipped_tree }
}

// The cost of giving an entry to a spot, or none if that's ruled out.
pub fn pair(past: Past, mark: Mark, pace: Pace) -> Cost? {
  claim (result is none) == past.rules_out(mark)

  // Every entry costs the same where nothing is known, and a ? is free anywhere else. The number is
  // written out, so that this checks `first_entry` too.
  claim if result is some(cost) {
    if past.sightings.is_empty() { cost == 20 } else { mark != :unmeasured or cost == 0 }
  }

  if past.rules_out(mark) { return none }
  if past.sightings.is_empty() { return first_entry }

  var cheapest = implausible
  for sighting in past.sightings {
    if sighting.can_become(mark, pace.limit) {
      cheapest = min(cheapest, change(sighting, mark, pace))
    }
  }

  cheapest
}

// **A ? says nothing about a spot, so no entry fits there better.** If one did, a ? could push the
// sizes round it onto other trees.
pub proof fn nothing_fits_better_than_a_pass(past: Past, mark: Mark, pace: Pace) {
  claim if pair(past, mark, pace) is some(cost) {
    pair(past, :unmeasured, pace) is some(passing) and passing <= cost
  }
}

fn change(earlier: Sighting, mark: Mark, pace: Pace) -> Cost {
  if earlier.mark is :girth(_) and mark is :girth(girth) {
    // A tree has kept to the pace if its yearly gain rounds to the pace's.
    years = earlier.years_ago
    excess = earlier.growth_to(girth) - pace.gain * years
    off_pace = (excess - excess.clamp(-(years / 2), (years - 1) / 2)).abs()
    return min(centimetre_off_pace * off_pace / (years + 1), far_off_pace)
  }

  change_of_kind(earlier.mark, mark)
}

table change_of_kind(earlier: Mark, later: Mark) -> Cost {
  _         | :unmeasured => 0
  :girth(_) | :stump      => 25  // felled
  :girth(_) | :gap        => 35  // died or uprooted
  :stump    | :stump      => 0
  :stump    | :gap        => 15  // rotted
  :gap      | :gap        => 0
  :gap      | :stump      => 45  // overlooked before
  _         | _           => 30  // sprouted or replanted
}

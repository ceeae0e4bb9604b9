// In a row whose trees all gain the same, no reading of a walk fits better than the true one. So
// there's no excuse for a size on the wrong tree, whatever the gain is.
import ./history { Row }
import ./tally { Mark }

// Girths that change evenly along a row, as they may on a hillside, are the easiest to shift.
type Slope = Int where -6 <= it <= 6
type Spots = Int where 3 <= it <= 24
type Years = Int where 1 <= it <= 4
data Hillside { slope: Slope, spot_count: Spots, years_between: Years }

fn Hillside.sizes(self, growth: Int) -> List<Mark> {
  List.filled_by(@spot_count, spot => Mark.girth(150 + @slope * spot + growth))
}

// Returns what's shown for the row's second walk.
fn Hillside.shown(self, entries: [Mark]) -> List<Mark> {
  var row = Row(1, @spot_count)
  row.add_walk(2020, @sizes(0))
  row.add_walk(2020 + @years_between, entries)
  row.visits[1].reading.marks()
}

// Turns a drawn number into the growth between the walks, from the tape's error to `most` a year.
fn Hillside.growth(self, drawn: u16, most: Int) -> Int {
  Int(drawn) % (most * @years_between + 3) - 2
}

test "skipped trees never put a size on the wrong tree, at any gain up to 24 cm a year" (
  hillside: Hillside,
  drawn_growth: u16,
  skips: [u8; 2],
) {
  var truth = hillside.sizes(hillside.growth(drawn_growth, 24))

  // It takes two sizes to show that a row is fast, so at least two are left.
  for skip in skips.first_items(truth.size - 2) { truth[Int(skip) % truth.size] = :unmeasured }

  for spot, mark in hillside.shown(truth.filter(entry => entry != :unmeasured)) {
    expect mark == truth[spot] or mark == :unmeasured
  }
}

test "one mistyped size never moves a full walk, at any gain that a limit allows" (
  hillside: Hillside,
  drawn_spot: u8,
) {
  spot = Int(drawn_spot) % hillside.spot_count
  for gain in 0..=30 {
    var typed = hillside.sizes(gain * hillside.years_between)
    typed[spot] = :girth(999)
    expect hillside.shown(typed) == typed
  }
}

// Young trees are small enough to be taken for a sprout or a seedling at an empty spot.
type Young = Int where 18 <= it <= 30
type Gain = Int where 0 <= it <= 12
type Spot = tree(Young) | gap(is_passed: Bool) | stump(is_passed: Bool)

fn Spot.first_entry(self) -> Mark {
  match self {
    :tree(girth) => :girth(girth)
    :gap(_) => :gap
    :stump(_) => :stump
  }
}

fn Spot.second_entry(self, gain: Int) -> Mark {
  match self {
    :tree(girth) => :girth(girth + gain)
    :gap(true) | :stump(true) => :unmeasured
    else => @first_entry()
  }
}

// One tree gains 3 cm more than the rest, which is too little to excuse another reading.
test "empty spots that are typed or passed with ? never move a full walk or bring it a !" (
  spots: [Spot; 8],
  gain: Gain,
) {
  for vigorous in 0..spots.size {
    // Each tree is mistyped in turn. At any other spot, nothing is.
    for slip in 0..spots.size {
      var typed = spots.map(spot => spot.second_entry(gain))
      typed[vigorous] = spots[vigorous].second_entry(gain + 3)
      if spots[slip] is :tree(_) { typed[slip] = :girth(999) }

      var row = Row(1, spots.size)
      row.add_walk(2020, spots.map(spot => spot.first_entry()))
      row.add_walk(2021, typed)
      expect row.visits[1].marks() == typed
      expect row.visits[1].statuses.map(status => status is :doubted(_))
        == typed.map(mark => mark == :girth(999))
    }
  }
}

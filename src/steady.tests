// In a row whose trees all gain the same, no reading of a walk fits better than the true one. So
// there's no excuse for a size on the wrong tree, whatever the gain is.
import ./history { Row }
import ./tally { Mark }

// Girths that change evenly along a row, as they may on a hillside, are the easiest to shift.
type Slope = Int where -6 <= it <= 6
type Spots = Int where 3 <= it <= 24
type Years = Int where 1 <= it <= 4
data Hillside { slope: Slope, spot_count: Spots, years_between: Years }

fn Hillside.sizes(self, growth: Int) -> List<Mark> {
  List.filled_by(@spot_count, spot => Mark.girth(150 + @slope * spot + growth))
}

// Returns what's shown for the row's second walk.
fn Hillside.shown(self, entries: [Mark]) -> List<Mark> {
  var row = Row(1, @spot_count)
  row.add_walk(2020, @sizes(0))
  row.add_walk(2020 + @years_between, entries)
  row.visits[1].reading.marks()
}

// Turns a drawn number into the growth between the walks, from the tape's error to `most` a year.
fn Hillside.growth(self, drawn: u16, most: Int) -> Int {
  Int(drawn) % (most * @years_between + 3) - 2
}

test "skipped trees never put a size on the wrong tree, at any gain up to 24 cm a year" (
  hillside: Hillside,
  drawn_growth: u16,
  skips: [u8; 2],
) {
  var truth = hillside.sizes(hillside.growth(drawn_growth, 24))

  // It takes two sizes to show that a row is fast, so at least two are left.
  for skip in skips.first_items(truth.size - 2) { truth[Int(skip) % truth.size] = :unmeasured }

  for spot, mark in hillside.shown(truth.filter(entry => entry != :unmeasured)) {
    expect mark == truth[spot] or mark == :unmeasured
  }
}

test "one mistyped size never moves a full walk, at any gain that a limit allows" (
  hillside: Hillside,
  drawn_spot: u8,
) {
  spot = Int(drawn_spot) % hillside.spot_count
  for gain in 0..=30 {
    var typed = hillside.sizes(gain * hillside.years_between)
    typed[spot] = :girth(999)
    expect hillside.shown(typed) == typed
  }
}

// Which entry of one walk belongs to which spot of a row. Spots count from the bottom of the row,
// and stops count from wherever the walk began.
import ./tally { Mark }

pub type Direction = up | down

// Rows count from 1.
pub fn Direction.usual_for(row_number: Int) -> Direction {
  claim (result == :up) == (row_number % 2 != 0)

  if row_number % 2 == 0 { :down } else { :up }
}

pub fn Direction.opposite(self) -> Direction {
  if self == :up { :down } else { :up }
}

// Turns a list with an item for each spot into one with an item for each stop.
pub fn in_walking_order<T: Copy>(by_spot: [T], direction: Direction) -> List<T> {
  if direction == :up { copy by_spot } else { by_spot.reversed() }
}

// Turns it back. A row that's reversed twice is as it was.
pub fn in_row_order<T: Copy>(by_stop: [T], direction: Direction) -> List<T> {
  in_walking_order(by_stop, direction)
}

// For each stop, the index of the entry that belongs to it, if any does.
pub type Matches = List<Size?>

pub spec fn are_in_order(matches: [Size?], entry_count: Int) -> Bool {
  (every stop in 0..matches.size {
    if matches[stop] is some(entry) { entry < entry_count }
  })
    and every later in 0..matches.size {
      every earlier in 0..later {
        if matches[earlier] is some(first) and matches[later] is some(second) { first < second }
      }
    }
}

// A spot has no size of its own, only an index into what was typed. So no size can be made up.
pub type Reading {
  pub readonly entries: List<Mark>,
  pub readonly direction: Direction,
  pub readonly matches: Matches,
}
  claim are_in_order(@matches, @entries.size)

pub fn Reading.new(
  take entries: List<Mark>,
  direction: Direction,
  take matches: Matches,
) -> Reading {
  proved require are_in_order(matches, entries.size)

  Reading { entries, direction, matches }
}

pub fn Reading.spot_count(self) -> Size { @matches.size }

pub fn Reading.spot_of(self, stop: Size) -> Size {
  require stop < @spot_count()

  if @direction == :up { stop } else { @spot_count() - 1 - stop }
}

// Returns the index of the entry that belongs to a spot.
pub fn Reading.entry_at(self, spot: Size) -> Size? {
  require spot < @spot_count()

  @matches[if @direction == :up { spot } else { @spot_count() - 1 - spot }]
}

pub fn Reading.mark_at(self, spot: Size) -> Mark {
  require spot < @spot_count()

  // **No size is invented.**
  claim result == if @entry_at(spot) is some(entry) { @entries[entry] } else { :unmeasured }
  claim result == :unmeasured or @entries.has(result)

  entry = @entry_at(spot) else return :unmeasured
  @entries[entry]
}

pub fn Reading.marks(self) -> List<Mark> { List.filled_by(@spot_count(), spot => @mark_at(spot)) }

// Returns the indexes of the entries that belong to no spot.
pub fn Reading.unplaced(self) -> List<Size> {
  claim every entry in 0..@entries.size { result.has(entry) != @matches.has(entry) }
  claim result == range_list(0, @entries.size).filter(entry => not @matches.has(entry))

  var unplaced = List<Size>()
  for entry in 0..@entries.size {
    if not @matches.has(entry) { unplaced.push(entry) }
  }

  unplaced
}

// **A measurement belongs to at most one tree, and matches never cross.**
pub proof fn spots_take_entries_in_walking_order(reading: Reading, lower: Size, upper: Size) {
  require lower < upper < reading.spot_count()
  claim if reading.entry_at(lower) is some(entry) { reading.entry_at(upper) != entry }
  claim if reading.entry_at(lower) is some(below) and reading.entry_at(upper) is some(above) {
    (below < above) == (reading.direction == :up)
  }
}

// **No entry vanishes.** One that isn't listed as unplaced is at a spot.
pub proof fn entries_are_placed_or_listed(reading: Reading, entry: Size) {
  require entry < reading.entries.size
  claim if not reading.unplaced().has(entry) {
    any spot in 0..reading.spot_count() { reading.entry_at(spot) == entry }
  }

  if reading.matches.find(entry) is some(stop) {
    spec found = if reading.direction == :up { stop } else { reading.spot_count() - 1 - stop }
    some_spot_has(reading, entry, found)
  }
}

// Names the spot, since the prover doesn't find it in a row that was walked down.
proof fn some_spot_has(reading: Reading, entry: Size, found: Size) {
  require found < reading.spot_count(), reading.entry_at(found) == entry
  claim any spot in 0..reading.spot_count() { reading.entry_at(spot) == entry }
}

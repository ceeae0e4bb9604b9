// The book in which walks are saved, and the old reader. book.py answers both ports, by calling
// legacy/tallybook.py.
import grants
import ./tally { Mark }

pub type Year = Int where 1000 <= it <= 9999, "needs four digits"

pub const max_spots = 5000  // legacy/tallybook.py has this limit too, for the books that it reads.
pub type SpotCount = Size where 1 <= it <= max_spots

// Trees count from 1, at the bottom of the row.
pub type TreeNumber = Size where 1 <= it <= max_spots

// One tree's part of a check, such as 3=38.
pub data Pair { tree: TreeNumber, mark: Mark }

// What was typed for one row in one year. The pairs are those of the checks since the tally was
// saved, with the oldest first.
pub data Walk { year: Year, tally: Text, pairs: List<Pair> = [] }

// The walks are in order of their years.
pub data SavedRow { spot_count: SpotCount, walks: List<Walk> }

// A change, a tally or a check was refused, or the book couldn't be read or saved.
pub data BookError { message: Text }

pub port Book {
  create(folder: grants.Writable, spot_counts: [SpotCount]) fails BookError
  add_walk(folder: grants.Writable, year: Year, tally: Str, replaces: Bool) fails BookError
  rewalk_row(folder: grants.Writable, year: Year, row_number: Int, tally: Str) fails BookError
  check_trees(folder: grants.Writable, year: Year, row_number: Int, pairs: Str) fails BookError
  load(folder: grants.Readable) readonly -> List<SavedRow> fails BookError
}

pub port OldReader {
  // Returns a mark for each spot, from the bottom of the row up. Rows count from 1.
  read_row(row_number: Int, spot_count: SpotCount, tally: Str) readonly -> List<Mark>
    fails BookError
}

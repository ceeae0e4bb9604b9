import cli
import grants
import io
import system
import ./book { Book, SavedRow, SpotCount, Year }
import ./calendar
import ./comparison
import ./history { Row }
import ./report
import ./tally

// Keeps a woodlot's yearly tallies, and works out each tree's history from them.
//
// A tally looks like "31 28 x 35/40 g 38 ?". It goes up row 1, down row 2 and so on, with a slash
// between rows. A number is a girth in centimetres, x is a stump, g is a gap, and ? is a tree that
// wasn't measured.
//
// Pairs look like "3=38 7=x". Each is a tree's number in the report, = and one such entry.
data Options {
  book: cli.File,  // the folder that the tallies are kept in
  command: Command,
}

type Command =
  | init(spots: SpotCounts)                    // start a book, given each row's planting spots
  | add(year: Year, tally: Text, AddOptions)   // save a year's walk
  | rewalk(year: Year, row: Int, tally: Text)  // save one row that was walked again
  | check(year: Year, row: Int, pairs: Text)   // save single trees that were measured again
  | report                                     // print the histories, and rows to walk again
  | compare                                    // list where the old reader differs

data AddOptions {
  replace: Bool,  // use this walk in place of the one saved for that year
}

type SpotCounts = List<SpotCount> where it.size > 0

Options is cli.Cli { book as "BOOK", command as "COMMAND" }
AddOptions is cli.Cli

data FutureYear { year: Year, present: Int }

spec fn are_histories_of(rows: [Row], saved: [SavedRow]) -> Bool {
  rows.size == saved.size
    and every index, row in rows { row.number == index + 1 and row.is_history_of(saved[index]) }
}

fn read_rows(saved: [SavedRow]) -> List<Row> {
  claim if succeeds { are_histories_of(result, saved) }

  List.filled_by(saved.size, index => Row.read(index + 1, saved[index]))
}

fn run(command: Command, folder: Path) {
  // A walk that's accepted was handed to the book as it was typed, and replaces only if asked to.
  claim if succeeds and command is :add(year, text, options) {
    Book.add_walk(_, year, text, options.replace) returned _
  }

  claim if succeeds and command is :rewalk(year, row_number, text) {
    Book.rewalk_row(_, year, row_number, text) returned _
  }

  claim before Book.add_walk(_, saved_year, typed, replaces) {
    command == :add(saved_year, typed, AddOptions { replace: replaces })
  }

  claim before Book.rewalk_row(_, saved_year, saved_row, typed) {
    command == :rewalk(saved_year, saved_row, typed)
  }

  // So was a check.
  claim if succeeds and command is :check(year, row_number, pairs) {
    Book.check_trees(_, year, row_number, pairs) returned _
  }

  claim before Book.check_trees(_, saved_year, saved_row, typed) {
    command == :check(saved_year, saved_row, typed)
  }

  // A new book has the rows that were asked for.
  claim if succeeds and command is :init(spot_counts) { Book.create(_, spot_counts) returned _ }

  claim Book.create.calls.size
      + Book.add_walk.calls.size
      + Book.rewalk_row.calls.size
      + Book.check_trees.calls.size
    <= if command is :report | :compare { 0 } else { 1 }

  // One saved tally that can't be read would stop every report.
  claim before Book.add_walk(_, _, typed, _) { tally.check(typed) returned _ }
  claim before Book.rewalk_row(_, _, _, typed) { tally.check(typed) returned _ }

  // A year that hasn't come would give every tree time to grow to any size.
  claim before Book.add_walk(_, saved_year, _, _) {
    any calendar.present_year() returned present { saved_year <= present }
  }

  // What's printed is the report on the histories of all that the book holds.
  claim if succeeds and command is :report {
    any Book.load(_) returned saved {
      read_rows(saved) returns rows and io.printed() == report.text(rows)
    }
  }

  // The readers are compared on all of it too.
  claim if succeeds and command is :compare {
    any Book.load(_) returned saved { comparison.text(saved) returned _ }
  }

  match command {
    :init(spot_counts) => {
      io.make_folders(folder)
      Book.create(grants.writable(folder), spot_counts)
    }
    :add(year, text, options) => {
      present = calendar.present_year()
      if year > present { fail FutureYear { year, present } }

      tally.check(text)
      Book.add_walk(grants.writable(folder), year, text, options.replace)
    }
    :rewalk(year, row_number, text) => {
      tally.check(text)
      Book.rewalk_row(grants.writable(folder), year, row_number, text)
    }
    :check(year, row_number, pairs) =>
      Book.check_trees(grants.writable(folder), year, row_number, pairs)
    :report => io.write_stdout(report.text(read_rows(Book.load(grants.readable(folder)))))
    :compare => io.write_stdout(comparison.text(Book.load(grants.readable(folder))))
  }
}

// A message on SpotCount wouldn't do, since cli has its own for a number that overflows.
fn with_spot_limits(take error: cli.Error) -> cli.Error {
  if error.command != "init" or error.reason != :invalid { return error }
  cli.invalid("woodlot", "SPOTS: has to be at least 1 and at most {book.max_spots}")
}

fn main() -> u8 {
  claim if result == 0 { run never failed }

  options = cli.read<Options>("woodlot") catch e { return cli.report(with_spot_limits(e)) }
  run(options.command, options.book.path()) catch failure {
    message = match failure {
      book.BookError(e) => e.message
      tally.TallyError(e) => "{e}"
      history.DamagedWalk(e) => "the saved walk of row {e.row_number} in {e.year}: {e.error}"
      FutureYear(e) => "the year '{e.year}' hasn't come: it's {e.present} on this computer"
      io.Error(e) => "{e}"
    }

    return io.report(1, "woodlot: {system.unquoted_line(message)}")
  }

  0
}

// Builds rows and pasts for the tests, and reads back what the report says of a row.
import ./book { Pair, SavedRow, SpotCount, Walk }
import ./growth { Sighting, YearsAgo }
import ./history { Row }
import ./pasts { Past }
import ./report
import ./tally { Mark }

pub const key = "Girths are in cm. x stump, g gap, ? unmeasured, ! doubtful\n"

// Returns the past of a spot that has had one entry. A ? leaves nothing known.
pub fn seen(mark: Mark, years_ago: YearsAgo = 1) -> Past {
  if mark == :unmeasured { return Past {} }

  Past {
    was_stump_last_year: mark == :stump and years_ago == 1,
    sightings: [Sighting { years_ago, mark }],
  }
}

fn pair_of(word: Str) -> Pair {
  (number, some(entry)) = word.cut('=') else panic("'{word}' should be a pair")
  Pair { tree: number.to_int() else panic("no tree in '{word}'"), mark: tally.parse_row(entry)[0] }
}

// Reads a row from consecutive years, from 2024. A | comes between a year's tally and its pairs.
pub fn row_of(spot_count: SpotCount, years: [Str], number: Int = 1) -> Row {
  walks = List.filled_by(years.size, index => {
    (typed, pairs) = years[index].cut('|')
    Walk { year: 2024 + index, tally: typed, pairs: (pairs else "").words().map(pair_of) }
  })

  Row.read(number, SavedRow { spot_count, walks })
}

// Returns one tree's line of the report, without its number.
pub fn line_of(row: Row, tree: Size) -> Text {
  report.text([row]).lines()[1 + tree].words().list()[1..].join(" ")
}

// Returns the last year's column of the report, from tree 1 up.
pub fn column_of(spot_count: SpotCount, years: [Str]) -> Text {
  lines = report.text([row_of(spot_count, years)]).lines()
  lines[2..2 + spot_count].filter_map(line => line.words().last()).join(" ")
}

// Returns the report's reasons to walk the row again, which are empty if it isn't listed.
pub fn reasons(spot_count: SpotCount, years: [Str]) -> Text {
  lines_after("  row 1: ", spot_count, years).join("")
}

// Returns all that the report says of the last year: its column, its remarks and any reasons to
// walk again.
pub fn last_of(spot_count: SpotCount, years: [Str]) -> Text {
  remarks = lines_after("{2023 + years.size}: ", spot_count, years)
  listed = lines_after("  row 1: ", spot_count, years)
  ([column_of(spot_count, years)] + remarks + listed).join(" / ")
}

fn lines_after(prefix: Str, spot_count: SpotCount, years: [Str]) -> List<Text> {
  text = report.text([row_of(spot_count, years)])
  text.lines().filter_map(line => line.strip_prefix(prefix)).map(line => "{line}")
}

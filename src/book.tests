// Tries the real Python module against a plain list of the walks that it accepted.

// With only three, steps often name the same year. They sort differently as they're listed.
table Season | year: Year {
  middle     | 2024
  last       | 9999
  first      | 1000
}

table Typed | text: Str {
  nothing   | ""
  sizes     | "31 28"
  marks     | "X?g 0"
  wrapped   | " 7,\r\n8\t9\n"
}

type RowNumber = Int where 0 <= it <= 3
type Parts = List<Typed> where 1 <= it.size <= 3
type Step = add(Season, Parts) | replace(Season, Parts) | rewalk(Season, RowNumber, Typed)
type Steps = List<Step> where it.size <= 12

// For each year, what was typed for each of the two rows.
type Model = Map<Int, List<Typed>>

// Returns false if the step should be refused.
fn take_step(edit model: Model, step: Step) -> Bool {
  match step {
    :add(season, _) if model.has(season.year) => return false
    :add(season, parts) | :replace(season, parts) => {
      if parts.size != 2 { return false }
      model[season.year] = parts
    }
    :rewalk(season, row_number, typed) => {
      edit parts = model.get(season.year) else return false
      if row_number is not 1 | 2 { return false }
      parts[row_number - 1] = typed
    }
  }

  true
}

fn tally_of(parts: [Typed]) -> Text { parts.map(part => part.text).join("/") }

fn is_accepted(step: Step, folder: Path) -> Bool {
  book = grants.writable(folder)
  match step {
    :add(season, parts) => Book.add_walk(book, season.year, tally_of(parts), false)
    :replace(season, parts) => Book.add_walk(book, season.year, tally_of(parts), true)
    :rewalk(season, row, typed) => Book.rewalk_row(book, season.year, row, typed.text)
  } catch _ {
    return false
  }

  true
}

test "a book gives back the latest walk of each row in each year, oldest year first" (
  steps: Steps,
) {
  Book.create(grants.writable("plot"), [3, 2])
  var model = Model()
  for step in steps {
    expect is_accepted(step, "plot") == take_step(edit model, step)

    rows = Book.load(grants.readable("plot"))
    expect rows.map(row => Int(row.spot_count)) == [3, 2]
    for index, row in rows {
      expect row.walks.map(walk => Int(walk.year)) == model.keys().sorted()
      for walk in row.walks {
        expect tally.parse_row(walk.tally) == tally.parse_row(model[walk.year][index].text)
      }
    }
  }
}

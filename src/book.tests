// Tries the real Python module against a plain list of the walks and checks that it accepted.

// With only three, steps often name the same year. They sort differently as they're listed.
table Season | year: Year {
  middle     | 2024
  last       | 9999
  first      | 1000
}

table Typed | text: Str {
  nothing   | ""
  sizes     | "31 28"
  marks     | "X?g 0"
  wrapped   | " 7,\r\n8\t9\n"
}

// The last of these fits only row 1, which has a third tree.
type Checked = size | marks | third_tree

table text_of(checked: Checked) -> Str {
  :size       => "2=38"
  :marks      => "2=?,\r\n1=X"
  :third_tree => "3=9223372036854775807 1=g"
}

fn pairs_of(checked: Checked) -> List<Pair> {
  match checked {
    :size => [Pair { tree: 2, mark: :girth(38) }]
    :marks => [Pair { tree: 2, mark: :unmeasured }, Pair { tree: 1, mark: :stump }]
    :third_tree => [Pair { tree: 3, mark: :girth(Int.max_value()) }, Pair { tree: 1, mark: :gap }]
  }
}

type RowNumber = Int where 0 <= it <= 3
type Parts = List<Typed> where 1 <= it.size <= 3

type Step =
  | add(Season, Parts)
  | replace(Season, Parts)
  | rewalk(Season, RowNumber, Typed)
  | check(Season, RowNumber, Checked)

type Steps = List<Step> where it.size <= 12

// For each year, what was typed for each of the two rows.
type Model = Map<Int, List<ModelRow>>
data ModelRow { typed: Typed, pairs: List<Pair> = [] }

// Returns false if the step should be refused.
fn take_step(edit model: Model, step: Step) -> Bool {
  match step {
    :add(season, _) if model.has(season.year) => return false
    :add(season, parts) | :replace(season, parts) => {
      if parts.size != 2 { return false }
      model[season.year] = parts.map(typed => ModelRow { typed })
    }
    :rewalk(season, row_number, typed) => {
      edit parts = model.get(season.year) else return false
      if row_number is not 1 | 2 { return false }
      parts[row_number - 1] = ModelRow { typed }
    }
    :check(season, row_number, checked) => {
      edit parts = model.get(season.year) else return false
      if row_number is not 1 | 2 or row_number == 2 and checked == :third_tree { return false }
      parts[row_number - 1].pairs += pairs_of(checked)
    }
  }

  true
}

fn tally_of(parts: [Typed]) -> Text { parts.map(part => part.text).join("/") }

fn is_accepted(step: Step, folder: Path) -> Bool {
  book = grants.writable(folder)
  match step {
    :add(season, parts) => Book.add_walk(book, season.year, tally_of(parts), false)
    :replace(season, parts) => Book.add_walk(book, season.year, tally_of(parts), true)
    :rewalk(season, row, typed) => Book.rewalk_row(book, season.year, row, typed.text)
    :check(season, row, checked) => Book.check_trees(book, season.year, row, text_of(checked))
  } catch _ {
    return false
  }

  true
}

test "a book gives back the latest walk of each row and the checks since, oldest year first" (
  steps: Steps,
) {
  Book.create(grants.writable("plot"), [3, 2])
  var model = Model()
  for step in steps {
    expect is_accepted(step, "plot") == take_step(edit model, step)

    rows = Book.load(grants.readable("plot"))
    expect rows.map(row => Int(row.spot_count)) == [3, 2]
    for index, row in rows {
      expect row.walks.map(walk => Int(walk.year)) == model.keys().sorted()
      for walk in row.walks {
        expected = model[walk.year][index]
        expect tally.parse_row(walk.tally) == tally.parse_row(expected.typed.text)
        expect walk.pairs == expected.pairs
      }
    }
  }
}

test "a rewalk or a check of any row that the book doesn't have is refused by that number" (
  row_number: Int,
) {
  book = grants.writable("plot")
  Book.create(book, [3, 2])
  Book.add_walk(book, 2024, "/", false)
  if row_number is 1 | 2 { return }

  refusal = BookError { message: "there's no row {row_number}" }
  expect Book.check_trees(book, 2024, row_number, "1=30") fails refusal
  expect Book.rewalk_row(book, 2024, row_number, "30") fails refusal
}

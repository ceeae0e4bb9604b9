import ./book { OldReader }
import ./helpers { column_of, last_of }
import ./woodlots { Woodlot }

test "a first walk is read by position if it has an entry for every spot" {
  expect column_of(4, ["31 x g ?"]) == "31 x g ?"
  expect column_of(4, ["31 x g"]) == "? ? ? ?"
}

test "a mistyped size is kept and doubted, and doesn't spoil the next year" {
  expect column_of(3, ["20 43 60", "25 84 65"]) == "25 !84 65"
  expect column_of(3, ["20 43 60", "25 84 65", "30 53 70"]) == "30 53 70"
}

test "a mistake in the first walk is outvoted by the next two" {
  expect column_of(3, ["20 84 60", "25 53 65"]) == "25 !53 65"
  expect column_of(3, ["20 84 60", "25 53 65", "30 58 70"]) == "30 58 70"
}

test "a stump may sprout, but isn't a mature tree the next year" {
  expect column_of(3, ["20 x 60", "25 9 65"]) == "25 9 65"
  expect column_of(3, ["20 x 60", "25 45 65"]) == "25 ? 65"
}

test "a stump that was entered by mistake doesn't hide the tree for good" {
  expect column_of(3, ["20 x 60", "25 45 65", "30 50 70"]) == "30 !50 70"
  expect column_of(3, ["20 x 60", "25 45 65", "30 50 70", "35 55 75"]) == "35 55 75"
}

test "growth is judged over all the years since a tree was measured" {
  expect column_of(2, ["20 40", "25 ?", "30 70"]) == "30 70"
  expect column_of(2, ["20 40", "25 ?", "30 71"]) == "30 !71"
}

test "growth is doubted above twice the lower middle gain, and always above 30 cm a year" {
  expect column_of(6, ["20 60 35 80 50 100", "28 69 44 90 68 119"]) == "28 69 44 90 68 !119"
  expect column_of(5, ["20 70 40 100 55", "38 88 58 130 86"]) == "38 88 58 130 !86"
}

test "a complete walk that fits better reversed is doubted, and doesn't spoil the next year" {
  expect column_of(4, ["30 32 34 36", "42 40 38 36"]) == "!42 !40 !38 !36"
  expect column_of(4, ["30 32 34 36", "42 40 38 36", "39 41 43 45"]) == "39 41 43 45"
}

test "it isn't doubted if it fits only a little better reversed" {
  expect column_of(3, ["30 32 34", "40 38 36"]) == "40 38 36"
  expect column_of(3, ["30 32 35", "41 38 36"]) == "!41 !38 !36"
}

test "a ? at a known gap or stump moves no size, and doubts none" {
  expect column_of(3, ["20 40 g", "25 58 ?"]) == "25 !58 ?"
  expect column_of(4, ["18 g 25 28", "21 ? 32 310"]) == "21 ? 32 !310"
  expect column_of(5, ["22 20 27 x x", "28 27 42 ? ?"]) == "28 27 42 ? ?"
}

test "the same tallies give an even row the mirror image of an odd row's history" (lot: Woodlot) {
  for saved in lot.saved() {
    odd = Row.read(1, saved)
    for at, mirrored in Row.read(2, saved).visits {
      expect mirrored.reading.marks().reversed() == odd.visits[at].reading.marks()
      expect mirrored.statuses.reversed() == odd.visits[at].statuses
    }
  }
}

// What happens at a spot in a year. A number is the growth in centimetres.
type Growth = Int where -2 <= it <= 15
type Event = grew(Growth) | felled | died | passed_over
type Life { first_girth: u8, events: [Event; 4] }
type Lives = List<Life> where 1 <= it.size <= 20

test "complete walks read just as they do in the old reader" (lives: Lives, is_even_row: Bool) {
  var row = Row(if is_even_row { 2 } else { 1 }, lives.size)
  var girths = lives.map(life => Int(life.first_girth))
  for season in 0..4 {
    var words = List<Text>()
    for stop, life in lives {
      girths[stop] = match life.events[season] {
        :grew(growth) => max(girths[stop] + growth, 0)
        :felled | :died => 0
        :passed_over => girths[stop]
      }

      words.push(match life.events[season] {
        :grew(_) => "{girths[stop]}"
        :felled => "x"
        :died => "g"
        :passed_over => "?"
      })
    }

    text = words.join(" ")
    row.add_walk(2020 + season, tally.parse_row(text))
    expect row.visits[season].reading.marks()
      == OldReader.read_row(row.number, row.spot_count, text)
  }
}

test "a saved walk that can't be read is named, and not left out" {
  walks = [Walk { year: 2024, tally: "20 40" }, Walk { year: 2025, tally: "25 4o" }]
  expect Row.read(3, SavedRow { spot_count: 2, walks }) fails DamagedWalk {
    year: 2025,
    row_number: 3,
    error: :unknown_mark('o'),
  }
}

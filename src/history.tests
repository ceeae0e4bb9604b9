import ./book { OldReader }
import ./woodlots { Woodlot }

test "the same tallies give an even row the mirror image of an odd row's history" (lot: Woodlot) {
  for saved in lot.saved() {
    odd = Row.read(1, saved)
    for at, mirrored in Row.read(2, saved).visits {
      expect mirrored.reading.marks().reversed() == odd.visits[at].reading.marks()
      expect mirrored.statuses.reversed() == odd.visits[at].statuses
    }
  }
}

// What happens at a spot in a year. A number is the growth in centimetres.
type Growth = Int where -2 <= it <= 15
type Event = grew(Growth) | felled | died | passed_over
type Life { first_girth: u8, events: [Event; 4] }
type Lives = List<Life> where 1 <= it.size <= 20

test "complete walks read just as they do in the old reader" (lives: Lives, is_even_row: Bool) {
  var row = Row(if is_even_row { 2 } else { 1 }, lives.size)
  var girths = lives.map(life => Int(life.first_girth))
  for season in 0..4 {
    var words = List<Text>()
    for stop, life in lives {
      girths[stop] = match life.events[season] {
        :grew(growth) => max(girths[stop] + growth, 0)
        :felled | :died => 0
        :passed_over => girths[stop]
      }

      words.push(match life.events[season] {
        :grew(_) => "{girths[stop]}"
        :felled => "x"
        :died => "g"
        :passed_over => "?"
      })
    }

    text = words.join(" ")
    row.add_walk(2020 + season, tally.parse_row(text))
    expect row.visits[season].reading.marks()
      == OldReader.read_row(row.number, row.spot_count, text)
  }
}

test "a saved walk that can't be read is named, and not left out" {
  walks = [Walk { year: 2024, tally: "20 40" }, Walk { year: 2025, tally: "25 4o" }]
  expect Row.read(3, SavedRow { spot_count: 2, walks }) fails DamagedWalk {
    year: 2025,
    row_number: 3,
    error: :unknown_mark('o'),
  }
}

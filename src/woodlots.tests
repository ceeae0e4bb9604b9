// Makes saved books from drawn woodlots, whose rows are walked with every kind of mistake.
import ./book { SavedRow, Walk }
import ./tally { Mark }

type FirstYear = Int where 1000 <= it <= 9987  // The last walk is at most 12 years later.
type Years = Int where 1 <= it <= 3
type Pace = Int where 0 <= it <= 26

// How a row was walked. `slips` makes the mistakes in its trees' events, and the others don't.
type Care = faultless | slips | reversed | reversed_with_slips | not_walked
type Event = grew | felled | died | passed_over | skipped | typed_twice | mistyped(u8)

data Season { years: Years, pace: Pace }
data Life { first_girth: u8, events: [Event; 4] }

// Drawn lists are mostly short, so a row takes the first `spot_count` of a fixed number of lives.
type Spots = Int where 1 <= it <= 7
data Planting { spot_count: Spots, lives: [Life; 7], is_alike: Bool, cares: [Care; 4] }

pub type Woodlot { first_year: FirstYear, seasons: [Season; 4], rows: [Planting; 6] }

pub fn Woodlot.saved(self) -> List<SavedRow> {
  @rows.map(row => {
    var year: Int = @first_year, walks = List<Walk>()
    var girths = List.filled_by(row.spot_count, stop => {
      if row.is_alike { 30 + 2 * stop } else { Int(row.lives[stop].first_girth) }
    })

    for index, season in @seasons {
      year += season.years
      var entries = List<Mark>()
      for stop, life in row.lives[..row.spot_count] {
        event = life.events[index]
        girths[stop] += season.pace * season.years
        if event is :felled | :died { girths[stop] = 0 }
        entries += entries_for(girths[stop], event, row.cares[index])
      }

      if row.cares[index] is :reversed | :reversed_with_slips { entries.reverse() }
      walks.push(Walk { year, tally: entries.map(mark => "{mark}").join(" ") })
    }

    SavedRow { spot_count: row.spot_count, walks }
  })
}

fn entries_for(girth: Int, event: Event, care: Care) -> List<Mark> {
  if care == :not_walked { return [] }

  has_slips = care is :slips | :reversed_with_slips
  match event {
    :felled => [:stump]
    :died => [:gap]
    :passed_over => [:unmeasured]
    :skipped if has_slips => []
    :typed_twice if has_slips => [:girth(girth), :girth(girth)]
    :mistyped(size) if has_slips => [:girth(size)]
    else => [:girth(girth)]
  }
}

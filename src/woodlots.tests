// Makes saved books from drawn woodlots, whose rows are walked with every kind of mistake.
import ./book { SavedRow, Walk }
import ./tally { Mark }

type FirstYear = Int where 1000 <= it <= 9987  // The last walk is at most 12 years later.
type Years = Int where 1 <= it <= 3
type Pace = Int where 0 <= it <= 26

// How a row was walked. `slips` makes the mistakes in its trees' events, and the others don't.
type Care = faultless | slips | reversed | reversed_with_slips | not_walked
type Event = grew | felled | died | passed_over | skipped | typed_twice | mistyped(u8)

data Season { years: Years, pace: Pace }
data Life { first_girth: u8, events: [Event; 4] }

// Drawn lists are mostly short, so a row takes the first `spot_count` of a fixed number of lives.
type Spots = Int where 1 <= it <= 7
data Planting { spot_count: Spots, lives: [Life; 7], is_alike: Bool, cares: [Care; 4] }

pub type Woodlot { first_year: FirstYear, seasons: [Season; 4], rows: [Planting; 6] }

pub fn Woodlot.saved(self) -> List<SavedRow> {
  @rows.map(row => {
    var year: Int = @first_year, walks = List<Walk>()
    var girths = List.filled_by(row.spot_count, stop => {
      if row.is_alike { 30 + 2 * stop } else { Int(row.lives[stop].first_girth) }
    })

    for index, season in @seasons {
      year += season.years
      var entries = List<Mark>()
      for stop, life in row.lives[..row.spot_count] {
        event = life.events[index]
        girths[stop] += season.pace * season.years
        if event is :felled | :died { girths[stop] = 0 }
        entries += entries_for(girths[stop], event, row.cares[index])
      }

      if row.cares[index] is :reversed | :reversed_with_slips { entries.reverse() }
      walks.push(Walk { year, tally: entries.map(mark => "{mark}").join(" ") })
    }

    SavedRow { spot_count: row.spot_count, walks }
  })
}

fn entries_for(girth: Int, event: Event, care: Care) -> List<Mark> {
  if care == :not_walked { return [] }

  has_slips = care is :slips | :reversed_with_slips
  match event {
    :felled => [:stump]
    :died => [:gap]
    :passed_over => [:unmeasured]
    :skipped if has_slips => []
    :typed_twice if has_slips => [:girth(girth), :girth(girth)]
    :mistyped(size) if has_slips => [:girth(size)]
    else => [:girth(girth)]
  }
}

// In a coppice, neighbours are often alike and walks are often short, so many an x can't be placed.
// A tree that's entered as one goes on growing. The young ones are 29 or 30 cm in the third year.
table Stool | first_girth: Int {
  young     | 20
  grown     | 45
  old_stock | 90
}

type Entry = size | short_size | wild_size | stump | stump_and_size | gap | passed_over | skipped
type Route = usual | usual_and_careful | reversed | reversed_and_careful
data Stand { spot_count: Spots, stools: [Stool; 7], entries: [[Entry; 7]; 3], routes: [Route; 3] }

// The walks are a year apart, except that one of the five years may be left out.
type YearLeftOut = Int where 1 <= it <= 4
pub type Coppice { year_left_out: YearLeftOut, rows: [Stand; 12] }

pub fn Coppice.saved(self) -> List<SavedRow> {
  @rows.map(row => {
    girths = row.stools[..row.spot_count].map(stool => stool.first_girth)
    var walks = [Walk { year: 2020, tally: girths.map(girth => "{girth}").join(" ") }].list()
    for index, route in row.routes {
      age = if index + 1 < @year_left_out { index + 1 } else { index + 2 }
      is_careful = route is :usual_and_careful | :reversed_and_careful
      var marks = List<Mark>()
      for stop, girth in girths {
        marks += marks_for(girth + 5 * age, row.entries[index][stop], is_careful)
      }

      if route is :reversed | :reversed_and_careful { marks.reverse() }
      walks.push(Walk { year: 2020 + age, tally: marks.map(mark => "{mark}").join(" ") })
    }

    SavedRow { spot_count: row.spot_count, walks }
  })
}

fn marks_for(girth: Int, entry: Entry, is_careful: Bool) -> List<Mark> {
  match entry {
    :short_size => [:girth(girth - 1)]
    :wild_size => [:girth(girth + 100)]
    _ if is_careful => [:girth(girth)]
    :size => [:girth(girth)]
    :stump => [:stump]
    :stump_and_size => [:stump, :girth(girth)]
    :gap => [:gap]
    :passed_over => [:unmeasured]
    :skipped => []
  }
}

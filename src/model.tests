// Checks whole histories against the rules as the owner gave them. The model reads only what a
// report shows, and shares no code with growth.stet, pasts.stet, checks.stet, stretches.stet,
// statuses.stet or carrying.stet.
import ./book { OldReader, SavedRow }
import ./history { Row }
import ./reading { Reading }
import ./rechecks { Rechecks }
import ./tally { Mark }
import ./woodlots { Coppice, Woodlot }

data Earlier { years: Int, mark: Mark, is_doubted: Bool }

// Lists a spot's entries before `year`, other than ?, with the latest first.
fn earlier_entries(row: Row, spot: Size, year: Int) -> List<Earlier> {
  entries = row.visits.reversed().map(visit => Earlier {
    years: year - visit.year,
    mark: visit.mark_at(spot),
    is_doubted: visit.statuses[spot] is :doubted(_),
  })

  entries.filter(entry => entry.years > 0 and entry.mark != :unmeasured)
}

fn model_limit(row: Row, year: Int, marks: [Mark]) -> Int {
  var gains = List<Int>()
  for spot, mark in marks {
    latest = earlier_entries(row, spot, year).first() else continue
    if mark is :girth(now) and latest.mark is :girth(before) {
      gains.push((now - before).floor_div(latest.years))
    }
  }

  if gains.size < 2 { return 15 }
  middle = gains.filter(gain => 2 * gains.count(other => other <= gain) >= gains.size).min()
    else panic("the largest gain passes the filter")
  min(max(2 * middle, 15), 30)
}

// Says of each mark whether it's plausible, if the walk in `year` is read as `marks`.
// For the !, but not for the placing, a stump or a gap dates from when it was last walked past.
pub fn model_plausible(
  row: Row,
  year: Int,
  marks: [Mark],
  is_for_doubt: Bool = true,
) -> List<Bool> {
  limit = model_limit(row, year, marks)
  List.filled_by(marks.size, spot => {
    :girth(now) = marks[spot] else return true
    var entries = earlier_entries(row, spot, year)
    latest = entries.first() else return true
    if latest.mark == :stump and latest.years == 1 and now >= 30 { return false }

    for at, visit in row.visits {
      if not is_for_doubt or visit.year >= year or model_passed(row, at, spot) is none { continue }
      for edit entry in entries {
        if entry.mark is :stump | :gap { entry.years = min(entry.years, year - visit.year) }
      }
    }

    follows(now, entries[0], limit)
      or entries.first_where(entry => not entry.is_doubted) is some(trusted)
        and follows(now, trusted, limit)
  })
}

fn follows(now: Int, earlier: Earlier, limit: Int) -> Bool {
  before = if earlier.mark is :girth(girth) { girth } else { 0 }
  before - 2 <= now <= before + limit * earlier.years
}

// Returns the stops strictly between those of the nearest placed entries round an unplaced one.
fn model_stretch(reading: Reading, unplaced: Int) -> List<Int> {
  var first = 0, end: Int = reading.spot_count()
  for stop, matched in reading.matches {
    entry = matched else continue
    if reading.entries[entry] == :unmeasured { continue }
    if entry < unplaced { first = stop + 1 } else { end = min(end, stop) }
  }

  List.filled_by(end - first, offset => first + offset)
}

fn model_spots(reading: Reading, unplaced: Int) -> List<Int> {
  model_stretch(reading, unplaced)
    .map(stop => if reading.direction == :up { stop } else { reading.spot_count() - 1 - stop })
}

// Whether a spot is known to be empty after a row's first `walks` walks and their checks.
pub fn model_is_known_empty(row: Row, walks: Size, spot: Size) -> Bool {
  visits = row.visits[..walks]
  latest = visits.find_last_where(visit => visit.mark_at(spot) != :unmeasured) else return false
  trusted = visits.last_where(visit => {
    visit.mark_at(spot) != :unmeasured and visit.statuses[spot] is not :doubted(_)
  }) else return false

  if visits[latest].mark_at(spot) is :girth(_) or trusted.mark_at(spot) is :girth(_) {
    return false
  }

  for at in latest + 1..walks {
    reading = visits[at].reading
    stretches = reading.unplaced()
      .filter(entry => reading.entries[entry] is :girth(_))
      .map(entry => model_spots(reading, entry))
      .filter(spots => spots.has(spot))
    spots = stretches.first() else continue
    if stretches.size > spots.count(other => not model_is_known_empty(row, at, other)) {
      return false
    }
  }

  true
}

// Whether a spot was known to be empty before a walk, and its last undoubted entry was a g.
fn model_is_known_gap(row: Row, at: Size, spot: Size) -> Bool {
  entries = earlier_entries(row, spot, row.visits[at].year)
  model_is_known_empty(row, at, spot)
    and entries.first_where(entry => not entry.is_doubted)?.mark == :gap
}

// Returns a tree's checks in a year with the latest first, or nothing if it counts as unchecked.
fn model_checks(row: Row, at: Size, spot: Size) -> List<Mark> {
  visit = row.visits[at]
  marks = visit.pairs.reversed().filter(pair => pair.tree == spot + 1).map(pair => pair.mark)
  was_stump = earlier_entries(row, spot, visit.year).first() is some(latest)
    and latest.years == 1
    and latest.mark == :stump
  if was_stump and marks.first() is some(:girth(girth)) and girth >= 30 { [] } else { marks }
}

pub fn model_is_confirmed(row: Row, at: Size, spot: Size) -> Bool {
  marks = model_checks(row, at, spot)
  some(:girth(girth)) = marks.first() else return false
  others = [row.visits[at].reading.mark_at(spot)].list() + marks[1..].first_items(1)
  others.any(other => other is :girth(size) and -2 <= size - girth <= 2)
}

pub fn model_is_settled(row: Row, at: Size, unplaced: Int) -> Bool {
  visit = row.visits[at]
  spots = model_spots(visit.reading, unplaced)
  spots.any(spot => not model_checks(row, at, spot).is_empty())
    and spots.all(spot => visit.statuses[spot] != :missed)
}

// Returns the spots whose sizes in a walk are doubted for a stump that wasn't placed the year
// before.
pub fn model_possible_stumps(row: Row, at: Size) -> Set<Int> {
  var doubted = Set<Int>()
  last = row.visits.find_where(visit => visit.year == row.visits[at].year - 1) else return doubted

  before = row.visits[last].reading
  marks = row.visits[at].marks()
  stretches = before.unplaced()
    .filter(entry => before.entries[entry] == :stump and not model_is_settled(row, last, entry))
    .map(entry => model_stretch(before, entry))
  for stops in stretches {
    spots = stops.map(stop => if before.direction == :up { stop } else { marks.size - 1 - stop })
    mature = spots.filter(spot => marks[spot] is :girth(girth) and girth >= 30)
    room = spots.count(spot => not mature.has(spot) and not model_is_known_gap(row, at, spot))
    if room < stretches.count(other => other == stops) {
      doubted.extend(mature.filter(spot => not model_is_confirmed(row, at, spot)))
    }
  }

  doubted
}

// Returns the known stump or gap that a walk went past at a spot, if it did.
fn model_passed(row: Row, at: Size, spot: Size) -> Mark? {
  visit = row.visits[at]
  if not model_is_known_empty(row, at, spot) { return none }
  trusted = try earlier_entries(row, spot, visit.year).first_where(entry => not entry.is_doubted)

  reading = visit.reading
  stop = if reading.direction == :up { spot } else { row.spot_count - 1 - spot }
  if reading.matches[stop] is not none or not model_checks(row, at, spot).is_empty() { return none }
  if reading.entries.is_empty() { return none }

  sizes = reading.unplaced().filter(entry => reading.entries[entry] is :girth(_))
  if sizes.any(entry => model_stretch(reading, entry).has(stop)) { return none }

  trusted.mark
}

// Returns the stump or the gap that a cell has in place of a ?, if it has one.
pub fn model_carried(row: Row, at: Size, spot: Size) -> Mark? {
  mark = try model_passed(row, at, spot)
  is_mature_next_year = row.visits.any(next => {
    next.year == row.visits[at].year + 1 and next.mark_at(spot) is :girth(girth) and girth >= 30
  })

  if mark == :stump and is_mature_next_year { none } else { mark }
}

fn expect_doubts_of_model(row: Row, at: Size) {
  visit = row.visits[at]
  marks = visit.marks()
  possible_stumps = model_possible_stumps(row, at)
  for spot, is_plausible in model_plausible(row, visit.year, marks) {
    check = model_checks(row, at, spot).first()
    expect marks[spot] == (check else visit.reading.mark_at(spot))

    is_doubted = not is_plausible and not model_is_confirmed(row, at, spot)
      or possible_stumps.has(spot)
      or visit.may_be_reversed and check is none and marks[spot] != :unmeasured
    expect (visit.statuses[spot] is :doubted(_)) == is_doubted

    is_missed = marks[spot] == :unmeasured and not model_is_known_empty(row, at + 1, spot)
    expect (visit.statuses[spot] == :missed) == is_missed
  }
}

// Each tree gains its season's pace, give or take a little, so many gains fall near the limit.
type Pace = Int where 0 <= it <= 32
type Years = Int where 1 <= it <= 3
type Offset = Int where -4 <= it <= 10
data Season { years: Years, pace: Pace, is_reversed: Bool }
type Event = kept_pace | grew(Offset) | mistyped(u8) | felled | died | passed_over | skipped
data Life { first_girth: u8, events: [Event; 4] }
type Lives = List<Life> where 1 <= it.size <= 8

// Grows a tree for a season, and returns its entry, if it got one.
fn grow(edit girth: Int, season: Season, event: Event) -> Mark? {
  offset = if event is :grew(extra) { extra } else { 0 }
  girth = if event is :felled | :died { 0 } else { girth + season.pace * season.years + offset }
  girth = max(girth, 0)

  match event {
    :kept_pace | :grew(_) => Mark.girth(girth)
    :mistyped(size) => Mark.girth(size)
    :felled => Mark.stump
    :died => Mark.gap
    :passed_over => Mark.unmeasured
    :skipped => none
  }
}

test "at any pace, complete walks read as in the old reader, and just the unlikely sizes get a !" (
  lives: Lives,
  seasons: [Season; 4],
  is_even_row: Bool,
) {
  var row = Row(if is_even_row { 2 } else { 1 }, lives.size), year = 2020
  var girths = lives.map(life => Int(life.first_girth))
  row.add_walk(year, girths.map(girth => Mark.girth(girth)))

  for index, season in seasons {
    year += season.years
    var entries = List<Mark>()
    for stop, life in lives {
      if grow(edit girths[stop], season, life.events[index]) is some(mark) { entries.push(mark) }
    }

    if season.is_reversed { entries.reverse() }
    row.add_walk(year, entries)
    visit = row.visits[index + 1]
    marks = visit.reading.marks()

    text = entries.map(mark => "{mark}").join(" ")
    by_position = OldReader.read_row(row.number, row.spot_count, text)
    if entries.size == row.spot_count
        and not model_plausible(row, year, by_position, is_for_doubt: false).has(false) {
      expect marks == by_position
    } else {
      expect not visit.may_be_reversed
    }

    expect_doubts_of_model(row, index + 1)
  }
}

test "among stumps that can't be placed, just the unlikely sizes and possible stumps get a !" (
  coppice: Coppice,
) {
  for index, saved in coppice.saved() {
    row = Row.read(index + 1, saved)
    for at in 0..row.visits.size { expect_doubts_of_model(row, at) }
  }
}

fn expect_checks_of_model(saved: [SavedRow]) {
  for index, checked in saved {
    row = Row.read(index + 1, checked)
    for at, visit in row.visits {
      expect_doubts_of_model(row, at)

      var without = copy checked
      without.walks[at].pairs = []
      alone = Row.read(index + 1, without).visits[at]
      expect visit.reading == alone.reading and visit.may_be_reversed == alone.may_be_reversed
    }
  }
}

test "checks never move their own year's walk, and just the right sizes get a !" (
  lot: Woodlot,
  coppice: Coppice,
  rechecks: Rechecks,
) {
  expect_checks_of_model(rechecks.added_to(lot.saved()))
  expect_checks_of_model(rechecks.added_to(coppice.saved()))
}

type SteadyGain = Int where 0 <= it <= 30
type Girths = List<u8> where 2 <= it.size <= 25

test "a faultless walk of trees that all gain the same is neither moved nor doubted" (
  girths: Girths,
  gain: SteadyGain,
) {
  var row = Row(1, girths.size)
  for age in 0..3 {
    marks = girths.map(girth => Mark.girth(Int(girth) + gain * age))
    row.add_walk(2020 + age, marks)
    expect row.visits[age].reading.marks() == marks
    expect row.visits[age].statuses.all(status => status == :clear)
  }
}

// Proves that a spot's Past gives the answers that rules.stet gives from the earlier walks
// themselves.
part of pasts

// What the rules need of a spot's earlier walks: its latest entry, and its last undoubted one.
spec fn are_sightings_of(sightings: [Sighting], earlier: [Visit], year: Int, spot: Int) -> Bool {
  latest = rules.latest(earlier, spot) else return sightings.is_empty()
  if rules.is_doubted(latest, spot) and rules.trusted(earlier, spot) is some(trusted) {
    sightings.size == 2
      and is_sighting_of(sightings[0], latest, year, spot)
      and is_sighting_of(sightings[1], trusted, year, spot)
      and latest.year > trusted.year
  } else {
    sightings.size == 1 and is_sighting_of(sightings[0], latest, year, spot)
  }
}

spec fn is_sighting_of(sighting: Sighting, visit: Visit, year: Int, spot: Int) -> Bool {
  sighting.years_ago == year - visit.year
    and sighting.mark == rules.recorded(visit, spot)
    and sighting.is_doubted == rules.is_doubted(visit, spot)
}

pub spec fn is_past_of(past: Past, earlier: [Visit], year: Int, spot: Int) -> Bool {
  past.was_stump_last_year == rules.was_stump_last_year(earlier, year, spot)
    and past.was_missed == rules.was_missed(earlier, spot)
    and are_sightings_of(past.sightings, earlier, year, spot)
    and past.carried_years_ago == rules.carried_years_ago(earlier, year, spot)
}

pub spec fn are_pasts_of(pasts: [Past], earlier: [Visit], year: Int) -> Bool {
  every spot, past in pasts { is_past_of(past, earlier, year, spot) }
}

proof fn spot_agrees(past: Past, earlier: [Visit], year: Int, spot: Int, mark: Mark, limit: Limit) {
  require is_past_of(past, earlier, year, spot)
  claim past.is_plausible(mark, limit) == rules.is_plausible(earlier, year, spot, mark, limit)
}

pub proof fn suddenness_agrees(
  past: Past,
  earlier: [Visit],
  year: Int,
  spot: Int,
  mark: Mark,
  limit: Limit,
) {
  require is_past_of(past, earlier, year, spot)
  claim past.is_sudden(mark, limit) == rules.is_sudden(earlier, year, spot, mark, limit)
}

proof fn gain_agrees(past: Past, earlier: [Visit], year: Int, spot: Int, mark: Mark) {
  require is_past_of(past, earlier, year, spot)
  claim past.gain_to(mark) == rules.gain(earlier, year, spot, mark)
}

pub proof fn walk_agrees(pasts: [Past], earlier: [Visit], year: Int, marks: [Mark]) {
  require are_pasts_of(pasts, earlier, year), marks.size == pasts.size
  claim if growth.limit_of_walk(pasts, marks) returns limit {
    limit == rules.limit_for(rules.gains(earlier, year, marks))
  }

  claim if growth.limit_of_walk(pasts, marks) returns limit {
    every spot, past in pasts {
      past.is_plausible(marks[spot], limit) == rules.fits(earlier, year, marks, spot)
    }
  }

  prove every spot, past in pasts {
    past.gain_to(marks[spot]) == rules.gain(earlier, year, spot, marks[spot])
  } by {
    gain_agrees(past, earlier, year, spot, marks[spot])
  }

  if growth.limit_of_walk(pasts, marks) returns limit {
    prove limit == rules.limit_for(rules.gains(earlier, year, marks))
    prove every spot, past in pasts {
      past.is_plausible(marks[spot], limit)
        == rules.is_plausible(earlier, year, spot, marks[spot], limit)
    } by {
      spot_agrees(past, earlier, year, spot, marks[spot], limit)
    }
  }
}

pub proof fn completeness_agrees(pasts: [Past], earlier: [Visit], visit: Visit, row_number: Int) {
  require are_pasts_of(pasts, earlier, visit.year), visit.reading.spot_count() == pasts.size
  claim placing.is_complete(pasts, visit.reading.entries, Direction.usual_for(row_number))
    == rules.is_complete(earlier, visit, row_number)

  if visit.reading.entries.size == pasts.size {
    walk_agrees(pasts, earlier, visit.year, rules.by_position(visit.reading.entries, row_number))
  }
}

pub proof fn emptiness_agrees(past: Past, earlier: [Visit], year: Int, spot: Int) {
  require is_past_of(past, earlier, year, spot)
  claim past.is_known_empty() == rules.is_known_empty(earlier, spot)
  claim past.is_known_gap() == rules.is_known_gap(earlier, spot)
}

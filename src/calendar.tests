const new_year_in_utc = 1_798_761_600  // 2027-01-01, in seconds

test "the year turns at midnight in the computer's own time zone" {
  (time_zone, hours_ahead) = each(("UTC0", 0), ("EAT-3", 3), ("HST10", -10), ("No/Such_Zone", 0))
  midnight = Moment.from_seconds(new_year_in_utc - 3600 * hours_ahead)
  expect year_at(midnight - 1s, time_zone) == 2026
  expect year_at(midnight, time_zone) == 2027
}

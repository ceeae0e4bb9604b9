// The computer's own calendar.
import system
import zone { Zone }

pub fn present_year() -> Int { year_at(Clock.now(), system.time_zone()) }

// A computer that doesn't know the zone that it's set to shows the date in UTC, so this does too.
fn year_at(now: Moment, time_zone: [u8]) -> Int {
  local = zone.local(time_zone) catch zone.UnknownZone(_) { Zone.new_utc() }
  local.to_local(now).date.year
}

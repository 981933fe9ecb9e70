// How many help requests a team is allowed.
import ./rows { Details, Hunt }

const week = 168h

// How many requests each team has been allowed so far.
pub fn allowed(hunt: Hunt, now: Moment) -> Int {
  if hunt.stage is :begun { hunt.details.help_per_week * weeks_begun(hunt.details, now) } else { 0 }
}

// When a hunt that has begun next allows more, if it will.
pub fn more_at(details: Details, now: Moment) -> Moment? {
  next = details.starts + week * weeks_begun(details, now)
  if details.help_per_week > 0 and next < details.ends { next } else { none }
}

// The first week always counts, and a later one if it begins before the end.
fn weeks_begun(details: Details, now: Moment) -> Int {
  latest = min(now, details.ends - 1us)
  if latest < details.starts { 1 } else { 1 + (latest - details.starts) / week }
}

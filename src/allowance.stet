// How many help requests a team is allowed, and how many it has used. No balance is saved. It's
// worked out from the requests and the solves as they are now, so nothing can be given back twice.
import ./credit
import ./rationing { costs_the_team, spent }
import ./rows { Details, Hunt }
import ./state { RequestKey, State }

// ## What's allowed

const week = 168h

// How many requests each team has been allowed so far.
pub fn allowed(hunt: Hunt, now: Moment) -> Int {
  if hunt.stage is :begun { hunt.details.help_per_week * weeks_begun(hunt.details, now) } else { 0 }
}

// When a hunt that has begun next allows more, if it will.
pub fn more_at(details: Details, now: Moment) -> Moment? {
  next = details.starts + week * weeks_begun(details, now)
  if details.help_per_week > 0 and next < details.ends { next } else { none }
}

// The first week always counts, and a later one if it begins before the end.
fn weeks_begun(details: Details, now: Moment) -> Int {
  claim result >= 1 and every weeks: Int {
    if weeks >= 1 {
      (weeks < result)
        == (week_start(details, weeks) <= now.micros()
          and week_start(details, weeks) < details.ends.micros())
    }
  }

  latest = min(now, details.ends - 1us)
  if latest < details.starts { 1 } else { 1 + (latest - details.starts) / week }
}

spec fn week_start(details: Details, weeks: Int) -> Int {
  details.starts.micros() + weeks * 168 * 3_600_000_000
}

// ## What's used

pub table Fate | is_used: Bool {
  waiting      | true
  answered     | true
  free         | false  // The organizer marked the reply as free.
  repaired     | false  // It was answered, but the clue now counts as solved from before it was asked.
  closed       | false  // The clue was solved while it waited.
}

// Returns none if there's no such request, as when it has been withdrawn.
pub fn fate(db: State, key: RequestKey) -> Fate? {
  claim (result is none) == (db.requests.row(key) is none)
  claim (result == :waiting)
    == (db.requests.row(key) is some(saved)
      and saved.reply is none
      and not credit.has_solved(db.answers, db.guesses, key.0, key.1, key.2))
  claim (result?.is_used == true) == costs_the_team(db, key)

  (hunt_id, team_id, clue_id, _) = key
  request = try db.requests.get(key)
  match (request.reply?.is_free, credit.solved_at(db, hunt_id, team_id, clue_id)) {
    (none, none) => :waiting
    (none, some(_)) => :closed
    (some(true), _) => :free
    (some(false), some(solved_at)) if request.asked_at > solved_at => :repaired
    (some(false), _) => :answered
  }
}

pub fn used(db: State, hunt_id: Str, team_id: Str) -> Int {
  claim result == spent(db, hunt_id, team_id)

  keys = db.requests.all().under((hunt_id, team_id)).keys()
  var count = 0
  for done, key in keys {
    invariant count == keys[..done].count(it => costs_the_team(db, it))

    if fate(db, key)?.is_used == true { count += 1 }
  }

  proof rationing.own_keys_are_enough(keys, db, hunt_id, team_id)
  count
}

// A team can only have used more than it's allowed if the clock has been set back.
pub fn left(db: State, hunt_id: Str, hunt: Hunt, team_id: Str, now: Moment) -> Int {
  max(allowed(hunt, now) - used(db, hunt_id, team_id), 0)
}

// Whether no team in the hunt has used more than this many.
pub fn is_enough(db: State, hunt_id: Str, count: Int) -> Bool {
  claim if count >= 0 {
    result == every team_id: Text { spent(db, hunt_id, team_id) <= count }
  }

  team_ids = Set.of(db.requests.all().under(hunt_id).keys().map(key => copy key.1))
  team_ids.all(team_id => used(db, hunt_id, team_id) <= count)
}

// Publishing a hunt, and starting and ending it.
import calls { Seen }
import server/backend { Tx, User }
import server/jobs
import ./access
import ./allowance
import ./opening
import ./rows { Details }
import ./state { database, State }

// This takes the details that were shown, since a start that has passed begins the hunt at once.
export mutation publish(
  user: User,
  edit db: State,
  edit tx: Tx,
  hunt_id: Text,
  seen: Seen<Details>,
) {
  var hunt = access.own_hunt(db, user, hunt_id)
  if hunt.stage is not :draft { fail calls.invalid("This hunt has already been published.") }
  seen.check_unchanged(hunt.details)
  if hunt.details.ends <= tx.now {
    fail calls.invalid("This hunt's end has already passed. Change its dates first.")
  }

  hunt.stage = :published
  db.hunts.put(hunt_id, hunt)
}

// Brings the start forward, so that `begin` is due.
export mutation start_now(user: User, edit db: State, edit tx: Tx, hunt_id: Text) {
  var hunt = access.own_hunt(db, user, hunt_id)
  if hunt.stage is :draft { fail calls.invalid("Publish the hunt first.") }
  if hunt.stage is :begun { fail calls.invalid("This hunt has already begun.") }
  if tx.now < hunt.details.starts { hunt.details.starts = tx.now }
  db.hunts.put(hunt_id, hunt)
  begin(edit db, edit tx, hunt_id)
}

export mutation end_now(user: User, edit db: State, edit tx: Tx, hunt_id: Text) {
  var hunt = access.own_hunt(db, user, hunt_id)
  if hunt.phase(tx.now) is not :running { fail calls.invalid("This hunt isn't under way.") }
  hunt.details.ends = tx.now

  // A week that began in this very millisecond has to count, if a team has used its requests.
  if not allowance.is_enough(db, hunt_id, allowance.allowed(hunt, tx.now)) {
    hunt.details.ends += 1ms
  }

  db.hunts.put(hunt_id, hunt)
}

// Begins each published hunt at its start, until the server stops.
pub fn begin_when_due() {
  jobs.when_due(database, db => db.hunts.times(it => it.begins), begin)
}

fn begin(edit db: State, edit tx: Tx, hunt_id: Str) {
  var hunt = db.hunts.get(hunt_id) else return
  if hunt.stage is not :published or tx.now < hunt.details.starts { return }
  hunt.stage = :begun
  db.hunts.put(hunt_id, hunt)
  opening.open_earned_for_all(edit db, hunt_id, tx.now)
}

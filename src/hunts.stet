// Listing hunts, and what an organizer does to a hunt as a whole.
import calls { Edit }
import server/backend { Now, Tx, User }
import ./access
import ./account
import ./allowance
import ./rows { Details, Hunt, Phase, Stage }
import ./state { State }

pub data Summary {
  key id: Text,
  details: Details,
  phase: Phase,
  organizer: Text,
  clue_count: Int,
  team_count: Int,
  is_organizer: Bool,
  team_id: Text?,     // the user's
  why_barred: Text?,  // if the user may never play in it
}

fn summary(db: State, user: User, now: Moment, id: Str, hunt: Hunt) -> Summary {
  Summary {
    id,
    details: hunt.details,
    phase: hunt.phase(now),
    organizer: account.name_of(db, hunt.organizer_id),
    clue_count: db.clues.count_under(id),
    team_count: db.teams.count_under(id),
    is_organizer: access.organizes(user, hunt),
    team_id: access.find_team(db, user, id),
    why_barred: access.why_barred(user, hunt),
  }
}

// Gives the hunts that the user may see, with the latest start first.
export query list(user: User, db: State, now: Now) -> List<Summary> {
  summaries = access.visible_hunts(db, user).map(((id, hunt)) => summary(db, user, now, id, hunt))
  summaries.sorted_by(it => it.details.starts).reversed()
}

export query one(user: User, db: State, now: Now, hunt_id: Text) -> Summary {
  summary(db, user, now, hunt_id, access.hunt(db, user, hunt_id))
}

export mutation create(user: User, edit db: State, edit tx: Tx, details: Details) -> Text {
  access.check_may_create_hunts(user)
  check_order(details)
  check_end(details, tx.now)
  id = tx.new_id()
  db.hunts.insert(id, Hunt { organizer_id: user.id, details })
  id
}

export mutation update(
  user: User,
  edit db: State,
  edit tx: Tx,
  hunt_id: Text,
  change: Edit<Details>,
) -> Details {
  hunt = access.own_hunt(db, user, hunt_id)
  details = change.over(hunt.details)
  if details.starts != hunt.details.starts { check_new_start(hunt.stage, details.starts, tx.now) }
  check_order(details)
  if details.ends != hunt.details.ends { check_end(details, tx.now) }
  changed = Hunt { ..hunt, details }
  if details.help_per_week < hunt.details.help_per_week
      and not allowance.is_enough(db, hunt_id, allowance.allowed(changed, tx.now)) {
    fail calls.invalid(
      "A team has already used more requests than that would allow.",
      field: "help_per_week",
    )
  }

  db.hunts.put(hunt_id, changed)
  details
}

export mutation delete_draft(user: User, edit db: State, hunt_id: Text) {
  if access.own_hunt(db, user, hunt_id).stage is not :draft {
    fail calls.invalid("A hunt that has been published can't be deleted.")
  }

  if db.guesses.count_under(hunt_id) > 0 { panic("nobody can guess in a draft") }
  _ = db.answers.remove_range(:under(hunt_id))
  _ = db.clues.remove_range(:under(hunt_id))
  _ = db.announcements.remove_range(:under(hunt_id))
  db.trails.remove(hunt_id)
  db.hunts.remove(hunt_id)
}

fn check_order(details: Details) {
  if details.ends <= details.starts {
    fail calls.invalid("The hunt has to end after it starts.", field: "ends")
  }
}

fn check_new_start(stage: Stage, starts: Moment, now: Moment) {
  if stage is :begun {
    fail calls.invalid("The hunt has begun, so its start can't change.", field: "starts")
  }

  // The hunt would begin at once, which can't be undone.
  if stage is :published and starts <= now {
    fail calls.invalid("That start has already passed. To begin, press Start now.", field: "starts")
  }
}

fn check_end(details: Details, now: Moment) {
  if details.ends <= now {
    fail calls.invalid("That end has already passed.", field: "ends")
  }
}

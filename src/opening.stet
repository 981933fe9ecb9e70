// Opening clues. Unlike a solve, an opening is saved, so that it outlasts any change to the gate.
// Whatever might earn a team a clue has to call one of these.
import ./credit
import ./earning { has_earned, is_open }
import ./state { OpeningKey, State }

// Opens each clue whose gate the team has met, once the hunt has begun.
pub fn open_earned(edit db: State, hunt_id: Str, team_id: Str, now: Moment) {
  claim every key: OpeningKey {
    is_open(db, key)
      == (is_open(old db, key)
        or (key.0 == hunt_id and key.1 == team_id and has_earned(db, key.0, key.1, key.2)))
  }

  claim stay_open(old db, db)

  clue_ids = earned(db, hunt_id, team_id)
  for done, clue_id in clue_ids {
    invariant every key: OpeningKey {
      is_open(db, key)
        == (is_open(old db, key)
          or (key.0 == hunt_id and key.1 == team_id and clue_ids[..done].has(key.2)))
    }

    invariant stay_open(old db, db)

    key: OpeningKey = (hunt_id, team_id, clue_id)
    if not db.openings.has(key) { db.openings.insert(key, now) }
  }
}

pub fn open_earned_for_all(edit db: State, hunt_id: Str, now: Moment) {
  claim every key: OpeningKey {
    is_open(db, key)
      == (is_open(old db, key)
        or (key.0 == hunt_id
          and db.teams.row((key.0, key.1)) is not none
          and has_earned(db, key.0, key.1, key.2)))
  }

  claim stay_open(old db, db)

  teams = db.teams.all().under(hunt_id).keys()
  for done, (_, team_id) in teams {
    invariant every key: OpeningKey {
      is_open(db, key)
        == (is_open(old db, key)
          or (teams[..done].has((key.0, key.1)) and has_earned(db, key.0, key.1, key.2)))
    }

    invariant stay_open(old db, db)

    open_earned(edit db, hunt_id, team_id, now)
  }
}

// Returns the ids of the clues whose gates the team has met.
pub fn earned(db: State, hunt_id: Str, team_id: Str) -> List<Text> {
  claim every clue_id: Text {
    result.has(clue_id) == has_earned(db, hunt_id, team_id, clue_id)
  }

  if db.hunts.get(hunt_id)?.stage != :begun { return [] }
  trail = db.trail(hunt_id)
  solved =
    Set.of(trail.clue_ids().filter(id => credit.solved_at(db, hunt_id, team_id, id) is not none))

  proof trail.has_every_source()
  prove every step in trail.steps {
    step.gate.is_met(solved) == earning.has_met(db, hunt_id, team_id, step.gate)
  } by {
    count_same(
      step.gate.sources,
      id => solved.has(id),
      id => credit.has_solved(db.answers, db.guesses, hunt_id, team_id, id),
    )
  }

  trail.steps.filter(step => step.gate.is_met(solved)).map(step => copy step.clue_id)
}

pub spec fn stay_open(before: State, after: State) -> Bool {
  every key: OpeningKey {
    if before.openings.row(key) is some(opened_at) { after.openings.row(key) == opened_at }
  }
}

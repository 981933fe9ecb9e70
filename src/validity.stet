// What's true of the saved rows at all times. Each fact has a spec, which every change is proved to
// keep, and a test, which a start runs on rows that another build saved.
import server/private_rows { Private }
import ./credit
import ./earning { has_earned, is_open }
import ./matching
import ./opening
import ./rows { Phrase }
import ./state { AnswerKey, Answers, GuessKey, Guesses, OpeningKey, State }
import ./trail { Trail, has_clue, has_no_repeats }

pub spec fn is_valid(db: State) -> Bool {
  trails_are_sound(db)
    and openings_are_sound(db)
    and guesses_are_sound(db)
    and earned_clues_are_open(db)
}

pub proof fn new_state_is_valid() { claim is_valid(State {}) and texts_are_filed_right(State {}) }

// ## A trail names only clues that exist, and none twice

pub spec fn trails_are_sound(db: State) -> Bool {
  every hunt_id: Text {
    if db.trails.row(hunt_id) is some(trail) {
      has_no_repeats(trail.steps)
        and every step in trail.steps { db.clues.row((hunt_id, step.clue_id))?.owner == hunt_id }
    }
  }
}

pub fn test_trails(db: State) -> Bool {
  claim result == trails_are_sound(db)

  db.trails.all().to_list().all(((hunt_id, trail)) => {
    not trail.repeats_a_clue()
      and trail.steps.all(step => db.clues.get((hunt_id, step.clue_id))?.owner == hunt_id)
  })
}

// ## An opening is for a team and a clue in a hunt that has begun

pub spec fn openings_are_sound(db: State) -> Bool {
  every key: OpeningKey {
    if db.openings.row(key) is not none {
      db.hunts.row(key.0)?.stage == :begun
        and db.teams.row((key.0, key.1)) is not none
        and db.trails.row(key.0) is some(trail)
        and has_clue(trail.steps, key.2)
    }
  }
}

pub fn test_openings(db: State) -> Bool {
  claim result == openings_are_sound(db)

  db.openings.all().keys().all(((hunt_id, team_id, clue_id)) => {
    db.hunts.get(hunt_id)?.stage == :begun
      and db.teams.has((hunt_id, team_id))
      and db.trail(hunt_id).position(clue_id) is not none
  })
}

// ## A guess is at a clue that its team has opened, which is where the standings look for it

pub spec fn guesses_are_sound(db: State) -> Bool {
  every key: GuessKey {
    (hunt_id, clue_id, _, team_id) = key
    if db.guesses.row(key) is not none { db.openings.row((hunt_id, team_id, clue_id)) is not none }
  }
}

pub fn test_guesses(db: State) -> Bool {
  claim result == guesses_are_sound(db)

  db.guesses.all()
    .keys()
    .all(((hunt_id, clue_id, _, team_id)) => db.openings.has((hunt_id, team_id, clue_id)))
}

// ## Every clue that a team has earned is open

pub spec fn earned_clues_are_open(db: State) -> Bool {
  every key: OpeningKey {
    if db.teams.row((key.0, key.1)) is not none and has_earned(db, key.0, key.1, key.2) {
      is_open(db, key)
    }
  }
}

// So while a team has any clue left to solve, one of those is open to it.
pub proof fn no_team_is_ever_stuck(db: State, hunt_id: Text, team_id: Text, trail: Trail) {
  require is_valid(db) and identical(db.trails.row(hunt_id), some(trail))
  require db.hunts.row(hunt_id)?.stage == :begun and db.teams.row((hunt_id, team_id)) is not none
  claim if any step in trail.steps { is_left(db, hunt_id, team_id, step.clue_id) } {
    any step in trail.steps {
      is_left(db, hunt_id, team_id, step.clue_id) and is_open(db, (hunt_id, team_id, step.clue_id))
    }
  }

  // The first clue that's left has only solved ones before it.
  if trail.steps.find_where(step => is_left(db, hunt_id, team_id, step.clue_id)) is some(first) {
    next = trail.steps[first]
    prove every source in next.gate.sources { has_clue(trail.steps[..first], source) }
    prove every source in next.gate.sources { not is_left(db, hunt_id, team_id, source) }
    prove earning.has_met(db, hunt_id, team_id, next.gate)
    prove has_earned(db, hunt_id, team_id, next.clue_id)
    prove is_open(db, (hunt_id, team_id, next.clue_id))
  }
}

spec fn is_left(db: State, hunt_id: Text, team_id: Text, clue_id: Text) -> Bool {
  not credit.has_solved(db.answers, db.guesses, hunt_id, team_id, clue_id)
}

pub fn test_earned_clues(db: State) -> Bool {
  claim if result { earned_clues_are_open(db) }

  teams = db.teams.all().keys()
  for done, (hunt_id, team_id) in teams {
    invariant every key: OpeningKey {
      if teams[..done].has((key.0, key.1)) and has_earned(db, key.0, key.1, key.2) {
        is_open(db, key)
      }
    }

    clue_ids = opening.earned(db, hunt_id, team_id)
    if not clue_ids.all(id => db.openings.has((hunt_id, team_id, id))) { return false }
  }

  true
}

// ## A guess or an answer is filed under the fingerprint of its own text

// Credit goes by keys, so this is what ties it to what people typed.
pub spec fn texts_are_filed_right(db: State) -> Bool {
  answers_are_filed_right(db.answers) and guesses_are_filed_right(db.guesses)
}

pub spec fn answers_are_filed_right(answers: Answers) -> Bool {
  every key: AnswerKey {
    if answers.row(key) is some(answer) {
      answer.text.owner == key.0 and has_fingerprint(answer.text, key.2)
    }
  }
}

spec fn guesses_are_filed_right(guesses: Guesses) -> Bool {
  every key: GuessKey {
    if guesses.row(key) is some(guess) {
      guess.text.owner == key.3 and has_fingerprint(guess.text, key.2)
    }
  }
}

spec fn has_fingerprint(saved: Private<Phrase>, fingerprint: Text) -> Bool {
  if fingerprint_in(saved) returns found { found == fingerprint }
}

pub fn test_filing(db: State) -> Bool {
  claim if result { texts_are_filed_right(db) }

  db.answers.all().to_list().all(((key, answer)) => {
    answer.text.owner == key.0 and fingerprint_in(answer.text) == key.2
  })
    and db.guesses.all().to_list().all(((key, guess)) => {
      guess.text.owner == key.3 and fingerprint_in(guess.text) == key.2
    })
}

fn fingerprint_in(saved: Private<Phrase>) -> Text? {
  matching.fingerprint(try saved.read(private_rows.read_as(saved.owner)))
}

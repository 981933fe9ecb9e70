// When a team solved a clue. No solve is saved. It's worked out from the team's guesses and the
// answers as they are now, so accepting an answer leaves nothing to correct.
import ./state { Answers, Guesses, GuessKey, State }

// Returns the first time that the team sent an answer which is now accepted.
pub fn solved_at(db: State, hunt_id: Str, team_id: Str, clue_id: Str) -> Moment? {
  claim every fingerprint: Text {
    if sent_right(db, (hunt_id, clue_id, fingerprint, team_id)) is some(sent) {
      result is some(first) and first <= sent
    }
  }

  claim result is none or any fingerprint: Text {
    sent_right(db, (hunt_id, clue_id, fingerprint, team_id)) == result
  }

  claim (result is not none) == has_solved(db.answers, db.guesses, hunt_id, team_id, clue_id)

  keys = db.answers.all().under((hunt_id, clue_id)).keys()
  keys.filter_map(key => db.guesses.get((hunt_id, clue_id, key.2, team_id))?.sent_at).min()
}

// When this guess was sent, if it was and it's an accepted answer.
pub spec fn sent_right(db: State, key: GuessKey) -> Moment? {
  (hunt_id, clue_id, fingerprint, _) = key
  if db.answers.row((hunt_id, clue_id, fingerprint)) is none {
    none
  } else {
    db.guesses.row(key)?.sent_at
  }
}

// This takes the two tables and not the State, so that a proof sees that no other edit affects it.
pub spec fn has_solved(
  answers: Answers,
  guesses: Guesses,
  hunt_id: Text,
  team_id: Text,
  clue_id: Text,
) -> Bool {
  any fingerprint: Text {
    answers.row((hunt_id, clue_id, fingerprint)) is not none
      and guesses.row((hunt_id, clue_id, fingerprint, team_id)) is not none
  }
}

// `State.rules` has this proved of every change.
pub spec fn right_guesses_stay_right(before: State, after: State) -> Bool {
  every key: GuessKey {
    if sent_right(before, key) is some(sent) { sent_right(after, key) == sent }
  }
}

// So no change takes a solve away, or makes it later.
pub proof fn is_never_lost(before: State, after: State, hunt_id: Str, team_id: Str, clue_id: Str) {
  require right_guesses_stay_right(before, after)
  claim if solved_at(before, hunt_id, team_id, clue_id) is some(was) {
    solved_at(after, hunt_id, team_id, clue_id) is some(now) and now <= was
  }
}

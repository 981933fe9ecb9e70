// What it means to have earned a clue, in the brief's words. Only proofs use this. It shares no
// code with opening.stet, so that a slip there can't change what it's judged by.
import ./credit { has_solved }
import ./state { Answers, Guesses, OpeningKey, State }
import ./trail { Gate }

pub spec fn has_earned(db: State, hunt_id: Text, team_id: Text, clue_id: Text) -> Bool {
  db.hunts.row(hunt_id)?.stage == :begun
    and db.trails.row(hunt_id) is some(trail)
    and any step in trail.steps {
      step.clue_id == clue_id and has_met(db, hunt_id, team_id, step.gate)
    }
}

pub spec fn has_met(db: State, hunt_id: Text, team_id: Text, gate: Gate) -> Bool {
  solved_count(db.answers, db.guesses, hunt_id, team_id, gate.sources) >= gate.needed
}

pub spec fn solved_count(
  answers: Answers,
  guesses: Guesses,
  hunt_id: Text,
  team_id: Text,
  clue_ids: [Text],
) -> Int {
  clue_ids.count(clue_id => has_solved(answers, guesses, hunt_id, team_id, clue_id))
}

// A change that gives a team no new solve meets no new gate. The prover applies this by itself.
pub proof fn count_grows_only_by_solves(
  answers: Answers,
  guesses: Guesses,
  new_answers: Answers,
  new_guesses: Guesses,
  hunt_id: Text,
  team_id: Text,
  clue_ids: [Text],
) {
  about solved_count(answers, guesses, hunt_id, team_id, clue_ids),
    solved_count(new_answers, new_guesses, hunt_id, team_id, clue_ids)
  claim solved_count(new_answers, new_guesses, hunt_id, team_id, clue_ids)
      <= solved_count(answers, guesses, hunt_id, team_id, clue_ids)
    or any clue_id in clue_ids {
      has_solved(new_answers, new_guesses, hunt_id, team_id, clue_id)
        and not has_solved(answers, guesses, hunt_id, team_id, clue_id)
    }

  if clue_ids.size > 0 {
    count_grows_only_by_solves(
      answers,
      guesses,
      new_answers,
      new_guesses,
      hunt_id,
      team_id,
      clue_ids[..clue_ids.size - 1],
    )
  }
}

pub spec fn is_open(db: State, key: OpeningKey) -> Bool { db.openings.row(key) is not none }

// `State.rules` has this proved of every change.
pub spec fn opens_only_earned_clues(before: State, after: State) -> Bool {
  every key: OpeningKey {
    if is_open(after, key) and not is_open(before, key) { has_earned(after, key.0, key.1, key.2) }
  }
}

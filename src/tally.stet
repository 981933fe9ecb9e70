// How many clues a team had solved by each moment, which is what its row of the standings has to
// show. Only proofs use this.
import ./counting { counts_no_more }
import ./credit { has_solved, sent_right }
import ./earning { is_open }
import ./state { State }
import ./validity { is_valid }

// Whether `times` has the time of each clue on the trail that the team has solved, and no others.
pub spec fn are_solve_times(times: [Moment], db: State, hunt_id: Text, team_id: Text) -> Bool {
  opaque

  every until: Moment {
    times.count(time => time <= until) == solved_by(db, hunt_id, team_id, until)
  }
}

pub spec fn solved_by(db: State, hunt_id: Text, team_id: Text, until: Moment) -> Int {
  count_solved(clues_of(db, hunt_id), db, hunt_id, team_id, until)
}

pub spec fn count_solved(
  clue_ids: [Text],
  db: State,
  hunt_id: Text,
  team_id: Text,
  until: Moment,
) -> Int {
  clue_ids.count(clue_id => is_solved(db, hunt_id, team_id, clue_id, until))
}

spec fn is_solved(db: State, hunt_id: Text, team_id: Text, clue_id: Text, until: Moment) -> Bool {
  any fingerprint: Text {
    sent_right(db, (hunt_id, clue_id, fingerprint, team_id)) is some(sent) and sent <= until
  }
}

spec fn clues_of(db: State, hunt_id: Text) -> [Text] {
  if db.trails.row(hunt_id) is some(trail) { trail.steps.map(step => step.clue_id) } else { [] }
}

// So the standings needn't look at the clues that a team hasn't opened.
pub proof fn open_clues_are_enough(
  opened: [Text],
  db: State,
  hunt_id: Text,
  team_id: Text,
  until: Moment,
) {
  require is_valid(db) and opened.all_distinct(id => id)
  require every id: Text {
    if is_open(db, (hunt_id, team_id, id)) { opened.has(id) }
  }

  claim count_solved(opened, db, hunt_id, team_id, until) == solved_by(db, hunt_id, team_id, until)

  solves_are_on_the_trail(db, hunt_id, team_id, until)
  counts_no_more(
    opened,
    id => is_solved(db, hunt_id, team_id, id, until),
    clues_of(db, hunt_id),
    id => is_solved(db, hunt_id, team_id, id, until),
  )
  counts_no_more(
    clues_of(db, hunt_id),
    id => is_solved(db, hunt_id, team_id, id, until),
    opened,
    id => is_solved(db, hunt_id, team_id, id, until),
  )
}

pub proof fn never_falls(before: State, after: State, hunt_id: Text, team_id: Text, until: Moment) {
  require is_valid(before) and is_valid(after) and credit.right_guesses_stay_right(before, after)
  claim solved_by(before, hunt_id, team_id, until) <= solved_by(after, hunt_id, team_id, until)
  claim if solved_by(before, hunt_id, team_id, until) > 0 {
    after.teams.row((hunt_id, team_id)) is not none
  }

  solves_are_on_the_trail(before, hunt_id, team_id, until)
  solves_are_on_the_trail(after, hunt_id, team_id, until)
  counts_no_more(
    clues_of(before, hunt_id),
    id => is_solved(before, hunt_id, team_id, id, until),
    clues_of(after, hunt_id),
    id => is_solved(after, hunt_id, team_id, id, until),
  )
}

proof fn solves_are_on_the_trail(db: State, hunt_id: Text, team_id: Text, until: Moment) {
  require is_valid(db)
  claim clues_of(db, hunt_id).all_distinct(id => id)
  claim every id: Text {
    if is_solved(db, hunt_id, team_id, id, until) {
      is_open(db, (hunt_id, team_id, id))
        and clues_of(db, hunt_id).has(id)
        and db.teams.row((hunt_id, team_id)) is not none
    }
  }
}

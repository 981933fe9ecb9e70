// Changing a clue's answers once teams may have guessed at it.
import calls
import server/backend { Tx, User }
import server/private_rows { Private }
import ./access
import ./allowance
import ./answers
import ./credit { sent_right }
import ./matching
import ./opening
import ./rows { Answer, Phrase }
import ./standings { Standing }
import ./state { AnswerKey, GuessKey, State }

// Every team that has sent this text gets credit from when it did, and the clues that it has then
// earned.
export mutation accept(
  user: User,
  edit db: State,
  edit tx: Tx,
  hunt_id: Text,
  clue_id: Text,
  text: Phrase,
) {
  claim succeeds
    == (db.hunts.row(hunt_id)?.organizer_id == user.id
      and db.clues.row((hunt_id, clue_id))?.owner == hunt_id
      and matching.fingerprint(text) is some(found)
      and old db.answers.row((hunt_id, clue_id, found)) is none)

  // Each guess of this text at this clue is now right, as of when it was sent. No other is
  // affected.
  claim if succeeds and matching.fingerprint(text) is some(found) {
    every sent: GuessKey {
      if sent.0 == hunt_id and sent.1 == clue_id and sent.2 == found {
        sent_right(db, sent) == old db.guesses.row(sent)?.sent_at
      } else {
        sent_right(db, sent) == sent_right(old db, sent)
      }
    }
  }

  key = own_key(db, user, hunt_id, clue_id, text)
  if db.answers.has(key) { fail calls.invalid("That's already an accepted answer.") }
  db.answers.insert(key, Answer {
    id: tx.new_id(),
    text: Private(hunt_id, text),
    accepted_at: tx.now,
  })

  opening.open_earned_for_all(edit db, hunt_id, tx.now)
}

export mutation withdraw(user: User, edit db: State, hunt_id: Text, clue_id: Text, text: Phrase) {
  key = own_key(db, user, hunt_id, clue_id, text)
  if db.guesses.count_under(key) > 0 {
    fail calls.invalid("A team has been given credit for that answer, so it has to stay.")
  }

  db.answers.remove(key)
  if db.answers.count_under((hunt_id, clue_id)) == 0 {
    fail calls.invalid("A clue needs an answer, so add another one first.")
  }
}

pub type Gain = solve(Moment) | earlier_time(Moment) | nothing

// What accepting an answer would do for one team. A team that has solved nothing has no rank.
pub data Effect {
  key team: Text,
  gain: Gain,
  old_rank: Int?,
  new_rank: Int?,
  given_back: Int = 0,  // help requests
}

// Gives the teams whose credit or rank would change, by trying the answer on a copy of the data.
export query preview(
  user: User,
  db: State,
  hunt_id: Text,
  clue_id: Text,
  text: Phrase,
) -> List<Effect> {
  key = own_key(db, user, hunt_id, clue_id, text)
  var trial = copy db

  // allow(lost-edit): This is a dry run.
  trial.answers.put(key, Answer {
    id: "",
    text: Private(hunt_id, text),
    accepted_at: Moment.epoch(),
  })

  old_ranks = Map.of(standings.of_hunt(db, hunt_id), it => (copy it.team_id, shown_rank(it)))
  effects = standings.of_hunt(trial, hunt_id).map(standing => Effect {
    team: standing.team,
    gain: gain(
      credit.solved_at(db, hunt_id, standing.team_id, clue_id),
      credit.solved_at(trial, hunt_id, standing.team_id, clue_id),
    ),
    old_rank: old_ranks.get(standing.team_id) else panic("the copy has the same teams"),
    new_rank: shown_rank(standing),
    given_back: allowance.used(db, hunt_id, standing.team_id)
      - allowance.used(trial, hunt_id, standing.team_id),
  })

  effects.filter(effect => effect.gain is not :nothing or effect.old_rank != effect.new_rank)
}

fn gain(was_solved_at: Moment?, solved_at: Moment?) -> Gain {
  match (was_solved_at, solved_at) {
    (none, some(at)) => :solve(at)
    (some(was), some(at)) if at < was => :earlier_time(at)
    else => :nothing
  }
}

fn shown_rank(standing: Standing) -> Int? {
  if standing.solved > 0 { standing.rank } else { none }
}

// Returns the key that this text has as an answer to one of the user's own clues.
pub fn own_key(db: State, user: User, hunt_id: Str, clue_id: Str, text: Str) -> AnswerKey {
  _ = access.own_clue(db, user, hunt_id, clue_id)
  (hunt_id, clue_id, answers.fingerprint_of(text, field: "text"))
}

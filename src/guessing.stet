// Reading a clue, and guessing at it.
import calls
import server/backend { Tx, User }
import server/private_rows { Private }
import ./access
import ./account
import ./answers
import ./credit
import ./opening
import ./pictures
import ./rows { Guess, Phrase }
import ./state { GuessKey, State }

// A guess that's `accepted_later` was wrong when it was sent.
pub type Mark = wrong | right | accepted_later

pub data Attempt { key text: Text, player: Text, sent_at: Moment, mark: Mark }

pub data OpenClue {
  title: Text,
  text: Text,
  picture: Int?,  // its version, if there is one
  hints: List<Text>,
  revised_at: Moment?,  // if that was after the team opened it
  solved_at: Moment?,
  attempts: List<Attempt>,  // the whole team's, newest first
}

export query clue(user: User, db: State, hunt_id: Text, clue_id: Text) -> OpenClue {
  found = access.opened_clue(db, user, hunt_id, clue_id)
  team_id = access.own_team(db, user, hunt_id)
  opened_at = db.openings.get((hunt_id, team_id, clue_id)) else panic("the team has opened it")
  guesses = db.guesses.all_by(it => it.sent).under((team_id, clue_id)).reversed().to_list()
  OpenClue {
    title: found.title,
    text: found.text,
    picture: pictures.version(found),
    hints: found.hints.map(hint => Text(hint.text)),
    revised_at: if found.revised_at is some(at) and at > opened_at { at } else { none },
    solved_at: credit.solved_at(db, hunt_id, team_id, clue_id),
    attempts: guesses.map(((key, guess)) => Attempt {
      text: access.guess_text(db, user, hunt_id, guess),
      player: account.name_of(db, guess.player_id),
      sent_at: guess.sent_at,
      mark: mark(db, key, guess),
    }),
  }
}

fn mark(db: State, key: GuessKey, guess: Guess) -> Mark {
  answer = db.answers.get((key.0, key.1, key.2)) else return :wrong
  if guess.came_before(answer) { :accepted_later } else { :right }
}

// Only a guess that's `right` or `wrong` is saved. The others couldn't change the team's time.
pub type Verdict = right | wrong | already_tried(player: Text) | already_solved

export mutation send(
  user: User,
  edit db: State,
  edit tx: Tx,
  hunt_id: Text,
  clue_id: Text,
  text: Phrase,
) -> Verdict {
  team_id = access.guessing_team(db, user, hunt_id, clue_id, tx.now)
  if credit.solved_at(db, hunt_id, team_id, clue_id) is not none { return :already_solved }

  fingerprint = answers.fingerprint_of(text, field: "text")
  key: GuessKey = (hunt_id, clue_id, fingerprint, team_id)
  if db.guesses.get(key) is some(first) {
    return :already_tried(account.name_of(db, first.player_id))
  }

  check_pace(db, team_id, clue_id, tx.now)
  db.guesses.insert(key, Guess {
    player_id: user.id,
    text: Private(team_id, text),
    sent_at: tx.now,
  })

  if not db.answers.has((hunt_id, clue_id, fingerprint)) { return :wrong }

  opening.open_earned(edit db, hunt_id, team_id, tx.now)
  :right
}

// This is enough for people, and too slow for a script that works through a dictionary.
const most_guesses = 10
const pace_minutes = 5

fn check_pace(db: State, team_id: Str, clue_id: Str, now: Moment) {
  since = (Text(team_id), Text(clue_id), now - 1m * pace_minutes)
  if db.guesses.all_by(it => it.sent).under((team_id, clue_id)).after(since).count()
      >= most_guesses {
    fail calls.invalid(
      "That guess wasn't taken. A team gets {most_guesses} tries at a clue every {pace_minutes} minutes."
    )
  }
}

// Reading a clue, and guessing at it.
import calls
import server/backend { Tx, User }
import server/private_rows { Private }
import ./access
import ./account
import ./answers
import ./credit { has_solved }
import ./matching
import ./opening
import ./pictures
import ./rows { Guess, Phrase }
import ./state { AnswerKey, GuessKey, State }
import ./validity { is_valid }

// A guess that's `accepted_later` was wrong when it was sent.
pub type Mark = wrong | right | accepted_later

pub data Attempt { key text: Text, player: Text, sent_at: Moment, mark: Mark }

pub data OpenClue {
  title: Text,
  text: Text,
  picture: Int?,  // its version, if there is one
  hints: List<Text>,
  revised_at: Moment?,  // if that was after the team opened it
  solved_at: Moment?,
  attempts: List<Attempt>,  // the whole team's, newest first
}

export query clue(user: User, db: State, hunt_id: Text, clue_id: Text) -> OpenClue {
  found = access.opened_clue(db, user, hunt_id, clue_id)
  team_id = access.own_team(db, user, hunt_id)
  opened_at = db.openings.get((hunt_id, team_id, clue_id)) else panic("the team has opened it")
  OpenClue {
    title: found.title,
    text: found.text,
    picture: pictures.version(found),
    hints: found.hints.map(hint => Text(hint.text)),
    revised_at: if found.revised_at is some(at) and at > opened_at { at } else { none },
    solved_at: credit.solved_at(db, hunt_id, team_id, clue_id),
    attempts: attempts(db, user, team_id, clue_id),
  }
}

// Gives a team's guesses at a clue, newest first.
pub fn attempts(
  db: State,
  user: User,
  team_id: Str,
  clue_id: Str,
  limit: Int = Int.max_value(),
) -> List<Attempt> {
  latest = db.guesses_at(team_id, clue_id).reversed().limit(limit)
  latest.to_list().map(((key, guess)) => attempt(db, user, key, guess))
}

fn attempt(db: State, user: User, key: GuessKey, guess: Guess) -> Attempt {
  (hunt_id, clue_id, fingerprint, _) = key
  Attempt {
    text: access.guess_text(db, user, hunt_id, guess),
    player: account.name_of(db, guess.player_id),
    sent_at: guess.sent_at,
    mark: mark(db, (hunt_id, clue_id, fingerprint), guess),
  }
}

fn mark(db: State, key: AnswerKey, guess: Guess) -> Mark {
  answer = db.answers.get(key) else return :wrong
  if guess.came_before(answer) { :accepted_later } else { :right }
}

// Only a guess that's `right` or `wrong` is saved. The others couldn't change the team's time.
pub type Verdict = right | wrong | already_tried(player: Text) | already_solved

export mutation send(
  user: User,
  edit db: State,
  edit tx: Tx,
  hunt_id: Text,
  clue_id: Text,
  text: Phrase,
) -> Verdict {
  claim if is_valid(old db) {
    succeeds == is_welcome(old db, user.id, hunt_id, clue_id, text, tx.now)
  }

  // So a guess that's refused uses no try either.
  claim if fails { identical(db, old db) }

  claim if succeeds {
    db.players.row((hunt_id, user.id)) is some(team)
      and (result is :already_solved)
        == has_solved(old db.answers, old db.guesses, hunt_id, team, clue_id)
      and (result is :right | :already_solved)
        == has_solved(db.answers, db.guesses, hunt_id, team, clue_id)
  }

  // Unless it had solved the clue, the team gets credit for this text whenever that's accepted.
  claim if succeeds and result is not :already_solved {
    db.players.row((hunt_id, user.id)) is some(team)
      and matching.fingerprint(text) is some(found)
      and db.guesses.row((hunt_id, clue_id, found, team)) is some(saved)
      and (result is :right) == (db.answers.row((hunt_id, clue_id, found)) is not none)
      and (result is :already_tried(_) or saved.sent_at == tx.now)
  }

  (_, team_id) = access.sending_team(db, user, hunt_id, clue_id, tx.now, :guesses)
  if credit.solved_at(db, hunt_id, team_id, clue_id) is not none { return :already_solved }

  if not matching.is_all_assigned(text) {
    fail calls.invalid(
      "That guess has a character that we don't recognize. Remove it and try again.",
      field: "text",
    )
  }

  fingerprint = answers.fingerprint_of(text, field: "text")
  key: GuessKey = (hunt_id, clue_id, fingerprint, team_id)
  if db.guesses.get(key) is some(first) {
    return :already_tried(account.name_of(db, first.player_id))
  }

  check_pace(db, team_id, clue_id, tx.now)
  db.guesses.insert(key, Guess {
    player_id: user.id,
    text: Private(team_id, text),
    sent_at: tx.now,
  })

  if not db.answers.has((hunt_id, clue_id, fingerprint)) { return :wrong }

  opening.open_earned(edit db, hunt_id, team_id, tx.now)
  :right
}

// Whether a guess has to be taken. A text with no letter or digit has no fingerprint.
spec fn is_welcome(
  db: State,
  user_id: Text,
  hunt_id: Text,
  clue_id: Text,
  text: Str,
  now: Moment,
) -> Bool {
  team_id = db.players.row((hunt_id, user_id)) else return false
  hunt = db.hunts.row(hunt_id) else return false
  if db.openings.row((hunt_id, team_id, clue_id)) is none or now >= hunt.details.ends {
    return false
  }

  if has_solved(db.answers, db.guesses, hunt_id, team_id, clue_id) { return true }
  if not matching.is_all_assigned(text) { return false }
  found = matching.fingerprint(text) else return false
  db.guesses.row((hunt_id, clue_id, found, team_id)) is not none
    or recent_times(db, team_id, clue_id, now).size < 10
}

// This is enough for people, and too slow for a script that works through a dictionary.
const most_guesses = 10
const pace_minutes = 5

fn check_pace(db: State, team_id: Str, clue_id: Str, now: Moment) {
  recent = recent_times(db, team_id, clue_id, now)
  if recent.size >= most_guesses {
    fail calls.invalid(
      "That guess wasn't taken, so it won't count. "
        + "A team gets {most_guesses} tries at a clue every {pace_minutes} minutes. "
        + "Send it again in {seconds_to_wait(recent, now).with_noun("second")}."
    )
  }
}

// When the team sent the guesses at this clue that count toward its limit.
fn recent_times(db: State, team_id: Str, clue_id: Str, now: Moment) -> List<Moment> {
  since = (Text(team_id), Text(clue_id), now - 1m * pace_minutes)
  db.guesses_at(team_id, clue_id).after(since).map(row => row.value().sent_at)
}

// A try comes back when the tenth latest guess stops counting. That's the oldest of them, unless
// the clock was set back.
fn seconds_to_wait(recent: [Moment], now: Moment) -> Int {
  require recent.size >= most_guesses
  claim still_counting(recent, now, result) < 10 <= still_counting(recent, now, result - 1)

  times = recent.sorted()
  tenth = times.size - most_guesses
  seconds = 60 * pace_minutes + (times[tenth] - now).micros().ceil_div(1_000_000)

  // By then the tenth latest has stopped counting, with all before it. A second sooner, it hasn't.
  prove still_counting(times[..tenth + 1], now, seconds) == 0
  prove still_counting(times[tenth..], now, seconds - 1) == 10
  seconds
}

// How many of the guesses will be under five minutes old, that many seconds from now.
spec fn still_counting(sent: [Moment], now: Moment, seconds: Int) -> Int {
  sent.count(time => now.micros() + seconds * 1_000_000 - time.micros() < 300_000_000)
}

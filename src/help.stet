// Asking the organizer for help at a clue.
import calls
import server/backend { Now, Tx, User }
import server/private_rows { Private }
import ./access
import ./account
import ./allowance { Fate }
import ./credit
import ./rationing
import ./rows { HelpRequest, NoteText }
import ./state { RequestKey, State }
import ./validity { is_valid }

pub data Reply { text: Text, sent_at: Moment }

pub data Request {
  key id: Text,
  player: Text,
  asked_at: Moment,
  question: Text,
  reply: Reply?,
  fate: Fate,
}

// `requests` are the team's at this clue, oldest first. `left` is for all of its clues.
pub data ClueHelp { requests: List<Request>, left: Int, more_at: Moment? }

export query at_clue(user: User, db: State, now: Now, hunt_id: Text, clue_id: Text) -> ClueHelp {
  _ = access.opened_clue(db, user, hunt_id, clue_id)
  (hunt, team_id) = (access.hunt(db, user, hunt_id), access.own_team(db, user, hunt_id))
  keys = db.requests.all().under((hunt_id, team_id, clue_id)).keys()
  ClueHelp {
    requests: keys.map(key => shown(db, user, key)),
    left: allowance.left(db, hunt_id, hunt, team_id, now),
    more_at: allowance.more_at(hunt.details, now),
  }
}

pub fn shown(db: State, user: User, key: RequestKey) -> Request {
  (hunt_id, _, _, id) = key
  saved = db.requests.get(key) else panic("the key came from the table")
  Request {
    id,
    player: account.name_of(db, saved.player_id),
    asked_at: saved.asked_at,
    question: access.help_text(db, user, hunt_id, saved.question),
    reply: saved.reply.map(it => Reply {
      text: access.help_text(db, user, hunt_id, it.text),
      sent_at: it.sent_at,
    }),
    fate: allowance.fate(db, key) else panic("the key came from the table"),
  }
}

export mutation ask(
  user: User,
  edit db: State,
  edit tx: Tx,
  hunt_id: Text,
  clue_id: Text,
  question: NoteText,
) {
  claim if is_valid(old db) {
    succeeds == is_welcome(old db, user.id, hunt_id, clue_id, tx.now)
  }

  claim if fails { identical(db, old db) }
  claim identical(db, State { ..old db, requests: db.requests })

  (hunt, team_id) = access.sending_team(db, user, hunt_id, clue_id, tx.now, :questions)
  if credit.solved_at(db, hunt_id, team_id, clue_id) is not none {
    fail calls.invalid("Your team has already solved this clue.")
  }

  earlier = db.requests.all().under((hunt_id, team_id, clue_id)).keys()
  if earlier.any(it => allowance.fate(db, it) is some(:waiting)) {
    fail calls.invalid("Your team already has a question waiting at this clue.")
  }

  if hunt.details.help_per_week == 0 { fail calls.invalid("This hunt doesn't offer help.") }
  if allowance.left(db, hunt_id, hunt, team_id, tx.now) == 0 {
    fail calls.invalid("Your team has no help requests left.")
  }

  key: RequestKey = (hunt_id, team_id, clue_id, tx.new_id())
  db.requests.insert(key, HelpRequest {
    player_id: user.id,
    question: Private(team_id, question),
    asked_at: tx.now,
  })

  proof rationing.a_question_uses_one(old db, db, key)
}

// Whether a question has to be taken.
spec fn is_welcome(db: State, user_id: Text, hunt_id: Text, clue_id: Text, now: Moment) -> Bool {
  team_id = db.players.row((hunt_id, user_id)) else return false
  hunt = db.hunts.row(hunt_id) else return false
  db.openings.row((hunt_id, team_id, clue_id)) is not none
    and now < hunt.details.ends
    and not credit.has_solved(db.answers, db.guesses, hunt_id, team_id, clue_id)
    and rationing.spent(db, hunt_id, team_id) < allowance.allowed(hunt, now)
    and every id: Text {
      if db.requests.row((hunt_id, team_id, clue_id, id)) is some(earlier) {
        earlier.reply is not none
      }
    }
}

// This names the request, so that a late call can't withdraw one that has been asked since.
export mutation withdraw(user: User, edit db: State, hunt_id: Text, clue_id: Text, id: Text) {
  claim identical(db, State { ..old db, requests: db.requests })

  key: RequestKey = (hunt_id, access.own_team(db, user, hunt_id), clue_id, id)
  check_waiting(db, key)
  db.requests.remove(key)
}

pub fn check_waiting(db: State, key: RequestKey) {
  match allowance.fate(db, key) {
    some(:waiting) => return
    some(:answered | :free | :repaired) =>
      fail calls.invalid("That request has already been answered.")
    some(:closed) => fail calls.invalid("That request closed when the team solved the clue.")
    none => fail calls.not_found("That request has been withdrawn.")
  }
}

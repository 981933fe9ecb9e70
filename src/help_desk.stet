// Where the organizer reads the teams' questions, and replies.
import server/backend { Tx, User }
import server/private_rows { Private }
import ./access
import ./allowance
import ./answers
import ./guessing { Attempt }
import ./help { Request }
import ./rows { HelpReply, NoteText }
import ./state { RequestKey, State }

pub type Tray = waiting | finished

// A request, with what the organizer needs to answer it.
pub data Case {
  key id: Text,
  team_id: Text,
  team: Text,
  clue_id: Text,
  clue: Text,
  request: Request,
  answers: List<Text>,
  earlier: List<Request>,         // the team's at that clue, oldest first
  latest_guesses: List<Attempt>,  // newest first
  guess_count: Int,
}

pub data CasePage { cases: List<Case>, number: Size, page_count: Size }

// Each case repeats its earlier requests, and a script can send 86,400 guesses at a clue in a
// month. So neither the cases nor their guesses are sent all at once.
const page_size = 10
const guesses_shown = 20

// The waiting requests come oldest first, and the finished ones newest first. If there's no such
// page, this gives the nearest.
export query list(user: User, db: State, hunt_id: Text, tray: Tray, page: Int) -> CasePage {
  var keys = keys_in(db, user, hunt_id, tray).sorted_by(key => key.3[..])
  if tray is :finished { keys.reverse() }
  page_count = max(keys.size.ceil_div(page_size), 1)
  number = page.clamp(1, page_count)
  on_page = keys[(number - 1) * page_size..min(number * page_size, keys.size)]
  CasePage { cases: on_page.map(key => case_for(db, user, key)), number, page_count }
}

export query waiting_count(user: User, db: State, hunt_id: Text) -> Int {
  keys_in(db, user, hunt_id, :waiting).size
}

// Gives all of a team's guesses at a clue, newest first.
export query guesses(
  user: User,
  db: State,
  hunt_id: Text,
  team_id: Text,
  clue_id: Text,
) -> List<Attempt> {
  _ = access.own_clue(db, user, hunt_id, clue_id)
  guessing.attempts(db, user, team_id, clue_id)
}

fn keys_in(db: State, user: User, hunt_id: Str, tray: Tray) -> List<RequestKey> {
  _ = access.own_hunt(db, user, hunt_id)
  keys = db.requests.all().under(hunt_id).keys()
  keys.filter(key => (allowance.fate(db, key) is some(:waiting)) == (tray is :waiting))
}

fn case_for(db: State, user: User, key: RequestKey) -> Case {
  (hunt_id, team_id, clue_id, id) = key
  earlier = db.requests.all().under((hunt_id, team_id, clue_id)).before(key).keys()
  Case {
    id,
    team_id,
    team: db.teams.get((hunt_id, team_id))?.name else panic("a team that has asked stays"),
    clue_id,
    clue: access.own_clue(db, user, hunt_id, clue_id).title,
    request: help.shown(db, user, key),
    answers: answers.of_clue(db, user, hunt_id, clue_id).map(it => Text(it.text)),
    earlier: earlier.map(it => help.shown(db, user, it)),
    latest_guesses: guessing.attempts(db, user, team_id, clue_id, limit: guesses_shown),
    guess_count: db.guesses_at(team_id, clue_id).count(),
  }
}

export mutation reply(
  user: User,
  edit db: State,
  edit tx: Tx,
  hunt_id: Text,
  team_id: Text,
  clue_id: Text,
  id: Text,
  text: NoteText,
  is_free: Bool,
) {
  claim identical(db, State { ..old db, requests: db.requests })

  _ = access.own_hunt(db, user, hunt_id)
  key: RequestKey = (hunt_id, team_id, clue_id, id)
  help.check_waiting(db, key)
  _ = db.requests.update(key, request => {
    request.reply = HelpReply { text: Private(team_id, text), sent_at: tx.now, is_free }
  })
}

// The wrong guesses that an organizer looks through, for any that ought to be right.
import calls
import fields
import text_search
import extra/data_table { Query, ServerPage }
import server/backend { Tx, User }
import ./access
import ./repair
import ./rows { Phrase }
import ./state { AnswerKey, State }

// One text that was sent for one clue, as the first team to send it spelled it.
pub data WrongGuess {
  key id: Text,
  clue_id: Text,
  clue: Text,
  text: Phrase,
  teams: List<Text>,  // in the order that they sent it
  first_sent: Moment,
}

pub WrongGuess is fields.Fields

pub type Pile = waiting | dismissed

// A guess that several teams came to is the likeliest sign of a broken clue.
const usual_order = "-teams"

export query list(
  user: User,
  db: State,
  hunt_id: Text,
  pile: Pile,
  query: Query,
) -> ServerPage<WrongGuess> {
  (words, chosen_ids) = (query.search_words(), query.filter_values("clue"))
  var found = List<WrongGuess>()
  for clue_id in access.own_trail(db, user, hunt_id).clue_ids() {
    if not chosen_ids.is_empty() and not chosen_ids.has(clue_id) { continue }
    title = access.own_clue(db, user, hunt_id, clue_id).title
    found += keys_in_pile(db, hunt_id, clue_id, pile).map(key => gather(db, user, key, title))
  }

  found.retain(guess => words.all(word => text_search.contains(guess.text, word)))
  sort(edit found, query.order(usual_order))
  query.page_of(found)
}

// Returns the key that each wrong guess would have if it were accepted.
fn keys_in_pile(db: State, hunt_id: Str, clue_id: Str, pile: Pile) -> List<AnswerKey> {
  var keys = List<AnswerKey>()
  for fingerprint in Set.of(
    db.guesses.all().under((hunt_id, clue_id)).keys().map(key => copy key.2)
  ) {
    key: AnswerKey = (hunt_id, clue_id, fingerprint)
    if not db.answers.has(key) and db.dismissed.has(key) == (pile is :dismissed) { keys.push(key) }
  }

  keys
}

fn gather(db: State, user: User, key: AnswerKey, clue: Str) -> WrongGuess {
  (hunt_id, clue_id, fingerprint) = key
  guesses = db.guesses.all().under(key).to_list().sorted_by(((_, guess)) => guess.sent_at)
  (_, first) = guesses[0]
  WrongGuess {
    id: "{clue_id}-{fingerprint}",
    clue_id,
    clue,
    text: access.guess_text(db, user, hunt_id, first),
    teams: guesses.map(
      ((sent, _)) => db.teams.get((hunt_id, sent.3))?.name
        else panic("a team that has guessed stays")
    ),
    first_sent: first.sent_at,
  }
}

fn sort(edit guesses: List<WrongGuess>, order: data_table.Sort) {
  match order.field {
    "text" => guesses.sort_by(it => text_search.fold(it.text))
    "clue" => guesses.sort_by(it => (it.clue[..], it.first_sent))
    "first_sent" => guesses.sort_by(it => it.first_sent)
    else => guesses.sort_by(it => (it.teams.size, it.first_sent))
  }

  if order.is_descending { guesses.reverse() }
}

pub data Pick { clue_id: Text, text: Phrase }

// This only tidies the organizer's list. A dismissed guess can still be accepted.
export mutation move_to(
  user: User,
  edit db: State,
  edit tx: Tx,
  hunt_id: Text,
  pile: Pile,
  picks: List<Pick>,
) {
  _ = access.own_hunt(db, user, hunt_id)
  for pick in picks {
    invariant every other: AnswerKey {
      other.0 == hunt_id or db.dismissed.row(other) == old db.dismissed.row(other)
    }

    key = repair.own_key(db, user, hunt_id, pick.clue_id, pick.text)
    if db.guesses.count_under(key) == 0 { fail calls.not_found("No team has sent that guess.") }
    if pile is :dismissed { db.dismissed.put(key, tx.now) } else { db.dismissed.remove(key) }
  }
}

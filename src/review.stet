// The wrong guesses that an organizer looks through, for any that ought to be right.
import calls { CallError }
import fields
import text_search
import extra/data_table { Query, ServerPage }
import server/backend { Tx, User }
import ./access
import ./repair
import ./rows { Guess, Phrase }
import ./state { AnswerKey, State }

// One text that was sent for one clue, as the first team to send it spelled it.
pub data WrongGuess {
  key id: Text,
  clue_id: Text,
  clue: Text,
  text: Phrase,
  teams: List<Text>,  // in the order that they sent it
  first_sent: Moment,
}

pub WrongGuess is fields.Fields

pub type Pile = waiting | dismissed

// A guess that several teams came to is the likeliest sign of a broken clue.
const usual_order = "-teams"

// A script can send a million guesses in a month, so this only keeps those up to the page's end.
export query list(
  user: User,
  db: State,
  hunt_id: Text,
  pile: Pile,
  query: Query,
) -> ServerPage<WrongGuess> {
  (words, chosen_ids) = (query.search_words(), query.filter_values("clue"))
  (order, room) = (query.order(usual_order), query.offset() + query.limit())
  clue_ids = access.own_trail(db, user, hunt_id).clue_ids()
  titles = clue_ids.map(id => access.own_clue(db, user, hunt_id, id).title)
  var leaders = List<Entry>(), total = 0
  for clue_at, clue_id in clue_ids {
    if not chosen_ids.is_empty() and not chosen_ids.has(clue_id) { continue }
    each_text_sent(db, hunt_id, clue_id, sent => {
      if not is_in_pile(db, sent.key, pile) { return }
      text = access.guess_text(db, user, hunt_id, sent.first)
      if not words.all(word => text_search.contains(text, word)) { return }

      total += 1
      leaders.push(Entry {
        place: place(sent, text, titles[clue_at], order.field),
        clue_at,
        fingerprint: sent.key.2,
      })

      if leaders.size >= 2 * room { keep_leaders(edit leaders, order, room) }
    })
  }

  keep_leaders(edit leaders, order, room)
  page = query.page_of(leaders)
  rows = page.rows.map(
    it => gather(db, user, (hunt_id, clue_ids[it.clue_at], it.fingerprint), titles[it.clue_at])
  )

  ServerPage { rows, total, query: page.query }
}

// The guesses of one text at one clue. `key` is the one that it would have as an answer.
type SentText { key: AnswerKey, first: Guess, team_count: Int = 1 }

fn each_text_sent(db: State, hunt_id: Str, clue_id: Str, visit: fn(SentText) fails CallError) {
  var current: SentText? = none
  for row in db.guesses.all().under((hunt_id, clue_id)) {
    ((_, _, fingerprint, _), guess) = (row.key(), row.value())
    if edit current is some(sent) and sent.key.2 == fingerprint {
      sent.team_count += 1
      if guess.sent_at < sent.first.sent_at { sent.first = guess }
    } else {
      if current is some(finished) { visit(finished) }
      current = SentText { key: (hunt_id, clue_id, fingerprint), first: guess }
    }
  }

  if current is some(last) { visit(last) }
}

fn is_in_pile(db: State, key: AnswerKey, pile: Pile) -> Bool {
  not db.answers.has(key) and db.dismissed.has(key) == (pile is :dismissed)
}

// Just enough of a wrong guess to sort it and find it again.
type Entry { place: (Int, Text, Moment), clue_at: Size, fingerprint: Text }

Entry is Ordered

fn place(sent: SentText, text: Str, clue: Str, field: Str) -> (Int, Text, Moment) {
  match field {
    "text" => (0, text_search.fold(text), sent.first.sent_at)
    "clue" => (0, clue, sent.first.sent_at)
    "first_sent" => (0, "", sent.first.sent_at)
    else => (sent.team_count, "", sent.first.sent_at)
  }
}

fn keep_leaders(edit entries: List<Entry>, order: data_table.Sort, count: Int) {
  entries.sort()
  if order.is_descending { entries.reverse() }
  entries.truncate(count)
}

fn gather(db: State, user: User, key: AnswerKey, clue: Str) -> WrongGuess {
  (hunt_id, clue_id, fingerprint) = key
  guesses = db.guesses.all().under(key).to_list().sorted_by(((_, guess)) => guess.sent_at)
  (_, first) = guesses[0]
  WrongGuess {
    id: "{clue_id}-{fingerprint}",
    clue_id,
    clue,
    text: access.guess_text(db, user, hunt_id, first),
    teams: guesses.map(
      ((sent, _)) => db.teams.get((hunt_id, sent.3))?.name
        else panic("a team that has guessed stays")
    ),
    first_sent: first.sent_at,
  }
}

pub data Pick { clue_id: Text, text: Phrase }

// This only tidies the organizer's list. A dismissed guess can still be accepted.
export mutation move_to(
  user: User,
  edit db: State,
  edit tx: Tx,
  hunt_id: Text,
  pile: Pile,
  picks: List<Pick>,
) {
  _ = access.own_hunt(db, user, hunt_id)
  for pick in picks {
    invariant every other: AnswerKey {
      other.0 == hunt_id or db.dismissed.row(other) == old db.dismissed.row(other)
    }

    key = repair.own_key(db, user, hunt_id, pick.clue_id, pick.text)
    if db.guesses.count_under(key) == 0 { fail calls.not_found("No team has sent that guess.") }
    if pile is :dismissed { db.dismissed.put(key, tx.now) } else { db.dismissed.remove(key) }
  }
}

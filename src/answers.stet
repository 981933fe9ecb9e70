// A clue's accepted answers.
import calls
import server/backend { Tx, User }
import server/private_rows { Private }
import ./access
import ./matching
import ./rows { Answer, Phrase }
import ./state { AnswerKey, State }

pub data Accepted { key text: Phrase, sent_count: Int }

// Gives a clue's answers to its organizer, oldest first.
pub fn of_clue(db: State, user: User, hunt_id: Str, clue_id: Str) -> List<Accepted> {
  saved =
    db.answers.all().under((hunt_id, clue_id)).to_list().sorted_by(((_, answer)) => answer.id[..])
  saved.map(((key, answer)) => Accepted {
    text: access.answer_text(db, user, hunt_id, answer),
    sent_count: db.guesses.count_under(key),
  })
}

// Saves the answers of a new clue, which are typed one to a line.
pub fn add_lines(edit db: State, edit tx: Tx, hunt_id: Str, clue_id: Str, lines: Str) {
  for line in lines.lines() {
    invariant all_stay(old db, db)

    if line.is_blank() { continue }
    text = Phrase.of(line.trim())
      else fail calls.invalid("Keep each answer to 100 characters.", field: "answer_lines")
    key = (Text(hunt_id), Text(clue_id), fingerprint_of(text, field: "answer_lines"))
    if not db.answers.has(key) {
      db.answers.insert(key, Answer {
        id: tx.new_id(),
        text: Private(hunt_id, text),
        accepted_at: tx.now,
      })
    }
  }
}

pub spec fn all_stay(before: State, after: State) -> Bool {
  every key: AnswerKey {
    before.answers.row(key) is none or after.answers.row(key) is not none
  }
}

pub fn remove_all(edit db: State, hunt_id: Str, clue_id: Str) {
  for key in db.answers.all().under((hunt_id, clue_id)).keys() {
    invariant every sent: AnswerKey {
      db.guesses.count_under(sent) == 0 or identical(db.answers.row(sent), old db.answers.row(sent))
    }

    remove_unsent(edit db, key)
  }
}

pub fn remove_unsent(edit db: State, key: AnswerKey) {
  if db.guesses.count_under(key) > 0 {
    fail calls.invalid("A team has been given credit for that answer, so it has to stay.")
  }

  db.answers.remove(key)
}

// Refuses a text that nothing could match. `field` is where the form shows why.
pub fn fingerprint_of(text: Str, field: Str) -> Text {
  matching.fingerprint(text)
    else fail calls.invalid("An answer needs at least one letter or digit.", field: field)
}

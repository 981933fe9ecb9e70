// A clue's accepted answers.
import calls
import server/backend { Tx, User }
import server/private_rows { Private }
import ./access
import ./matching
import ./rows { Answer, Phrase }
import ./state { AnswerKey, State }
import ./validity { answers_are_filed_right }

pub data Accepted { key text: Phrase, sent_count: Int }

// Gives a clue's answers to its organizer, oldest first.
pub fn of_clue(db: State, user: User, hunt_id: Str, clue_id: Str) -> List<Accepted> {
  saved =
    db.answers.all().under((hunt_id, clue_id)).to_list().sorted_by(((_, answer)) => answer.id[..])
  saved.map(((key, answer)) => Accepted {
    text: access.answer_text(db, user, hunt_id, answer),
    sent_count: db.guesses.count_under(key),
  })
}

// Saves the answers of a new clue, which are typed one to a line.
pub fn add_lines(edit db: State, edit tx: Tx, hunt_id: Str, clue_id: Str, lines: Str) {
  claim if succeeds and answers_are_filed_right(old db.answers) {
    answers_are_filed_right(db.answers)
  }

  claim if succeeds { are_only_added(old db, db, hunt_id) }
  claim if succeeds { other_clues_keep_theirs(old db, db, hunt_id, clue_id) }

  for line in lines.lines() {
    invariant are_only_added(old db, db, hunt_id)
    invariant other_clues_keep_theirs(old db, db, hunt_id, clue_id)
    invariant if answers_are_filed_right(old db.answers) { answers_are_filed_right(db.answers) }

    if line.is_blank() { continue }
    text = Phrase.of(line.trim())
      else fail calls.invalid("Keep each answer to 100 characters.", field: "answer_lines")
    key = (Text(hunt_id), Text(clue_id), fingerprint_of(text, field: "answer_lines"))
    if not db.answers.has(key) {
      db.answers.insert(key, Answer {
        id: tx.new_id(),
        text: Private(hunt_id, text),
        accepted_at: tx.now,
      })
    }
  }
}

// Whether the answers differ only by new ones in this hunt.
pub spec fn are_only_added(before: State, after: State, hunt_id: Str) -> Bool {
  every key: AnswerKey {
    identical(before.answers.row(key), after.answers.row(key))
      or (key.0 == hunt_id and before.answers.row(key) is none)
  }
}

spec fn other_clues_keep_theirs(before: State, after: State, hunt_id: Str, clue_id: Str) -> Bool {
  every key: AnswerKey {
    (key.0 == hunt_id and key.1 == clue_id)
      or identical(before.answers.row(key), after.answers.row(key))
  }
}

// Refuses a text that nothing could match. `field` is where the form shows why.
pub fn fingerprint_of(text: Str, field: Str) -> Text {
  matching.fingerprint(text)
    else fail calls.invalid("An answer needs at least one letter or digit.", field: field)
}

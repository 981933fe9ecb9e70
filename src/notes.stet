// What an organizer tells the teams: announcements for everyone, and hints on one clue.
import calls
import server/backend { Tx, User }
import server/private_rows { Private }
import ./access
import ./rows { Note, NoteText }
import ./state { State }

export mutation announce(user: User, edit db: State, edit tx: Tx, hunt_id: Text, text: NoteText) {
  _ = access.own_hunt(db, user, hunt_id)
  db.announcements.insert((hunt_id, tx.new_id()), Note { text, posted_at: tx.now })
}

export mutation remove_announcement(user: User, edit db: State, hunt_id: Text, id: Text) {
  _ = access.own_hunt(db, user, hunt_id)
  if not db.announcements.has((hunt_id, id)) {
    fail calls.not_found("That has already been removed.")
  }

  db.announcements.remove((hunt_id, id))
}

// A hint is part of its clue, so only the teams that have opened that can read it.
export mutation add_hint(
  user: User,
  edit db: State,
  edit tx: Tx,
  hunt_id: Text,
  clue_id: Text,
  text: NoteText,
) {
  var clue = access.own_clue(db, user, hunt_id, clue_id)
  if clue.hints.any(hint => hint.text == text) {
    fail calls.invalid("This clue already has that hint.", field: "text")
  }

  clue.hints.push(Note { text, posted_at: tx.now })
  db.clues.put((hunt_id, clue_id), Private(hunt_id, clue))
}

export mutation remove_hint(user: User, edit db: State, hunt_id: Text, clue_id: Text, text: Text) {
  var clue = access.own_clue(db, user, hunt_id, clue_id)
  at = clue.hints.find_where(hint => hint.text == text)
    else fail calls.not_found("That has already been removed.")
  _ = clue.hints.remove(at)
  db.clues.put((hunt_id, clue_id), Private(hunt_id, clue))
}

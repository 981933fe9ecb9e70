// A clue's picture, which is as secret as its text.
import calls { Upload }
import server/backend { After, Request, Tx, User }
import server/backend_uploads { SavedFile }
import server/http
import server/private_rows { Private }
import ./access
import ./rows { Clue }
import ./state { database, State }

export mutation set(
  _: User,
  hunt_id: Text,
  clue_id: Text,
  picture: Upload<5_000_000>,
) -> After<NewPicture, ()> {
  After(NewPicture { hunt_id, clue_id, picture })
}

data NewPicture { hunt_id: Text, clue_id: Text, picture: Upload<5_000_000> }

NewPicture is backend_uploads.Change {
  fn save(self, user: User, edit db: State, edit tx: Tx, file: SavedFile) {
    var clue = access.own_clue(db, user, @hunt_id, @clue_id)
    if not file.is_picture() {
      fail calls.invalid("Choose a PNG, JPEG, GIF or WebP picture.")
    }

    // Players would be sent the file's own name, which may well be the answer.
    clue.picture = SavedFile { ..file, name: "picture" }
    clue.revised_at = tx.now
    db.clues.put((@hunt_id, @clue_id), Private(@hunt_id, clue))
  }
}

export mutation remove(user: User, edit db: State, edit tx: Tx, hunt_id: Text, clue_id: Text) {
  clue = access.own_clue(db, user, hunt_id, clue_id)
  if clue.picture is none { return }
  db.clues.put((hunt_id, clue_id), Private(hunt_id, Clue {
    ..clue,
    picture: none,
    revised_at: tx.now,
  }))
}

// The page puts this in the picture's address, so that an open screen fetches a new one.
pub fn version(clue: Clue) -> Int? {
  if clue.picture is none { none } else { clue.revised_at?.ms() }
}

pub fn send(
  caller: http.SignedIn<Text>,
  edit out: http.Stream,
  request: Request,
  hunt_id: Str,
  clue_id: Str,
) {
  backend_uploads.send(
    request,
    caller,
    database.state(),
    database.upload_folder(),
    edit out,
    (db, user) => {
      access.readable_clue(db, user, hunt_id, clue_id).picture else fail calls.not_found()
    },
  )
}

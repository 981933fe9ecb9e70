// Handing a hunt to another organizer.
import calls
import server/backend { Tx, User }
import ./access
import ./account
import ./rows { Hunt }
import ./state { State }

// Returns the new organizer's name.
export mutation give(user: User, edit db: State, edit tx: Tx, hunt_id: Text, email: Text) -> Text {
  hunt = access.own_hunt(db, user, hunt_id)
  organizer_id = access.successor(db, user, hunt_id, tx.members.by_name(email))
  db.hunts.put(hunt_id, Hunt { ..hunt, organizer_id })
  account.name_of(db, organizer_id)
}

// Handing a hunt to another organizer.
import calls
import server/backend { Tx, User }
import server/members { Member }
import ./access
import ./account
import ./allowance
import ./rationing { spent }
import ./roles
import ./state { State }

// Returns the new organizer's name.
export mutation give(user: User, edit db: State, edit tx: Tx, hunt_id: Text, email: Text) -> Text {
  spec found = (old tx).members.by_name(email)
  claim succeeds == is_welcome(old db, user.id, hunt_id, found)
  claim if succeeds { db.hunts.row(hunt_id)?.organizer_id == found?.id }
  claim if fails { identical(db, old db) }

  // Solves, open clues, ranks and help are all worked out from what this leaves alone.
  claim identical(db, State { ..old db, hunts: db.hunts })
  claim every id: Text {
    (was, now) = ((old db).hunts.row(id), db.hunts.row(id))
    now?.details == was?.details and now?.stage == was?.stage and (id == hunt_id or now == was)
  }

  // It makes a former organizer of the user, and of nobody else.
  claim if succeeds and (old db).hunts.row(hunt_id) is some(was) {
    db.hunts.row(hunt_id) is some(now) and every id: Text {
      now.former_organizer_ids.has(id) == (id == user.id or was.former_organizer_ids.has(id))
    }
  }

  // No team gains or loses help.
  claim if (old db).hunts.row(hunt_id) is some(was) and db.hunts.row(hunt_id) is some(now) {
    allowance.allowed(now, tx.now) == allowance.allowed(was, tx.now) and every team_id: Text {
      spent(db, hunt_id, team_id) == spent(old db, hunt_id, team_id)
    }
  }

  var hunt = access.own_hunt(db, user, hunt_id)
  hunt.organizer_id = access.successor(db, user, hunt_id, tx.members.by_name(email))
  _ = hunt.former_organizer_ids.add(user.id)
  db.hunts.put(hunt_id, hunt)
  account.name_of(db, hunt.organizer_id)
}

// Whether a handover has to be taken.
spec fn is_welcome(db: State, user_id: Text, hunt_id: Text, found: Member?) -> Bool {
  db.hunts.row(hunt_id)?.organizer_id == user_id
    and found is some(colleague)
    and colleague.id != user_id
    and roles.with_rank(colleague.role) is :organizer | :admin
    and not (colleague.disabled or colleague.invited)
    and db.players.row((hunt_id, colleague.id)) is none
}

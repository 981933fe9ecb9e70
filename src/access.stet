// Who may see and do what. Queries and mutations get their rows from these functions, and don't
// test the user themselves.
import calls
import server/backend { User }
import ./roles { Role }
import ./rows { Hunt }
import ./state { State }

// ## Hunts

pub fn may_create_hunts(user: User) -> Bool { user.role >= Role.organizer.rank() }

pub fn check_may_create_hunts(user: User) {
  if not may_create_hunts(user) {
    fail calls.forbidden("Only organizers can create a hunt. Ask an admin to make you one.")
  }
}

pub fn organizes(user: User, hunt: Hunt) -> Bool { hunt.organizer_id == user.id }

fn may_see(user: User, hunt: Hunt) -> Bool { hunt.stage is not :draft or organizes(user, hunt) }

pub fn visible_hunts(db: State, user: User) -> List<(Text, Hunt)> {
  db.hunts.all().to_list().filter(((_, hunt)) => may_see(user, hunt))
}

pub fn hunt(db: State, user: User, hunt_id: Str) -> Hunt {
  if db.hunts.get(hunt_id) is some(found) and may_see(user, found) { return found }
  fail calls.not_found("There's no such hunt.")
}

// Returns a hunt that the user organizes.
pub fn own_hunt(db: State, user: User, hunt_id: Str) -> Hunt {
  claim succeeds == (db.hunts.row(hunt_id)?.organizer_id == user.id)

  found = hunt(db, user, hunt_id)
  if not organizes(user, found) {
    fail calls.forbidden("Only this hunt's organizer can do that.")
  }

  found
}

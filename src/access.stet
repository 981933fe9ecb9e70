// Who may see and do what. Queries and mutations get their rows from these functions, and don't
// test the user themselves.
import calls
import server/backend { User }
import server/members { Member }
import server/private_rows { Private, Reader }
import ./roles { Role }
import ./rows { Answer, Clue, Guess, Hunt, NoteText, Phrase }
import ./state { State }
import ./trail { Trail }
import ./validity { is_valid }

// ## Hunts

pub fn may_create_hunts(user: User) -> Bool { user.role >= Role.organizer.rank() }

pub fn check_may_create_hunts(user: User) {
  if not may_create_hunts(user) {
    fail calls.forbidden("Only organizers can create a hunt. Ask an admin to make you one.")
  }
}

pub fn organizes(user: User, hunt: Hunt) -> Bool { hunt.organizer_id == user.id }

fn may_see(user: User, hunt: Hunt) -> Bool { hunt.stage is not :draft or organizes(user, hunt) }

pub fn visible_hunts(db: State, user: User) -> List<(Text, Hunt)> {
  db.hunts.all().to_list().filter(((_, hunt)) => may_see(user, hunt))
}

pub fn hunt(db: State, user: User, hunt_id: Str) -> Hunt {
  if db.hunts.get(hunt_id) is some(found) and may_see(user, found) { return found }
  fail calls.not_found("There's no such hunt.")
}

// Returns a hunt that the user organizes.
pub fn own_hunt(db: State, user: User, hunt_id: Str) -> Hunt {
  claim succeeds == (db.hunts.row(hunt_id)?.organizer_id == user.id)

  found = hunt(db, user, hunt_id)
  if not organizes(user, found) {
    fail calls.forbidden("Only this hunt's organizer can do that.")
  }

  found
}

// Returns the id of an account to which the user may hand their hunt. `found` is the account that
// has the address they typed, if any does.
pub fn successor(db: State, user: User, hunt_id: Str, found: Member?) -> Text {
  if found?.id == user.id {
    fail calls.invalid("That's your own address.", field: "email")
  }

  if found is some(colleague) and is_fit_to_organize(colleague) {
    if not db.players.has((hunt_id, colleague.id)) { return colleague.id }
    fail calls.invalid(
      "They're on a team in this hunt, and nobody can play in a hunt that they organize.",
      field: "email",
    )
  }

  // The rest share one refusal, so that it doesn't tell who has an account.
  fail calls.invalid(
    "That isn't the address of an organizer or an admin who can sign in.",
    field: "email",
  )
}

fn is_fit_to_organize(member: Member) -> Bool {
  member.role >= Role.organizer.rank() and not member.disabled and not member.invited
}

// ## What only the organizer sees

pub fn organizer_reader(db: State, user: User, hunt_id: Str) -> Reader {
  claim if succeeds { db.hunts.row(result.owner)?.organizer_id == user.id }

  _ = own_hunt(db, user, hunt_id)
  private_rows.read_as(hunt_id)
}

pub fn own_trail(db: State, user: User, hunt_id: Str) -> Trail {
  _ = own_hunt(db, user, hunt_id)
  db.trail(hunt_id)
}

pub fn own_clue(db: State, user: User, hunt_id: Str, clue_id: Str) -> Clue {
  reader = organizer_reader(db, user, hunt_id)
  if db.clues.get((hunt_id, clue_id)) is some(stored) and stored.read(reader) is some(clue) {
    return clue
  }

  fail calls.not_found("That clue has been deleted.")
}

pub fn answer_text(db: State, user: User, hunt_id: Str, answer: Answer) -> Phrase {
  answer.text.read(organizer_reader(db, user, hunt_id)) else fail calls.not_found()
}

// ## Teams

pub fn find_team(db: State, user: User, hunt_id: Str) -> Text? {
  db.players.get((hunt_id, user.id))
}

// Says why, if the user may never play in this hunt.
pub fn why_barred(user: User, hunt: Hunt) -> Text? {
  if organizes(user, hunt) { return "You can't play in your own hunt." }
  if hunt.former_organizer_ids.has(user.id) {
    return "You've organized this hunt, so you can't play in it."
  }

  none
}

// Returns a hunt in which the user may start or join a team.
pub fn hunt_to_join(db: State, user: User, hunt_id: Str, now: Moment) -> Hunt {
  found = hunt(db, user, hunt_id)
  if why_barred(user, found) is some(reason) { fail calls.forbidden(reason) }
  if found.phase(now) is :ended { fail calls.invalid("This hunt has ended.") }
  if find_team(db, user, hunt_id) is not none {
    fail calls.invalid("You're already on a team in this hunt.")
  }

  found
}

// Looks inside something that belongs to a team, for its players and the hunt's organizer.
pub fn team_secret<T>(db: State, user: User, hunt_id: Str, secret: Private<T>) -> read T? {
  from secret

  claim (result is not none)
    == (db.players.row((hunt_id, user.id)) == secret.owner
      or (db.hunts.row(hunt_id)?.organizer_id == user.id
        and db.teams.row((hunt_id, secret.owner)) is not none))

  team_id = secret.owner
  may_read = find_team(db, user, hunt_id) == team_id
    or (db.hunts.get(hunt_id) is some(found)
      and organizes(user, found)
      and db.teams.has((hunt_id, team_id)))

  if may_read { secret.read(private_rows.read_as(team_id)) } else { none }
}

// This confirms a code without reading it, so it needs no Reader. package.stet limits who calls it.
pub fn team_with_code(db: State, hunt_id: Str, code: Text) -> Text? {
  claim if result is some(id) { db.teams.row((hunt_id, id))?.code == Private(id, code) }

  for ((_, team_id), team) in db.teams.all().under(hunt_id).to_list() {
    if team.code == Private(team_id, code) { return team_id }
  }

  none
}

// ## What a team has opened

// Returns the id of the user's team.
pub fn own_team(db: State, user: User, hunt_id: Str) -> Text {
  find_team(db, user, hunt_id) else fail calls.forbidden("You aren't on a team in this hunt.")
}

// A step of the trail, with no sign of the clues that are still locked.
pub data OpenedStep { clue_id: Text, opened_at: Moment, sources: List<Text> }

pub fn opened_steps(db: State, user: User, hunt_id: Str) -> List<OpenedStep> {
  claim if succeeds {
    db.players.row((hunt_id, user.id)) is some(team) and every shown in result {
      db.openings.row((hunt_id, team, shown.clue_id)) == shown.opened_at
        and every id in shown.sources { db.openings.row((hunt_id, team, id)) is not none }
    }
  }

  team_id = own_team(db, user, hunt_id)
  db.trail(hunt_id).steps.filter_map(step => OpenedStep {
    clue_id: step.clue_id,
    opened_at: try db.openings.get((hunt_id, team_id, step.clue_id)),
    sources: step.gate.sources.filter(source => db.openings.has((hunt_id, team_id, source))),
  })
}

// A locked clue is refused just as one that doesn't exist is.
pub fn opened_clue(db: State, user: User, hunt_id: Str, clue_id: Str) -> Clue {
  claim if succeeds {
    db.players.row((hunt_id, user.id)) is some(team)
      and db.openings.row((hunt_id, team, clue_id)) is not none
      and db.clues.row((hunt_id, clue_id)) is some(saved)
      and identical(saved, Private(hunt_id, result))
  }

  // So an open clue never looks locked.
  claim if is_valid(db)
      and db.players.row((hunt_id, user.id)) is some(team)
      and db.openings.row((hunt_id, team, clue_id)) is not none {
    succeeds
  }

  team_id = own_team(db, user, hunt_id)
  if db.openings.has((hunt_id, team_id, clue_id))
      and db.clues.get((hunt_id, clue_id)) is some(stored)
      and stored.read(private_rows.read_as(hunt_id)) is some(clue) {
    return clue
  }

  fail calls.not_found("Your team hasn't opened that clue.")
}

// For what the organizer and the players fetch from the same address.
pub fn readable_clue(db: State, user: User, hunt_id: Str, clue_id: Str) -> Clue {
  if organizes(user, hunt(db, user, hunt_id)) { return own_clue(db, user, hunt_id, clue_id) }
  opened_clue(db, user, hunt_id, clue_id)
}

// What a team sends at a clue. A refusal uses these names.
pub type Sending = guesses | questions

// Returns the hunt, and the id of the team for which the user may send those at this clue now.
pub fn sending_team(
  db: State,
  user: User,
  hunt_id: Str,
  clue_id: Str,
  now: Moment,
  sending: Sending,
) -> (Hunt, Text) {
  _ = opened_clue(db, user, hunt_id, clue_id)
  found = hunt(db, user, hunt_id)
  if found.phase(now) is not :running {
    fail calls.invalid("The hunt has ended, so it's taking no more {sending.name}.")
  }

  (found, own_team(db, user, hunt_id))
}

pub fn guess_text(db: State, user: User, hunt_id: Str, guess: Guess) -> Phrase {
  team_secret(db, user, hunt_id, guess.text) else fail calls.not_found()
}

// Gives a question or a reply.
pub fn help_text(db: State, user: User, hunt_id: Str, text: Private<NoteText>) -> NoteText {
  team_secret(db, user, hunt_id, text) else fail calls.not_found()
}

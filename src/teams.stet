// Starting, joining and leaving a team.
import calls
import json
import unicode
import server/backend { Tx, User }
import server/private_rows { Private }
import ./access
import ./account
import ./matching
import ./opening
import ./rows { Team, TeamName }
import ./state { State }

pub data Player { key id: Text, name: Text }

// `code` is only there for the team's own players and the organizer.
pub data Roster {
  key id: Text,
  name: Text,
  players: List<Player>,
  is_mine: Bool,
  may_leave: Bool,
  has_asked: Bool,  // for help, if it's the user's own team
  code: Text?,
}

export query list(user: User, db: State, hunt_id: Text) -> List<Roster> {
  _ = access.hunt(db, user, hunt_id)
  own_id = access.find_team(db, user, hunt_id)
  db.teams.all().under(hunt_id).to_list().map((((_, id), team)) => Roster {
    id,
    name: team.name,
    players: db.player_ids(id)
      .map(it => Player { id: it, name: account.name_of(db, it) })
      .sorted_by(it => unicode.name_key(it.name)),
    is_mine: own_id == id,
    may_leave: own_id == id and commitment(db, hunt_id, id) is none,
    has_asked: own_id == id and db.has_asked(hunt_id, id),
    code: access.team_secret(db, user, hunt_id, team.code),
  })
}

export mutation create(user: User, edit db: State, edit tx: Tx, hunt_id: Text, name: TeamName) {
  _ = access.hunt_to_join(db, user, hunt_id, tx.now)
  wanted = as_seen(name)

  // TeamName can't rule this out, since earlier builds saved such names.
  if wanted.is_empty() { fail calls.invalid(blank_name_message(), field: "name") }

  if db.teams.all().under(hunt_id).values().any(team => as_seen(team.name) == wanted) {
    fail calls.invalid("Another team has that name.", field: "name")
  }

  team_id = tx.new_id()
  db.teams.insert((hunt_id, team_id), Team { name, code: new_code(edit tx, team_id) })
  db.players.insert((hunt_id, user.id), team_id)
  opening.open_earned(edit db, hunt_id, team_id, tx.now)
}

// A `where` can't take its message from a constant, so this asks TeamName for it.
fn blank_name_message() -> Text {
  _ = json.decode<TeamName>(`""`) catch e { return e.reason }
  panic("TeamName refuses a blank name")
}

// A page draws a run of spaces as one, and doesn't draw some characters at all.
fn as_seen(name: Str) -> Text {
  visible = unicode.split_where(name, is_invisible).join("").replace(braille_blank, " ")
  matching.without_capitals(unicode.nfd(unicode.words(visible).join(" ")))
}

const braille_blank = "\u{2800}"

fn is_invisible(char: Char) -> Bool {
  unicode.is_default_ignorable(char) or (unicode.category(char) is :control and not char.is_space())
}

export mutation join(user: User, edit db: State, edit tx: Tx, hunt_id: Text, code: Text) {
  claim if succeeds {
    db.players.row((hunt_id, user.id)) is some(id)
      and db.teams.row((hunt_id, id))?.code == Private(id, unicode.trim(code).upper_ascii())
  }

  hunt = access.hunt_to_join(db, user, hunt_id, tx.now)
  team_id = access.team_with_code(db, hunt_id, unicode.trim(code).upper_ascii())
    else fail calls.invalid(
      "No team in this hunt has that code. Ask the team for its current code.",
      field: "code",
    )

  if db.player_count(team_id) >= hunt.details.team_size {
    fail calls.invalid("That team is full.", field: "code")
  }

  db.players.insert((hunt_id, user.id), team_id)
}

// Once a team has either of these on record, its players can't leave it, and it outlasts them.
// Otherwise they could take what they've learned to a new team, with a fresh allowance of help.
table Commitment | wording: Str {
  guess          | "begun guessing"
  request        | "asked for help"
}

fn commitment(db: State, hunt_id: Str, team_id: Str) -> Commitment? {
  if db.has_guessed(team_id) { return :guess }
  if db.has_asked(hunt_id, team_id) { :request } else { none }
}

// This names the team, so that a late call can't take the user off one that they've joined since.
export mutation leave(user: User, edit db: State, edit tx: Tx, hunt_id: Text, team_id: Text) {
  if access.find_team(db, user, hunt_id) != team_id {
    fail calls.not_found("You aren't on that team.")
  }

  if commitment(db, hunt_id, team_id) is some(made) {
    fail calls.forbidden("Your team has {made.wording}, so only the organizer can take you off it.")
  }

  take_off(edit db, edit tx, hunt_id, team_id, user.id)
}

export mutation remove_player(
  user: User,
  edit db: State,
  edit tx: Tx,
  hunt_id: Text,
  team_id: Text,
  player_id: Text,
) {
  _ = access.own_hunt(db, user, hunt_id)
  if db.players.get((hunt_id, player_id)) != team_id {
    fail calls.not_found("They're no longer on that team.")
  }

  take_off(edit db, edit tx, hunt_id, team_id, player_id)
}

// A team goes with its last player, unless it has guessed or asked for help. One that stays gets a
// new code, or else the player could walk straight back in.
fn take_off(edit db: State, edit tx: Tx, hunt_id: Str, team_id: Str, player_id: Str) {
  db.players.remove((hunt_id, player_id))
  if db.player_count(team_id) > 0 or commitment(db, hunt_id, team_id) is not none {
    code = new_code(edit tx, team_id)
    _ = db.teams.update((hunt_id, team_id), team => { team.code = code })
  } else {
    db.teams.remove((hunt_id, team_id))
    _ = db.openings.remove_range(:under((hunt_id, team_id)))
  }
}

// Wrong codes aren't limited, so there have to be too many to try. An id ends in 18 random digits.
fn new_code(edit tx: Tx, team_id: Str) -> Private<Text> {
  Private(team_id, tx.new_id()[16..].upper_ascii())
}

// What has happened lately, for someone who comes back after a few days away.
import server/backend { User }
import ./access { OpenedStep }
import ./account
import ./state { State }

pub type Event =
  | announcement(Text)
  | hint(Text)
  | revised
  | solved(player: Text)
  | accepted(guess: Text, sent_at: Moment)
  | replied(Text)

pub data ClueLink { id: Text, title: Text }

// An announcement's `id` is its own, and it has no `clue`.
pub data Item { key id: Text, at: Moment, event: Event, clue: ClueLink? = none }

// Gives the hunt's announcements, and the news of the clues that the user's team has opened. The
// newest comes first.
export query list(user: User, db: State, hunt_id: Text) -> List<Item> {
  _ = access.hunt(db, user, hunt_id)
  announcements = db.announcements.all().under(hunt_id).to_list()
  var items = announcements.map(((key, note)) => Item {
    id: key.1,
    at: note.posted_at,
    event: :announcement(note.text),
  })

  if access.find_team(db, user, hunt_id) is not none {
    for step in access.opened_steps(db, user, hunt_id) { items += of_clue(db, user, hunt_id, step) }
  }

  items.sorted_by(item => item.at).reversed()
}

// What the organizer did to a clue before the team opened it isn't news.
fn of_clue(db: State, user: User, hunt_id: Str, step: OpenedStep) -> List<Item> {
  clue = access.opened_clue(db, user, hunt_id, step.clue_id)
  var events = clue.hints.map(hint => (hint.posted_at, Event.hint(hint.text)))
  if clue.revised_at is some(at) { events.push((at, :revised)) }
  events.retain(((at, _)) => at > step.opened_at)
  events += right_guesses(db, user, hunt_id, step.clue_id)
  events += replies(db, user, hunt_id, step.clue_id)

  var items = List<Item>()
  for i, (at, event) in events {
    items.push(Item {
      id: "{step.clue_id}-{i}",
      at,
      event,
      clue: ClueLink { id: step.clue_id, title: clue.title },
    })
  }

  items
}

fn right_guesses(db: State, user: User, hunt_id: Str, clue_id: Str) -> List<(Moment, Event)> {
  team_id = access.own_team(db, user, hunt_id)
  db.answers.all().under((hunt_id, clue_id)).to_list().filter_map(((key, answer)) => {
    guess = try db.guesses.get((hunt_id, clue_id, key.2, team_id))
    if guess.came_before(answer) {
      (
        answer.accepted_at,
        Event.accepted(access.guess_text(db, user, hunt_id, guess), guess.sent_at),
      )
    } else {
      (guess.sent_at, Event.solved(account.name_of(db, guess.player_id)))
    }
  })
}

fn replies(db: State, user: User, hunt_id: Str, clue_id: Str) -> List<(Moment, Event)> {
  team_id = access.own_team(db, user, hunt_id)
  db.requests.all().under((hunt_id, team_id, clue_id)).values().filter_map(request => {
    reply = try request.reply
    (reply.sent_at, Event.replied(access.help_text(db, user, hunt_id, reply.text)))
  })
}

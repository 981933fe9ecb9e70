// The tests behind `State.rules`, under the same headings. Each compares the State before a change
// with the State after it.
import server/private_rows
import server/saved_state { Tx }
import ./allowance
import ./credit
import ./matching
import ./opening
import ./roles { Role }
import ./rows { HelpRequest }
import ./state { GuessKey, State }

pub fn only_own_name(before: State, after: State, tx: Tx) -> Bool {
  tx.role >= Role.admin.rank()
    or after.names.all_changes(before.names, (user_id, _, _) => user_id == tx.user_id)
}

// ## Hunts

pub fn only_organizers_create_hunts(before: State, after: State, tx: Tx) -> Bool {
  tx.role >= Role.organizer.rank()
    or after.hunts.all_changes(before.hunts, (_, old_hunt, _) => old_hunt is not none)
}

// That includes who its organizer is. A hunt also begins by itself, and never goes back a stage.
// Only a draft can be removed.
pub fn only_own_hunts(before: State, after: State, tx: Tx) -> Bool {
  after.hunts.all_changes(before.hunts, (_, old_hunt, new_hunt) => {
    previous = old_hunt else return new_hunt?.organizer_id == tx.user_id
    hunt = new_hunt else return previous.stage is :draft and previous.organizer_id == tx.user_id
    begins_on_time = previous.stage is :published
      and hunt.stage is :begun
      and hunt.organizer_id == previous.organizer_id
      and hunt.details == previous.details
      and hunt.details.starts <= tx.now
    Int(previous.stage) <= Int(hunt.stage)
      and (previous.organizer_id == tx.user_id or begins_on_time)
  })
}

// Once a hunt is published, its start only moves to a time that hasn't passed. Once it has begun,
// its start stays.
pub fn starts_are_not_backdated(before: State, after: State, tx: Tx) -> Bool {
  after.hunts.all_changes(before.hunts, (_, old_hunt, new_hunt) => {
    (some(previous), some(hunt)) = (old_hunt, new_hunt) else return true
    previous.stage is :draft
      or hunt.details.starts == previous.details.starts
      or (previous.stage is :published and hunt.details.starts >= tx.now)
  })
}

fn organizes(before: State, after: State, tx: Tx, hunt_id: Str) -> Bool {
  organizer_id(before, after, hunt_id) == tx.user_id
}

// A change may add or remove the hunt along with its clues.
fn organizer_id(before: State, after: State, hunt_id: Str) -> Text? {
  hunt = before.hunts.get(hunt_id) else try after.hunts.get(hunt_id)
  hunt.organizer_id
}

// ## Organizers don't play

// They've seen the hunt's answers and its teams' codes, even if they've since handed it over.
pub fn organizers_stay_off_teams(before: State, after: State) -> Bool {
  after.players.all_changes(before.players, ((hunt_id, user_id), _, new_team) => {
    new_team is none
      or (organizer_id(before, after, hunt_id) != user_id
        and after.hunts.get(hunt_id)?.former_organizer_ids.has(user_id) != true)
  })
}

// Otherwise a handover could forget someone, who could then join a team.
pub fn organizers_are_remembered(before: State, after: State) -> Bool {
  after.hunts.all_changes(before.hunts, (_, old_hunt, new_hunt) => {
    (some(previous), some(hunt)) = (old_hunt, new_hunt) else return true
    remembered = hunt.former_organizer_ids
    previous.former_organizer_ids.all(id => remembered.has(id))
      and (hunt.organizer_id == previous.organizer_id or remembered.has(previous.organizer_id))
  })
}

// Otherwise someone could join a team first, and become the organizer afterward.
pub fn hunts_are_not_handed_to_players(before: State, after: State) -> Bool {
  after.hunts.all_changes(before.hunts, (hunt_id, old_hunt, new_hunt) => {
    (some(previous), some(hunt)) = (old_hunt, new_hunt) else return true
    hunt.organizer_id == previous.organizer_id
      or not after.players.has((hunt_id, hunt.organizer_id))
  })
}

// ## Clues

pub fn only_own_clues(before: State, after: State, tx: Tx) -> Bool {
  after.trails.all_changes(before.trails, (hunt_id, _, _) => organizes(before, after, tx, hunt_id))
    and after.clues.all_changes(before.clues, (key, _, _) => organizes(before, after, tx, key.0))
    and after.answers.all_changes(
      before.answers,
      (key, _, _) => organizes(before, after, tx, key.0),
    )
    and after.announcements.all_changes(
      before.announcements,
      (key, _, _) => organizes(before, after, tx, key.0),
    )
    and after.dismissed.all_changes(
      before.dismissed,
      (key, _, _) => organizes(before, after, tx, key.0),
    )
}

pub fn clues_have_answers(before: State, after: State) -> Bool {
  after.clues.all_changes(before.clues, (key, _, _) => is_answerable(after, key))
    and after.answers.all_changes(
      before.answers,
      (key, _, _) => is_answerable(after, (key.0, key.1)),
    )
}

fn is_answerable(db: State, clue_key: (Text, Text)) -> Bool {
  not db.clues.has(clue_key) or db.answers.count_under(clue_key) > 0
}

// ## Teams

// A player's row is keyed by the hunt, so nobody can be on two of its teams.
pub fn players_join_for_themselves(before: State, after: State, tx: Tx) -> Bool {
  after.players.all_changes(before.players, ((hunt_id, user_id), old_team, new_team) => {
    if new_team is none {
      return user_id == tx.user_id or organizes(before, after, tx, hunt_id)
    }

    old_team is none and user_id == tx.user_id
  })
}

pub fn teams_have_room(before: State, after: State) -> Bool {
  after.players.all_changes(before.players, ((hunt_id, _), _, new_team) => {
    team_id = new_team else return true
    hunt = after.hunts.get(hunt_id) else return false
    after.teams.has((hunt_id, team_id)) and after.player_count(team_id) <= hunt.details.team_size
  })
}

pub fn teams_stay(before: State, after: State) -> Bool {
  after.teams.all_changes(before.teams, ((hunt_id, team_id), _, team) => {
    team is not none
      or (after.player_count(team_id) == 0
        and not after.has_guessed(team_id)
        and not after.has_asked(hunt_id, team_id))
  })
}

// A player who goes has seen the code, so it has to change, unless the team goes too.
pub fn lost_players_end_codes(before: State, after: State) -> Bool {
  after.players.all_changes(before.players, ((hunt_id, _), old_team, _) => {
    team_id = old_team else return true
    team = after.teams.get((hunt_id, team_id)) else return true
    before.teams.get((hunt_id, team_id))?.code != team.code
  })
}

// A new code ends the invitations that the team has sent, so nothing else may bring one.
pub fn codes_stay(before: State, after: State) -> Bool {
  after.teams.all_changes(before.teams, ((hunt_id, team_id), old_team, new_team) => {
    (some(previous), some(team)) = (old_team, new_team) else return true
    team.code == previous.code
      or before.player_ids(team_id).any(id => after.players.get((hunt_id, id)) != team_id)
  })
}

// ## Openings

pub fn only_earned_clues_open(before: State, after: State) -> Bool {
  // By hunt and team. A change may open many clues for a team, and `earned` reads the whole trail.
  var earned = Map<(Text, Text), Set<Text>>()
  after.openings.all_changes(before.openings, ((hunt_id, team_id, clue_id), _, opened_at) => {
    if opened_at is none { return true }
    team: (Text, Text) = (hunt_id, team_id)
    if not earned.has(team) {
      earned[team] = Set.of(opening.earned(after, hunt_id, team_id))
    }

    earned.get(team)?.has(clue_id) == true
  })
}

// An opening only goes if its whole team does.
pub fn openings_stay(before: State, after: State) -> Bool {
  after.openings.all_changes(before.openings, ((hunt_id, team_id, _), was_opened_at, _) => {
    was_opened_at is none or not after.teams.has((hunt_id, team_id))
  })
}

pub fn opened_clues_stay(before: State, after: State) -> Bool {
  after.clues.all_changes(before.clues, ((_, clue_id), _, clue) => {
    clue is not none or after.opened_count(clue_id) == 0
  })
    and after.trails.all_changes(before.trails, (hunt_id, _, _) => {
      kept_ids = Set.of(after.trail(hunt_id).clue_ids())
      before.trail(hunt_id).clue_ids().all(id => kept_ids.has(id) or after.opened_count(id) == 0)
    })
}

// ## Credit

// A guess bears its sender's name and the present time. They're on its team, which has opened the
// clue, and the hunt is under way.
pub fn guesses_are_fair(before: State, after: State, tx: Tx) -> Bool {
  after.guesses.all_changes(before.guesses, ((hunt_id, clue_id, _, team_id), _, new_guess) => {
    guess = new_guess else return true
    (guess.player_id, guess.sent_at, guess.text.owner) == (tx.user_id, tx.now, team_id)
      and before.players.get((hunt_id, tx.user_id)) == team_id
      and before.openings.has((hunt_id, team_id, clue_id))
      and before.hunts.get(hunt_id)?.phase(tx.now) == :running
  })
}

// An unassigned character could keep a later build from starting. Earlier builds saved some, so
// this isn't a fact about all the rows. It's only proved, since a rule can't read a guess.
pub spec fn new_guesses_are_all_assigned(before: State, after: State) -> Bool {
  every key: GuessKey {
    if before.guesses.row(key) is none and after.guesses.row(key) is some(guess) {
      guess.text.read(private_rows.read_as(guess.text.owner)) is some(text)
        and matching.is_all_assigned(text)
    }
  }
}

pub fn guesses_stay(before: State, after: State) -> Bool {
  after.guesses.all_old_rows(before.guesses, _ => false)
}

pub fn sent_answers_stay(before: State, after: State) -> Bool {
  after.answers.all_changes(before.answers, (key, _, answer) => {
    answer is not none or after.guesses.count_under(key) == 0
  })
}

// ## Help

// A question bears its asker's name and the present time. They're on its team, which has opened the
// clue and not solved it, and the hunt is under way.
pub fn questions_are_fair(before: State, after: State, tx: Tx) -> Bool {
  after.requests.all_changes(before.requests, ((hunt_id, team_id, clue_id, _), was, request) => {
    (none, some(asked)) = (was, request) else return true
    (asked.player_id, asked.asked_at, asked.question.owner) == (tx.user_id, tx.now, team_id)
      and asked.reply is none
      and before.players.get((hunt_id, tx.user_id)) == team_id
      and before.openings.has((hunt_id, team_id, clue_id))
      and credit.solved_at(before, hunt_id, team_id, clue_id) is none
      and before.hunts.get(hunt_id)?.phase(tx.now) == :running
  })
}

// Its team can withdraw it, and the organizer can add a reply.
pub fn only_waiting_requests_change(before: State, after: State, tx: Tx) -> Bool {
  after.requests.all_changes(before.requests, ((hunt_id, team_id, clue_id, _), was, request) => {
    asked = was else return true
    is_waiting = asked.reply is none and credit.solved_at(before, hunt_id, team_id, clue_id) is none
    if not is_waiting { return false }
    answered = request else return before.players.get((hunt_id, tx.user_id)) == team_id
    answered.reply is some(reply)
      and answered == HelpRequest { ..asked, reply }
      and (reply.sent_at, reply.text.owner) == (tx.now, team_id)
      and organizes(before, after, tx, hunt_id)
  })
}

// A team could go over by asking, or by a change to its hunt that allows less.
pub fn allowances_hold(before: State, after: State, tx: Tx) -> Bool {
  after.requests.all_changes(before.requests, ((hunt_id, team_id, _, _), was, _) => {
    was is not none or allowance.used(after, hunt_id, team_id) <= allowed(after, hunt_id, tx.now)
  })
    and after.hunts.all_changes(before.hunts, (hunt_id, _, _) => {
      count = allowed(after, hunt_id, tx.now)
      count >= allowed(before, hunt_id, tx.now) or allowance.is_enough(after, hunt_id, count)
    })
}

fn allowed(db: State, hunt_id: Str, now: Moment) -> Int {
  allowance.allowed(db.hunts.get(hunt_id) else return 0, now)
}

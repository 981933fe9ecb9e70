// What the server saves, and the rules that it follows. Rows are held in memory, and each change is
// synced to a log on disk before the reply is sent.
import server/members
import server/private_rows { Private }
import server/saved_state { Tx }
import server/store
import ./credit
import ./earning
import ./indexes { GuessIndexes, HuntIndexes, OpeningIndexes, PlayerIndexes }
import ./rationing
import ./roles { Role }
import ./rows { Answer, Clue, Guess, HelpRequest, Hunt, Note, Team, UserName }
import ./rules
import ./trail { Trail }
import ./validity { is_valid }

pub type State {
  // By user id. Show these to others, and not email addresses.
  pub names: store.Table<Text, UserName> = store.Table(),
  pub hunts: store.Table<Text, Hunt, store.InMemory, HuntIndexes> = store.Table(),  // by id
  pub announcements: store.Table<(Text, Text), Note> = store.Table(),  // by hunt and id
  pub trails: store.Table<Text, Trail> = store.Table(),  // by hunt
  pub clues: store.Table<(Text, Text), Private<Clue>> = store.Table(),  // by hunt and id
  pub answers: Answers = store.Table(),

  pub teams: store.Table<(Text, Text), Team> = store.Table(),  // by hunt and id

  // The id of each player's team, by hunt and user.
  pub players: store.Table<(Text, Text), Text, store.InMemory, PlayerIndexes> = store.Table(),

  pub guesses: Guesses = store.Table(),
  pub openings: store.Table<OpeningKey, Moment, store.InMemory, OpeningIndexes> = store.Table(),

  // When the organizer set each wrong guess aside.
  pub dismissed: store.Table<AnswerKey, Moment> = store.Table(),

  pub requests: store.Table<RequestKey, HelpRequest> = store.Table(),
}

pub State is store.Tables

pub type Answers = store.Table<AnswerKey, Answer>
pub type Guesses = store.Table<GuessKey, Guess, store.InMemory, GuessIndexes>

// Saved rows fix the order of each key's parts, and team and clue don't always come in the same
// one. So name the parts of a key before you build another from them.

// (hunt, clue, fingerprint), with the fingerprint of the answer's text (matching.stet).
pub type AnswerKey = (Text, Text, Text)

// (hunt, clue, fingerprint, team), so the guesses that match an answer are those under its key.
pub type GuessKey = (Text, Text, Text, Text)

// (hunt, team, clue)
pub type OpeningKey = (Text, Text, Text)

// (hunt, team, clue, id), where later requests have greater ids.
pub type RequestKey = (Text, Text, Text, Text)

pub fn State.trail(self, hunt_id: Str) -> Trail { @trails.get(hunt_id) else Trail {} }

pub fn State.player_ids(self, team_id: Str) -> List<Text> {
  @players.all_with_key(it => it.team, team_id).keys().map(((_, user_id)) => user_id)
}

pub fn State.player_count(self, team_id: Str) -> Int { @players.count_by(it => it.team, team_id) }

pub fn State.has_guessed(self, team_id: Str) -> Bool {
  claim result or every key: GuessKey { key.3 != team_id or @guesses.row(key) is none }

  not @guesses.all_by(it => it.sent).under(team_id).limit(1).keys().is_empty()
}

// A team's guesses at a clue, oldest first.
pub fn State.guesses_at(
  self,
  team_id: Str,
  clue_id: Str,
) -> store.Iter<GuessKey, Guess, store.InMemory, store.ByIndex<(Text, Text, Moment)>> {
  from self

  @guesses.all_by(it => it.sent).under((team_id, clue_id))
}

pub fn State.has_asked(self, hunt_id: Str, team_id: Str) -> Bool {
  @requests.count_under((hunt_id, team_id)) > 0
}

// How many teams have opened the clue.
pub fn State.opened_count(self, clue_id: Str) -> Int {
  claim result > 0 or every key: OpeningKey { key.2 != clue_id or @openings.row(key) is none }

  @openings.count_by(it => it.clue, clue_id)
}

pub const database = saved_state.Database<State>.new()

// Users sign in with an email address that they've shown is theirs. Their session is in a cookie.
pub const store_options: saved_state.Options = saved_state.Options {
  members: members.Options {
    token_transport: :cookie,
    names: :confirmed_emails,
    // So that an admin who leaves can be removed by another.
    top_role: Role.admin.rank(),
  },
}

pub State is saved_state.Stored {
  keeps_members = true
  keeps_jobs = true
  keeps_files = true
  staff_role = Role.admin.rank()  // The lowest rank for an export that takes `Staff`.

  // This runs after every change, whichever mutation, job or sign-up made it. If a rule is broken,
  // nothing is saved. The rules are at the end of this file, which also says how to add one.
  fn rules(before: State, after: State, edit tx: Tx) {
    // A new table won't compile until it's listed here. Give it a rule, or write `name: _`.
    State {
      names: _,
      hunts: _,
      announcements: _,
      trails: _,
      clues: _,
      answers: _,
      teams: _,
      players: _,
      guesses: _,
      openings: _,
      dismissed: _,
      requests: _,
    } = after

    // One rule has to stay here. Only a function that has a `proved require` of its own passes on
    // those of the functions that it calls, to be proved of each change.
    kept_names = tx.keeps_rule(
      "only an admin sets someone else's name",
      rules.only_own_name(before, after, tx),
    )
    proved require kept_names

    check_hunts(before, after, edit tx)
    check_organizers(before, after, edit tx)
    check_clues(before, after, edit tx)
    check_teams(before, after, edit tx)
    check_openings(before, after, edit tx)
    check_credit(before, after, edit tx)
    check_help(before, after, edit tx)
  }

  // Each of these facts is proved of every change. Its test reads every row, so that only runs when
  // `before` is empty, as it is when the server starts on rows that another build saved.
  fn invariants(before: State, after: State, edit checks: saved_state.Checks) {
    is_change = before.hunts.size() > 0
    trails_pass = is_change or validity.test_trails(after)
    openings_pass = is_change or validity.test_openings(after)
    guesses_pass = is_change or validity.test_guesses(after)
    earnings_pass = is_change or validity.test_earned_clues(after)
    texts_pass = is_change or validity.test_filing(after)

    checks.guard_rule("a trail names only clues that exist, and none twice", trails_pass)
    checks.guard_rule("an opening is for a team and a clue in a hunt that has begun", openings_pass)
    checks.guard_rule("a guess is at a clue that its team has opened", guesses_pass)
    checks.guard_rule("every clue that a team has earned is open", earnings_pass)
    checks.guard_rule("a guess or an answer is filed under its own fingerprint", texts_pass)

    if checks.have_passed() {
      proved require if is_valid(before) and trails_pass { validity.trails_are_sound(after) }
      proved require if is_valid(before) and openings_pass { validity.openings_are_sound(after) }
      proved require if is_valid(before) and guesses_pass { validity.guesses_are_sound(after) }
      proved require if is_valid(before) and earnings_pass { validity.earned_clues_are_open(after) }
      proved require if validity.texts_are_filed_right(before) and texts_pass {
        validity.texts_are_filed_right(after)
      }

      // This fails if a fact is added to `is_valid` without its lines above.
      proved require if is_valid(before)
          and trails_pass
          and openings_pass
          and guesses_pass
          and earnings_pass {
        is_valid(after)
      }
    }
  }
}

// ## The rules
// To add one, write its test in rules.stet and name it below, under the same heading. Then break it
// on purpose in state.tests. Choose the first of these three ways that fits:
// - `keeps_rule`, with a `proved require` of its result, has the rule proved of every change, and
//   also checks it as the server runs.
// - `guard_rule` only checks it as the server runs. That's for a rule whose test isn't proved.
// - A `proved require` inside `if not tx.skips_proof` only has it proved. That's for a `spec fn`,
//   which can't run. The `if` lets state.tests break rules, and package.stet keeps the server from
//   using that way out. A guard may have one beside it, which says the same rule in a proof's
//   terms.

// ## Hunts

fn check_hunts(before: State, after: State, edit tx: Tx) {
  kept_roles = tx.keeps_rule(
    "only organizers create hunts",
    rules.only_organizers_create_hunts(before, after, tx),
  )
  proved require kept_roles

  kept_hunts =
    tx.keeps_rule("only its organizer changes a hunt", rules.only_own_hunts(before, after, tx))
  proved require kept_hunts

  kept_starts = tx.keeps_rule(
    "a published hunt's start isn't backdated",
    rules.starts_are_not_backdated(before, after, tx),
  )
  proved require kept_starts
}

// ## Organizers don't play

fn check_organizers(before: State, after: State, edit tx: Tx) {
  kept_out = tx.keeps_rule(
    "nobody joins a team in a hunt that they organize, or once did",
    rules.organizers_stay_off_teams(before, after),
  )
  proved require kept_out

  kept_organizers = tx.keeps_rule(
    "a hunt remembers everyone who has organized it",
    rules.organizers_are_remembered(before, after),
  )
  proved require kept_organizers

  kept_handovers = tx.keeps_rule(
    "a hunt isn't handed to someone who plays in it",
    rules.hunts_are_not_handed_to_players(before, after),
  )
  proved require kept_handovers
}

// ## Clues

fn check_clues(before: State, after: State, edit tx: Tx) {
  kept_clues = tx.keeps_rule(
    "only its organizer writes a hunt's clues and notes",
    rules.only_own_clues(before, after, tx),
  )
  proved require kept_clues

  tx.guard_rule("every clue has an answer", rules.clues_have_answers(before, after))
}

// ## Teams

fn check_teams(before: State, after: State, edit tx: Tx) {
  kept_players = tx.keeps_rule(
    "players join for themselves",
    rules.players_join_for_themselves(before, after, tx),
  )
  proved require kept_players

  tx.guard_rule("nobody joins a full team", rules.teams_have_room(before, after))

  kept_teams = tx.keeps_rule("a team that's in use isn't removed", rules.teams_stay(before, after))
  proved require kept_teams

  // A proof can't know that a random code differs from the last one.
  tx.guard_rule(
    "a team that loses a player gets a new code",
    rules.lost_players_end_codes(before, after),
  )

  kept_codes =
    tx.keeps_rule("a code only changes when a player goes", rules.codes_stay(before, after))
  proved require kept_codes
}

// ## Openings

fn check_openings(before: State, after: State, edit tx: Tx) {
  tx.guard_rule("a clue only opens once it's earned", rules.only_earned_clues_open(before, after))
  if not tx.skips_proof {
    proved require earning.opens_only_earned_clues(before, after)
  }

  tx.guard_rule("an opened clue isn't deleted", rules.opened_clues_stay(before, after))

  kept_open = tx.keeps_rule("a clue never locks again", rules.openings_stay(before, after))
  proved require kept_open
}

// ## Credit

fn check_credit(before: State, after: State, edit tx: Tx) {
  kept_fair = tx.keeps_rule(
    "a guess is a player's own, at an open clue, in time",
    rules.guesses_are_fair(before, after, tx),
  )
  proved require kept_fair

  if not tx.skips_proof {
    proved require rules.new_guesses_are_all_assigned(before, after)
  }

  kept_guesses =
    tx.keeps_rule("a guess is never changed or removed", rules.guesses_stay(before, after))
  proved require kept_guesses

  kept_answers = tx.keeps_rule(
    "an answer that a team has sent isn't removed",
    rules.sent_answers_stay(before, after),
  )
  proved require kept_answers

  // This is the harm that those two are there to prevent.
  if not tx.skips_proof {
    proved require credit.right_guesses_stay_right(before, after)
  }
}

// ## Help

fn check_help(before: State, after: State, edit tx: Tx) {
  kept_questions = tx.keeps_rule(
    "a question is a player's own, at an open and unsolved clue, in time",
    rules.questions_are_fair(before, after, tx),
  )
  proved require kept_questions

  kept_requests = tx.keeps_rule(
    "a help request only changes while it's waiting",
    rules.only_waiting_requests_change(before, after, tx),
  )
  proved require kept_requests

  tx.guard_rule(
    "no team uses more help than it's allowed",
    rules.allowances_hold(before, after, tx),
  )
  if not tx.skips_proof {
    proved require rationing.given_back_stays_so(before, after)
    proved require rationing.no_team_goes_over(before, after, tx.now)
  }
}

// What it means to have used a help request, said apart from the code that counts them in
// allowance.stet. Only proofs use this.
import ./allowance
import ./counting { counts_no_more }
import ./credit { sent_right }
import ./rows { Hunt }
import ./state { RequestKey, State }

// A waiting request is given back by any solve, and an answered one by a solve from before it was
// asked, or by being free.
pub spec fn costs_the_team(db: State, key: RequestKey) -> Bool {
  (hunt_id, team_id, clue_id, _) = key
  request = db.requests.row(key) else return false
  request.reply?.is_free != true and every fingerprint: Text {
    if sent_right(db, (hunt_id, clue_id, fingerprint, team_id)) is some(sent) {
      request.reply is not none and request.asked_at <= sent
    }
  }
}

pub proof fn a_broken_clue_costs_no_help(db: State, key: RequestKey) {
  (hunt_id, team_id, clue_id) = (key.0, key.1, key.2)
  claim if db.requests.row(key) is some(request)
      and credit.solved_at(db, hunt_id, team_id, clue_id) is some(solved_at)
      and request.asked_at > solved_at {
    not costs_the_team(db, key)
  }
}

pub spec fn spent(db: State, hunt_id: Text, team_id: Text) -> Int {
  all_keys(db).count(key => is_spent_by(db, key, hunt_id, team_id))
}

spec fn all_keys(db: State) -> [RequestKey] { db.requests.contents().keys() }

spec fn is_spent_by(db: State, key: RequestKey, hunt_id: Text, team_id: Text) -> Bool {
  key.0 == hunt_id and key.1 == team_id and costs_the_team(db, key)
}

// ## What `State.rules` has proved of every change

// So no request can be given back a second time.
pub spec fn given_back_stays_so(before: State, after: State) -> Bool {
  every key: RequestKey {
    if before.requests.row(key) is not none and not costs_the_team(before, key) {
      after.requests.row(key) is not none and not costs_the_team(after, key)
    }
  }
}

pub spec fn no_team_goes_over(before: State, after: State, now: Moment) -> Bool {
  every hunt_id: Text {
    every team_id: Text {
      if is_within(before, hunt_id, team_id, now) { is_within(after, hunt_id, team_id, now) }
    }
  }
}

spec fn is_within(db: State, hunt_id: Text, team_id: Text, now: Moment) -> Bool {
  spent(db, hunt_id, team_id)
    <= if db.hunts.row(hunt_id) is some(hunt) { allowance.allowed(hunt, now) } else { 0 }
}

// Nor does the time between two changes put a team over.
pub proof fn allowances_only_grow(hunt: Hunt, now: Moment, later: Moment) {
  claim if now <= later {
    allowance.allowed(hunt, now) <= allowance.allowed(hunt, later)
  }
}

// ## Counting

// The prover applies this by itself.
pub proof fn spent_grows_only_by_new_costs(
  before: State,
  after: State,
  hunt_id: Text,
  team_id: Text,
) {
  about spent(before, hunt_id, team_id), spent(after, hunt_id, team_id)
  claim spent(after, hunt_id, team_id) <= spent(before, hunt_id, team_id) or any key: RequestKey {
    is_spent_by(after, key, hunt_id, team_id) and not costs_the_team(before, key)
  }

  if every key in all_keys(after) {
    if is_spent_by(after, key, hunt_id, team_id) { costs_the_team(before, key) }
  } {
    counts_no_more(
      all_keys(after),
      key => is_spent_by(after, key, hunt_id, team_id),
      all_keys(before),
      key => is_spent_by(before, key, hunt_id, team_id),
    )
  }
}

pub proof fn a_question_uses_one(before: State, after: State, asked: RequestKey) {
  require before.requests.row(asked) is none
  require every key: RequestKey {
    if costs_the_team(after, key) { key == asked or costs_the_team(before, key) }
  }

  claim spent(after, asked.0, asked.1) <= spent(before, asked.0, asked.1) + 1

  counts_no_more(
    all_keys(after),
    key => is_spent_by(after, key, asked.0, asked.1),
    all_keys(before) + [asked],
    key => key == asked or is_spent_by(before, key, asked.0, asked.1),
  )
  count_same(
    all_keys(before),
    key => key == asked or is_spent_by(before, key, asked.0, asked.1),
    key => is_spent_by(before, key, asked.0, asked.1),
  )
}

// So the code needn't look at other teams' requests.
pub proof fn own_keys_are_enough(keys: [RequestKey], db: State, hunt_id: Text, team_id: Text) {
  require keys.all_distinct(key => key)
  require every key: RequestKey {
    keys.has(key) == (key.0 == hunt_id and key.1 == team_id and db.requests.row(key) is not none)
  }

  claim keys.count(key => costs_the_team(db, key)) == spent(db, hunt_id, team_id)

  counts_no_more(
    keys,
    key => costs_the_team(db, key),
    all_keys(db),
    key => is_spent_by(db, key, hunt_id, team_id),
  )
  counts_no_more(
    all_keys(db),
    key => is_spent_by(db, key, hunt_id, team_id),
    keys,
    key => costs_the_team(db, key),
  )
}

// These tests break each rule in `State.rules` on purpose. The mutations never do, so nothing else
// would notice if a rule were weakened or removed.
import ./fixtures { answer, answered, clue_in, guess, monday, request, small_state, spring, step }

// Returns whether the rules let `user_id` make this edit.
fn is_allowed(
  user_id: Str,
  role: Role = :player,
  now: Moment = monday + 48h,
  before: State = small_state(),
  make_edit: fn(edit State),
) -> Bool {
  var after = copy before, tx = saved_state.fake_tx(user_id, now, role.rank())
  make_edit(edit after)
  saved_state.run_rules(before, after, edit tx)
  tx.broken_rule is none
}

test "only an admin can set someone else's name" {
  expect is_allowed("ann", db => db.names.put("ann", "Ann"))
  expect not is_allowed("bo", role: :organizer, db => db.names.put("ann", "Ann"))
  expect is_allowed("bo", role: :admin, db => db.names.put("ann", "Ann"))
}

test "only organizers create hunts, and in their own name" {
  anns = Hunt { organizer_id: "ann", details: spring }
  expect is_allowed("ann", role: :organizer, db => db.hunts.put("new", anns))
  expect not is_allowed("ann", db => db.hunts.put("new", anns))
  expect not is_allowed("bo", role: :admin, db => db.hunts.put("new", anns))
}

test "only its organizer changes a hunt" {
  renamed = Hunt {
    organizer_id: "olga",
    details: rows.Details { ..spring, title: "Mine" },
    stage: :begun,
  }

  expect is_allowed("olga", db => db.hunts.put("hunt", renamed))
  expect not is_allowed("ann", role: :admin, db => db.hunts.put("hunt", renamed))
  expect not is_allowed("ann", db => db.hunts.put("hunt", Hunt { ..renamed, organizer_id: "ann" }))
  expect not is_allowed("olga", db => db.hunts.remove("hunt"))
}

fn hand_to(edit db: State, user_id: Str) {
  _ = db.hunts.update("hunt", hunt => {
    _ = hunt.former_organizer_ids.add(copy hunt.organizer_id)
    hunt.organizer_id = user_id
  })
}

test "only its organizer hands a hunt over, and never to someone who plays in it" {
  expect is_allowed("olga", db => hand_to(edit db, "pat"))
  expect not is_allowed(each("pat", "ada", ""), role: :admin, db => hand_to(edit db, "pat"))
  expect not is_allowed("olga", db => hand_to(edit db, "ann"))
}

test "a hunt remembers everyone who has organized it" {
  expect not is_allowed("olga", db => {
    _ = db.hunts.update("hunt", hunt => { hunt.organizer_id = "pat" })
  })

  var pats = small_state()
  hand_to(edit pats, "pat")
  expect is_allowed("pat", before: pats, db => hand_to(edit db, each("quinn", "olga")))
  expect not is_allowed("pat", before: pats, db => {
    _ = db.hunts.update("hunt", hunt => { hunt.former_organizer_ids = Set() })
    hand_to(edit db, each("pat", "quinn"))
  })
}

test "nobody joins a team in a hunt that they once organized" {
  var quinns = small_state()
  for user_id in ["pat", "quinn"] { hand_to(edit quinns, user_id) }
  user_id = each("olga", "pat", "bo")
  expect is_allowed(user_id, before: quinns, db => db.players.put(("hunt", user_id), "owls"))
    == (user_id == "bo")
}

// Olga handed the hunt to Pat before that was recorded, and joined the Owls.
test "the teams and players that an earlier build saved carry on" {
  var saved = small_state()
  _ = saved.hunts.update("hunt", hunt => { hunt.organizer_id = "pat" })
  saved.players.insert(("hunt", "olga"), "owls")
  names: List<rows.TeamName> = ["Işık", "IŞIK", "\u{ad}"]
  for name in names {
    saved.teams.insert(("hunt", name), Team { name, code: Private(name, Text("code")) })
  }

  expect is_allowed("pat", before: saved, db => hand_to(edit db, "quinn"))
  hand_to(edit saved, "quinn")
  expect not is_allowed("pat", before: saved, db => db.players.put(("hunt", "pat"), "foxes"))
  expect is_allowed("olga", before: saved, db => {
    db.guesses.put(("hunt", "bell", "dong", "owls"), guess("olga", monday + 48h))
  })
}

test "a hunt begins by itself only at its start, and never goes back" {
  published = Hunt { organizer_id: "olga", details: spring, stage: :published }
  var before = State {}
  before.hunts.insert("hunt", published)
  begun = Hunt { ..published, stage: :begun }
  expect is_allowed("", now: spring.starts, before: before, db => db.hunts.put("hunt", begun))
  expect not is_allowed("", now: monday, before: before, db => db.hunts.put("hunt", begun))
  expect not is_allowed("olga", db => db.hunts.put("hunt", published))

  taken = Hunt { ..begun, organizer_id: "pat" }
  expect not is_allowed(
    "pat",
    now: spring.starts,
    before: before,
    db => db.hunts.put("hunt", taken),
  )
}

test "only a draft's start can move into the past, and no start moves once its hunt has begun" {
  (stage, starts) = (each(rows.Stage.draft, :published, :begun), each(monday - 1ms, monday))
  var before = State {}
  before.hunts.insert("hunt", Hunt { organizer_id: "olga", details: spring, stage })
  moved = Hunt { organizer_id: "olga", details: rows.Details { ..spring, starts }, stage }
  expect is_allowed("olga", now: monday, before: before, db => db.hunts.put("hunt", moved))
    == (stage is :draft or (stage is :published and starts == monday))
}

test "only its organizer writes a hunt's clues and notes" {
  user_id = each("olga", "ann")
  is_olga = user_id == "olga"
  note = Note { text: "Hello", posted_at: monday }
  expect is_olga == is_allowed(user_id, db => db.announcements.put(("hunt", "new"), note))
  expect is_olga == is_allowed(user_id, db => db.dismissed.put(("hunt", "bell", "dong"), monday))
  reworded = Private("hunt", Clue { title: "Clue", text: "Well?" })
  expect is_olga == is_allowed(user_id, db => db.clues.put(("hunt", "bell"), reworded))
  expect is_olga
    == is_allowed(user_id, db => db.answers.put(("hunt", "bell", "toll"), answer("toll")))
  expect is_olga == is_allowed(user_id, db => db.answers.remove(("hunt", "vault", "gold")))
  expect is_olga
    == is_allowed(user_id, db => db.trails.put("hunt", Trail { steps: [step("bell")] }))
  expect is_olga == is_allowed(user_id, db => db.clues.remove(("hunt", "vault")))
}

test "every clue has an answer" {
  expect not is_allowed("olga", db => db.clues.put(("hunt", "new"), clue_in("hunt")))
  expect not is_allowed("olga", db => db.answers.remove(("hunt", "bell", "ring")))
}

test "players join for themselves, and never in their own hunt" {
  expect is_allowed("bo", db => db.players.put(("hunt", "bo"), "owls"))
  expect not is_allowed(each("ann", "olga"), db => db.players.put(("hunt", "bo"), "owls"))
  expect not is_allowed("olga", db => db.players.put(("hunt", "olga"), "owls"))
  expect not is_allowed("ann", db => {
    take_ann_off(edit db)
    db.players.put(("hunt", "ann"), "foxes")
  })

  expect is_allowed(each("ann", "olga"), db => take_ann_off(edit db))
  expect not is_allowed("bo", db => take_ann_off(edit db))
}

fn take_ann_off(edit db: State) {
  db.players.remove(("hunt", "ann"))
  change_code(edit db, "owls")
}

fn change_code(edit db: State, team_id: Str) {
  _ = db.teams.update(("hunt", team_id), team => { team.code = Private(team_id, Text("new")) })
}

test "a team's code changes when it loses a player, and only then" {
  user_id = each("ann", "olga")
  expect not is_allowed(user_id, db => db.players.remove(("hunt", "ann")))
  expect not is_allowed(user_id, db => change_code(edit db, "owls"))
  expect not is_allowed(user_id, db => {
    take_ann_off(edit db)
    change_code(edit db, "foxes")
  })
}

test "nobody joins a full team, or one that isn't there" {
  var full = small_state()
  for user_id in ["cy", "di"] { full.players.insert(("hunt", user_id), "owls") }
  expect not is_allowed(
    "bo",
    before: full,
    db => db.players.put(("hunt", "bo"), each("owls", "elks")),
  )
}

test "a team that's in use isn't removed" {
  expect is_allowed("olga", db => db.teams.remove(("hunt", "foxes")))
  expect not is_allowed("olga", db => db.teams.remove(("hunt", "owls")))
}

test "a guess stays as it was, and so do its team and the answer that it matches" {
  var solved = small_state()
  key: GuessKey = ("hunt", "bell", "ring", "foxes")
  solved.answers.insert(("hunt", "bell", "toll"), answer("toll"))
  solved.guesses.insert(key, guess("bo", monday))
  expect not is_allowed("olga", before: solved, db => db.guesses.remove(key))
  expect not is_allowed("olga", before: solved, db => db.guesses.put(key, guess("bo", monday + 1h)))
  expect not is_allowed("olga", before: solved, db => db.answers.remove(("hunt", "bell", "ring")))
  expect not is_allowed("olga", before: solved, db => db.teams.remove(("hunt", "foxes")))
}

test "a clue only opens once it's earned" {
  expect is_allowed("olga", db => db.openings.put(("hunt", "foxes", "bell"), monday))
  expect not is_allowed("olga", db => db.openings.put(("hunt", "owls", "vault"), monday))
}

test "what one team has earned doesn't open for another in the same change" {
  var before = small_state()
  solver = each("foxes", "owls")
  before.guesses.insert(("hunt", "bell", "ring", solver), guess("ann", monday))
  expect is_allowed(
    "olga",
    before: before,
    db => db.openings.put(("hunt", solver, "vault"), monday),
  )
  expect not is_allowed("olga", before: before, db => {
    for team_id in ["foxes", "owls"] { db.openings.put(("hunt", team_id, "vault"), monday) }
  })
}

test "an opened clue never locks again, and isn't deleted" {
  expect not is_allowed("olga", db => db.openings.remove(("hunt", "owls", "bell")))
  expect not is_allowed("olga", db => db.clues.remove(("hunt", "bell")))
  expect not is_allowed("olga", db => db.trails.put("hunt", Trail {}))
}

test "a guess is a player's own, at an open clue, in time" {
  key: GuessKey = ("hunt", "bell", "dong", "owls")
  now = monday + 48h
  expect is_allowed("ann", db => db.guesses.put(key, guess("ann", now)))
  expect not is_allowed("ann", db => db.guesses.put(key, guess("ann", now - 1ms)))
  expect not is_allowed(each("ann", "bo"), db => db.guesses.put(key, guess("bo", now)))
  expect not is_allowed(
    "ann",
    db => db.guesses.put(("hunt", "vault", "dong", "owls"), guess("ann", now)),
  )
  expect not is_allowed(
    "ann",
    now: spring.ends,
    db => db.guesses.put(key, guess("ann", spring.ends)),
  )
}

const at_the_bell: RequestKey = ("hunt", "owls", "bell", "first")

fn solve_the_bell(edit db: State) {
  db.guesses.insert(("hunt", "bell", "ring", "owls"), guess("ann", monday))
}

test "a question is a player's own, at an open and unsolved clue, in time" {
  (key, now) = (at_the_bell, monday + 48h)
  expect is_allowed("ann", db => db.requests.put(key, request("ann", now)))
  expect not is_allowed("ann", db => db.requests.put(key, request("ann", now - 1ms)))
  expect not is_allowed(each("ann", "bo"), db => db.requests.put(key, request("bo", now)))
  expect not is_allowed(
    "ann",
    db => db.requests.put(("hunt", "owls", "vault", "first"), request("ann", now)),
  )
  expect not is_allowed(
    "ann",
    now: spring.ends,
    db => db.requests.put(key, request("ann", spring.ends)),
  )

  var leaked = request("ann", now), solved = small_state()
  leaked.question = Private("foxes", rows.NoteText("A question"))
  expect not is_allowed("ann", db => db.requests.put(key, leaked))
  solve_the_bell(edit solved)
  expect not is_allowed("ann", before: solved, db => db.requests.put(key, request("ann", now)))
}

test "only its team withdraws a request, and only while it's waiting" {
  var asked = small_state()
  asked.requests.insert(at_the_bell, request("cy", monday))
  expect is_allowed("ann", before: asked, db => db.requests.remove(at_the_bell))
  expect not is_allowed(each("bo", "olga"), before: asked, db => db.requests.remove(at_the_bell))
  expect not is_allowed(
    "ann",
    before: asked,
    db => db.requests.put(at_the_bell, request("cy", monday + 1h)),
  )

  solve_the_bell(edit asked)
  expect not is_allowed("ann", before: asked, db => db.requests.remove(at_the_bell))
}

test "a team that has a request on record isn't removed" {
  var asked = small_state()
  asked.requests.insert(("hunt", "foxes", "bell", "first"), request("bo", monday))
  expect not is_allowed("olga", before: asked, db => db.teams.remove(("hunt", "foxes")))
}

test "only the organizer replies, to a waiting request, and for good" {
  (key, now) = (at_the_bell, monday + 48h)
  var asked = small_state()
  expect not is_allowed("ann", db => db.requests.put(key, answered(now)))
  asked.requests.insert(key, request("ann", now))
  expect is_allowed("olga", before: asked, db => db.requests.put(key, answered(now)))
  expect not is_allowed("ann", before: asked, db => db.requests.put(key, answered(now)))
  for forged in [
    answered(now, owner: "foxes"),
    HelpRequest { ..answered(now), player_id: "cy" },
    HelpRequest { ..answered(now - 1ms), asked_at: now },
  ] {
    expect not is_allowed("olga", before: asked, db => db.requests.put(key, forged))
  }

  if each(true, false) {
    solve_the_bell(edit asked)
  } else {
    asked.requests.put(key, answered(now))
  }

  free = answered(now, is_free: true)
  expect not is_allowed("olga", before: asked, db => db.requests.put(key, free))
  expect not is_allowed("ann", before: asked, db => db.requests.remove(key))
}

test "no team uses more help than it's allowed" {
  var db = small_state()
  second_week = spring.starts + 168h
  db.requests.insert(at_the_bell, answered(spring.starts))
  key: RequestKey = ("hunt", "owls", "bell", "second")
  for now in [second_week - 1ms, second_week] {
    expect is_allowed("ann", now: now, before: db, it => it.requests.put(key, request("ann", now)))
      == (now == second_week)
  }

  db.requests.insert(key, request("ann", second_week))
  for (help_per_week, ends) in [(1, second_week + 1ms), (1, second_week), (0, spring.ends)] {
    details = rows.Details { ..spring, help_per_week, ends }
    changed = Hunt { organizer_id: "olga", details, stage: :begun }
    expect is_allowed("olga", now: second_week, before: db, it => it.hunts.put("hunt", changed))
      == (ends == second_week + 1ms)
  }
}

import calls { Edit, Seen }
import extra/data_table { Query }
import server/access_test { Customer }
import server/scenarios { TestClient, anonymous }
import server/two_worlds
import ./account { joined, signed_in }
import ./board
import ./fixtures { png, spring }
import ./guessing
import ./handover
import ./help
import ./help_desk { Tray }
import ./hunts
import ./main { play }
import ./news
import ./notes
import ./people { invited }
import ./pictures
import ./repair
import ./review { Pick }
import ./rows { Details }
import ./scene { Scene, draft_hunt, running_hunt }
import ./schedule
import ./teams
import ./writing { ClueForm }

// This fails if a user can see or change what's another's, or use what's only for admins. It finds
// each export by itself. What's meant to be shared is listed here.
test "each route keeps users apart" with scenarios {
  set_time_limit(5m)
  access_test.run(play, set_up_users, [
    :shared("/_calls/account/join"),
    :shared("/_calls/reset/*"),
    // Anyone may look at a published hunt, and start a team in it.
    :shared("/_calls/hunts/list"),
    :shared("/_calls/hunts/one"),
    :shared("/_calls/news/list"),
    :shared("/_calls/standings/list"),
    :shared("/_calls/teams/list"),
    :shared("/_calls/teams/create"),
    :shared("/_calls/teams/join"),  // A code works for whoever has it.
  ])
}

// The test above lets a `:shared` route send anything. Each of these plays a scene twice, changing
// only a secret, and fails if any route then sends an outsider something different.

test "a team can't tell what a locked clue says, or what opens it" with scenarios {
  set_time_limit(10m)
  two_worlds.run(play, worlds => {
    (hunt, ann, _) = running_hunt()
    (vault, was) = (hunt.id("Vault"), hunt.written("Vault").form)
    first = ClueForm { ..was, text: "One" }
    second = ClueForm { ..was, title: "Crypt", text: "Two", needed: 3 }
    _ = worlds.secretly_either(
      owner: hunt.organizer,
      outsiders: [copy ann],
      () => hunt.organizer.post_call(
        Server.writing.update(hunt.hunt_id, vault, Edit.of(was, first))
      ),
      () => hunt.organizer.post_call(
        Server.writing.update(hunt.hunt_id, vault, Edit.of(was, second))
      ),
    )
    snoop(hunt, ann)
    change_to_the_foxes(hunt, ann)
  })
}

test "nor that a locked clue has a hint or a picture" with scenarios {
  set_time_limit(10m)
  two_worlds.run(play, worlds => {
    (hunt, ann, _) = running_hunt()
    _ = worlds.secretly(owner: hunt.organizer, outsiders: [copy ann], () => {
      hunt.organizer.send(Server.pictures.set(hunt.hunt_id, hunt.id("Vault"), png()))
      hunt.organizer.post_call(
        Server.notes.add_hint(hunt.hunt_id, hunt.id("Vault"), "It glitters.")
      )
    })

    snoop(hunt, ann)
    change_to_the_foxes(hunt, ann)
  })
}

test "a team can't tell an open clue's answers, except by guessing" with scenarios {
  set_time_limit(10m)
  two_worlds.run(
    play,
    worlds => {
      (hunt, ann, _) = running_hunt()
      _ = worlds.secretly_either(
        owner: hunt.organizer,
        outsiders: [copy ann],
        () => hunt.organizer.post_call(Server.repair.accept(hunt.hunt_id, hunt.id("Bell"), "ding")),
        () => hunt.organizer.post_call(
          Server.repair.accept(hunt.hunt_id, hunt.id("Bell"), "clang")
        ),
      )
      snoop(hunt, ann)
      change_to_the_foxes(hunt, ann)
    },
    except: ["POST /_calls/guessing/send"],
  )
}

test "a team can't tell what a rival guessed, or at which clue" with scenarios {
  set_time_limit(10m)
  two_worlds.run(play, worlds => {
    (hunt, ann, cy) = running_hunt()
    _ = worlds.secretly_either(
      owner: ann,
      outsiders: [copy cy],
      () => ann.post_call(Server.guessing.send(hunt.hunt_id, hunt.id("Bell"), "ding")),
      () => ann.post_call(Server.guessing.send(hunt.hunt_id, hunt.id("Candle"), "flame")),
    )
    snoop(hunt, cy)
  })
}

test "a team can't tell which clue a rival solved, or what that opened" with scenarios {
  set_time_limit(10m)
  two_worlds.run(play, worlds => {
    (hunt, ann, cy) = running_hunt()
    hunt.set_gate("Summit", 1, ["Candle"])
    _ = worlds.secretly_either(
      owner: ann,
      outsiders: [copy cy],
      () => ann.post_call(Server.guessing.send(hunt.hunt_id, hunt.id("Anchor"), "harbor")),
      () => ann.post_call(Server.guessing.send(hunt.hunt_id, hunt.id("Candle"), "wick")),
    )
    expect hunt.table() == ["1 Owls 1", "2 Foxes 0"]
    snoop(hunt, cy)
  })
}

test "no outsider can tell what a team asked, or at which clue" with scenarios {
  set_time_limit(10m)
  two_worlds.run(
    play,
    worlds => {
      (hunt, ann, cy) = running_hunt()
      bo = hunt.teammate("bo", "Owls")
      (owls, admin) = (hunt.team("Owls"), signed_in("admin"))
      hunt.organizer.send(Server.teams.remove_player(hunt.hunt_id, owls.id, owls.players[1].id))
      _ = worlds.secretly_either(
        owner: ann,
        outsiders: [copy bo, copy cy, copy admin],
        () => ann.post_call(Server.help.ask(hunt.hunt_id, hunt.id("Candle"), "Is it wax?")),
        () => ann.post_call(Server.help.ask(hunt.hunt_id, hunt.id("Anchor"), "Which way up?")),
      )

      asked = hunt.organizer.send(Server.help_desk.list(hunt.hunt_id, :waiting, 1)).cases
      for outsider in [bo, cy, admin] { meddle_with_a_request(hunt, outsider, asked[0].id) }
    },
    except: ["POST /_calls/teams/join"],
  )
}

test "a team can't tell what a rival was told, or whether that was free" with scenarios {
  set_time_limit(10m)
  two_worlds.run(
    play,
    worlds => {
      (hunt, ann, cy) = running_hunt()
      (hunt_id, owls, candle) = (hunt.hunt_id, hunt.team("Owls").id, hunt.id("Candle"))
      id = hunt.ask(ann, "Candle")
      _ = worlds.secretly_either(
        owner: hunt.organizer,
        outsiders: [copy cy],
        () => hunt.organizer.post_call(
          Server.help_desk.reply(hunt_id, owls, candle, id, "Yes.", true)
        ),
        () => hunt.organizer.post_call(
          Server.help_desk.reply(hunt_id, owls, candle, id, "No.", false)
        ),
      )
      meddle_with_a_request(hunt, cy, id)
    },
    except: ["POST /_calls/teams/join"],
  )
}

// These are sent as if the outsider had got hold of the id of the Owls' request.
fn meddle_with_a_request(hunt: Scene, outsider: TestClient, id: Str) {
  snoop(hunt, outsider)
  (hunt_id, owls) = (hunt.hunt_id, hunt.team("Owls").id)
  for _, clue_id in hunt.clue_ids {
    _ = outsider.post_call(Server.help.withdraw(hunt_id, clue_id, id))
    _ = outsider.post_call(Server.help_desk.reply(hunt_id, owls, clue_id, id, "Yes.", false))
  }
}

// `two_worlds` would hand them the code to join with. `snoop` still compares a wrong one's refusal.
test "neither a rival nor a player who left or was removed can tell a team's code" with scenarios {
  set_time_limit(10m)
  di_leaves = each(true, false)
  two_worlds.run(
    play,
    worlds => {
      (hunt, ann, cy) = running_hunt()
      (bo, di) = (hunt.teammate("bo", "Owls"), hunt.teammate("di", "Owls"))
      owls = hunt.team("Owls")
      hunt.organizer.send(Server.teams.remove_player(hunt.hunt_id, owls.id, owls.players[1].id))
      going = if di_leaves {
        di.with_header("idempotency-key", "going")
          .new_call(Server.teams.leave(hunt.hunt_id, owls.id))
      } else {
        hunt.organizer.new_call(
          Server.teams.remove_player(hunt.hunt_id, owls.id, owls.players[2].id)
        )
      }

      // Di goes in both worlds. In one, a draft that no player sees has used up some random digits
      // first, so the new code is all that Ann can tell apart.
      _ = worlds.secretly_either(
        owner: ann,
        outsiders: [copy cy, copy bo, copy di],
        () => going.send(),
        () => {
          _ = hunt.organizer.send(Server.hunts.create(spring))
          going.send()
        },
      )

      // The secret's own replies aren't compared, but a repeat gets the same one again.
      if di_leaves { expect going.send().status() == 200 }
      for outsider in [cy, bo, di] { snoop(hunt, outsider) }
    },
    except: ["POST /_calls/teams/join"],
  )
}

test "not even an admin can tell that someone has a draft" with scenarios {
  set_time_limit(10m)
  two_worlds.run(play, worlds => {
    (hunt, admin) = (draft_hunt(), signed_in("admin"))
    hunt.organizer.send(Server.notes.announce(hunt.hunt_id, "Coming soon"))
    _ = worlds.secretly(
      owner: hunt.organizer,
      outsiders: [copy admin],
      () => hunt.organizer.post_call(Server.hunts.delete_draft(hunt.hunt_id)),
    )
    snoop(hunt, admin)
  })
}

test "a hunt's last organizer can't tell what its new one writes" with scenarios {
  set_time_limit(10m)
  two_worlds.run(play, worlds => {
    ((hunt, _, _), (pat, _)) = (running_hunt(), invited("pat", :organizer))
    olga = hunt.organizer
    _ = hunt.hand_over(olga, to: "pat")
    _ = worlds.secretly(owner: pat, outsiders: [copy olga], () => {
      pat.send(Server.repair.accept(hunt.hunt_id, hunt.id("Bell"), "ding"))
      pat.send(Server.pictures.set(hunt.hunt_id, hunt.id("Bell"), png()))
      pat.post_call(Server.notes.add_hint(hunt.hunt_id, hunt.id("Bell"), "It rings."))
    })

    snoop(hunt, olga)
  })
}

// Sends the calls that `two_worlds` can't find arguments for, or has too many to try.
fn snoop(hunt: Scene, player: TestClient) {
  // This reads times back, so it goes before the uploads, which can leave the clocks apart.
  try_help(hunt, player)
  (hunt_id, form) = (hunt.hunt_id, ClueForm { title: "Vault", text: "One" })
  _ = player.post_call(Server.review.list(hunt_id, :waiting, Query {}))
  _ = player.post_call(Server.hunts.update(hunt_id, Edit.of(spring, spring)))
  _ = player.post_call(Server.teams.join(hunt_id, "0123456789"))
  for _, clue_id in hunt.clue_ids {
    _ = player.post_call(Server.guessing.clue(hunt_id, clue_id))
    _ = player.post_call(Server.repair.preview(hunt_id, clue_id, "ding"))
    _ = player.get("/pictures/{hunt_id}/{clue_id}")
    _ = player.post_call(Server.pictures.set(hunt_id, clue_id, png()))
    _ = player.post_call(Server.writing.update(hunt_id, clue_id, Edit.of(form, form)))
    _ = player.post_call(Server.writing.move(hunt_id, clue_id, none))
    _ = player.post_call(Server.writing.delete(hunt_id, clue_id, Seen.of(form)))
  }
}

fn try_help(hunt: Scene, player: TestClient) {
  hunt_id = hunt.hunt_id
  for tray in Tray.all {
    _ = player.post_call(Server.help_desk.list(hunt_id, tray, 1))
  }

  team_ids = player.send(Server.teams.list(hunt_id)).map(it => copy it.id) catch e {
    expect e.kind is :not_found  // It's a draft.
    []
  }

  for _, clue_id in hunt.clue_ids {
    _ = player.post_call(Server.help.at_clue(hunt_id, clue_id))
    if player.post_call(Server.help.ask(hunt_id, clue_id, "Help?")).status() == 200 {
      id = player.send(Server.help.at_clue(hunt_id, clue_id)).requests[0].id
      player.send(Server.help.withdraw(hunt_id, clue_id, id))
    }

    for id in team_ids {
      _ = player.post_call(Server.help_desk.guesses(hunt_id, id, clue_id))
    }
  }
}

fn change_to_the_foxes(hunt: Scene, owl: TestClient) {
  hunt.leave(owl, "Owls")
  owl.send(Server.teams.join(hunt.hunt_id, hunt.code("Foxes")))
}

test "only admins can tell what a player's email address is" with scenarios {
  set_time_limit(5m)
  two_worlds.run(play, worlds => {
    (admin, (bo, _), (olga, _)) = (signed_in("admin"), invited("bo"), invited("olga", :organizer))
    hunt_id = olga.send(Server.hunts.create(spring))
    _ = worlds.secretly_either(
      owner: admin,
      outsiders: [copy bo, copy olga, anonymous()],
      () => admin.post_call(Server.people.invite("Ann", "ann@example.com", :player)),
      () => admin.post_call(Server.people.invite("Ann", "amy@example.com", :player)),
    )
    for outsider in [bo, olga] {
      _ = outsider.post_call(Server.handover.give(hunt_id, "ann@example.com"))
    }
  })
}

// This is called for each of two users, on one server. If the test can't make an export work, it
// prints a line to add here, and a release waits for that.
fn set_up_users(name: Str) -> Customer {
  (user, signed_out, admin) =
    (invited(name, :organizer).0, joined("old-{name}"), signed_in("admin"))
  expect signed_out.post("/_calls/sign_out", "").status() == 204
  (leaver, leaver_id) = invited("left-{name}", :admin)
  newcomer = joined("player-{name}")
  changing = Server.account.change_password("a-password", "a-password")
  player = newcomer.with_login(newcomer.post_call(changing))
  play_a_hunt(name, user, player)
  Customer {
    people: [user, player],
    staff: [copy admin],
    staff_only: ["/_calls/people/*"],
    refused: [(signed_out, "/_calls/account/my_name")],
    leavers: [(leaver, admin.new_call(Server.people.set_disabled(leaver_id, true)))],
  }
}

// Sends the calls that the test can't make up by itself, since their ids have to agree.
fn play_a_hunt(name: Str, organizer: TestClient, player: TestClient) {
  details = Details { ..spring, title: "{name}'s hunt" }
  hunt_id = organizer.send(Server.hunts.create(details))
  clue_id = write_clues(name, organizer, hunt_id)
  organizer.send(Server.schedule.publish(hunt_id, Seen.of(details)))
  organizer.send(Server.schedule.start_now(hunt_id))
  form_team(name, organizer, player, hunt_id)
  organizer.send(Server.notes.announce(hunt_id, "Welcome"))
  announcement_id = organizer.send(Server.news.list(hunt_id))[0].id
  organizer.send(Server.notes.remove_announcement(hunt_id, announcement_id))

  _ = player.send(Server.guessing.send(hunt_id, clue_id, "{name}'s guess"))
  _ = player.send(Server.guessing.clue(hunt_id, clue_id))
  _ = player.send(Server.board.cards(hunt_id))
  _ = player.get("/pictures/{hunt_id}/{clue_id}")
  organizer.send(Server.review.move_to(hunt_id, :waiting, [
    Pick { clue_id, text: "{name}'s guess" },
  ]))
  _ = organizer.send(Server.review.list(hunt_id, :waiting, Query {}))
  _ = organizer.send(Server.repair.preview(hunt_id, clue_id, "{name}'s guess"))
  ask_for_help(name, organizer, player, hunt_id, clue_id)
  hand_over_and_back(name, organizer, hunt_id)
}

fn hand_over_and_back(name: Str, organizer: TestClient, hunt_id: Str) {
  (deputy, _) = invited("deputy-{name}", :organizer)
  _ = organizer.send(Server.handover.give(hunt_id, "deputy-{name}@example.com"))
  _ = deputy.send(Server.handover.give(hunt_id, "{name}@example.com"))
}

fn ask_for_help(name: Str, organizer: TestClient, player: TestClient, hunt_id: Str, clue_id: Str) {
  player.send(Server.help.ask(hunt_id, clue_id, "{name}'s slip"))
  slip_id = player.send(Server.help.at_clue(hunt_id, clue_id)).requests[0].id
  player.send(Server.help.withdraw(hunt_id, clue_id, slip_id))

  player.send(Server.help.ask(hunt_id, clue_id, "{name}'s question"))
  team_id = player.send(Server.teams.list(hunt_id))[0].id
  id = player.send(Server.help.at_clue(hunt_id, clue_id)).requests[0].id
  organizer.send(Server.help_desk.reply(hunt_id, team_id, clue_id, id, "{name}'s reply", false))
  _ = organizer.send(Server.help_desk.list(hunt_id, :finished, 1))
  _ = organizer.send(Server.help_desk.guesses(hunt_id, team_id, clue_id))
}

// Returns the id of the one that's kept.
fn write_clues(name: Str, organizer: TestClient, hunt_id: Str) -> Text {
  form = ClueForm { title: "{name}'s clue", text: "{name}'s riddle" }
  spare_id = organizer.send(Server.writing.add(hunt_id, form, "spare"))
  organizer.send(Server.writing.delete(hunt_id, spare_id, Seen.of(form)))

  clue_id = organizer.send(Server.writing.add(hunt_id, form, "{name}'s answer"))
  _ = organizer.send(Server.writing.update(hunt_id, clue_id, Edit.of(form, form)))
  organizer.send(Server.writing.move(hunt_id, clue_id, none))
  organizer.send(Server.repair.accept(hunt_id, clue_id, "{name}'s typo"))
  organizer.send(Server.repair.withdraw(hunt_id, clue_id, "{name}'s typo"))
  organizer.send(Server.pictures.remove(hunt_id, clue_id))
  organizer.send(Server.pictures.set(hunt_id, clue_id, png()))
  organizer.send(Server.notes.add_hint(hunt_id, clue_id, "{name}'s hint"))
  organizer.send(Server.notes.remove_hint(hunt_id, clue_id, "{name}'s hint"))
  clue_id
}

fn form_team(name: Str, organizer: TestClient, captain: TestClient, hunt_id: Str) {
  captain.send(Server.teams.create(hunt_id, "{name}'s team"))
  team = copy captain.send(Server.teams.list(hunt_id))[0]
  (friend, friend_id) = invited("friend-{name}")
  friend.send(Server.teams.join(hunt_id, team.code else panic("a team sees its code")))
  captain.send(Server.teams.leave(hunt_id, team.id))
  new_code = friend.send(Server.teams.list(hunt_id))[0].code else panic("a team sees its code")
  captain.send(Server.teams.join(hunt_id, new_code))
  organizer.send(Server.teams.remove_player(hunt_id, team.id, friend_id))
}

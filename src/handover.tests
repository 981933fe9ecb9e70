import calls { Edit, Seen }
import tasks
import test_tabs { BrowserTab, css }
import extra/data_table { Query }
import server/scenarios { TestClient, anonymous, becomes_true, wait }
import ./account { joined, signed_in }
import ./fixtures { monday, png, spring }
import ./help_desk
import ./hunts
import ./main { play }
import ./people { id_of, invited }
import ./pictures
import ./review { Pick }
import ./rows { Details }
import ./scene { Scene, draft_hunt, published_hunt, restart, running_hunt }
import ./schedule
import ./standings
import ./teams
import ./writing
import ./repair

with scenarios, test_tabs

const not_the_organizer = "Only this hunt's organizer can do that."
const not_a_colleague = "That isn't the address of an organizer or an admin who can sign in."
const own_address = "That's your own address."
const playing = "They're on a team in this hunt, and nobody can play in a hunt that they organize."
const organized = "You've organized this hunt, so you can't play in it."

// Candle has a picture, and opens the Vault by itself. Also returns Pat, who is an organizer too,
// and then Ann and Cy.
fn olgas_hunt() -> (Scene, TestClient, TestClient, TestClient) {
  (hunt, ann, cy) = running_hunt()
  hunt.set_gate("Vault", 1, ["Candle"])
  hunt.organizer.send(Server.pictures.set(hunt.hunt_id, hunt.id("Candle"), png()))
  (hunt, invited("pat", :organizer).0, ann, cy)
}

fn organizer_of(hunt: Scene, viewer: TestClient) -> Text {
  viewer.send(Server.hunts.one(hunt.hunt_id)).organizer
}

test "only the present organizer hands a hunt over, even once their role is lowered" {
  play(() => {
    (hunt, pat, ann, _) = olgas_hunt()
    olga = hunt.organizer
    ((ada, _), _) = (invited("ada", :admin), invited("quinn", :organizer))
    for other in [copy ada, pat, copy ann] {
      expect hunt.hand_over(other, to: "quinn") fails e and e.message == not_the_organizer
    }

    expect hunt.hand_over(ada, to: "ada") fails e and e.message == not_the_organizer
    ada.send(Server.people.set_role(id_of(ada, "olga"), :player))
    expect hunt.hand_over(olga, to: "olga") fails e and e.message == own_address
    expect hunt.hand_over(olga, to: "ada") == "ada"
    expect hunt.hand_over(olga, to: "quinn") fails e and e.message == not_the_organizer
    expect hunt.hand_over(ada, to: "olga") fails e and e.message == not_a_colleague
    expect organizer_of(hunt, ann) == "ada"

    ada.send(Server.people.set_role(id_of(ada, "olga"), :organizer))
    expect hunt.hand_over(ada, to: "olga") == "olga" and organizer_of(hunt, ann) == "olga"
  })
}

test "an address is matched just as it is when signing in" {
  play(() => {
    (hunt, (pat, _)) = (draft_hunt(), invited("pat", :organizer))
    olga = hunt.organizer
    for (email, is_pats) in [
      (" Pat@Example.com ", true),
      ("\tPAT@EXAMPLE.COM\r\n", true),
      ("\u{a0}pat@example.com", false),
      ("pat@example.com\u{200b}", false),
      ("p at@example.com", false),
      ("pat", false),
      ("", false),
    ] {
      signing_in = anonymous().post_call(Server.account.sign_in(email, "a-password"))
      giving = olga.post_call(Server.handover.give(hunt.hunt_id, email))
      expect (signing_in.status() == 200, giving.status() == 200) == (is_pats, is_pats)
      if is_pats {
        _ = hunt.hand_over(pat, to: "olga")
      } else {
        expect giving.contains(not_a_colleague)
      }
    }

    // The first admin's address came from a setting, and wasn't confirmed by mail.
    expect hunt.hand_over(olga, to: "admin") == "Admin"
  })
}

test "a hunt isn't handed to a colleague who is on one of its teams, until they're off it" {
  play(() => {
    (hunt, pat, _, _) = olgas_hunt()
    olga = hunt.organizer
    pat.send(Server.teams.join(hunt.hunt_id, hunt.code("Foxes")))
    foxes = hunt.team("Foxes")
    expect hunt.hand_over(olga, to: "pat") fails e and e.message == playing
    expect hunt.hand_over(olga, to: "ann") fails e and e.message == not_a_colleague
    expect hunt.team("Foxes") == foxes

    pat.send(Server.teams.leave(hunt.hunt_id, foxes.id))
    expect hunt.hand_over(olga, to: "pat") == "pat"
    expect pat.send(Server.teams.create(hunt.hunt_id, "Elks")) fails e
      and e.message == "You can't play in your own hunt."
    expect olga.send(Server.teams.create(hunt.hunt_id, "Elks")) fails e and e.message == organized
    invited("quinn", :organizer).0.send(Server.teams.create(hunt.hunt_id, "Elks"))
    expect hunt.hand_over(pat, to: "quinn") fails e and e.message == playing
  })
}

test "of a handover and its colleague's joining a team that race, just one is taken" {
  play(() => {
    (hunt, pat, ann, _) = olgas_hunt()
    olga = hunt.organizer
    racers = [
      olga.new_call(Server.handover.give(hunt.hunt_id, "pat@example.com")),
      pat.new_call(Server.teams.join(hunt.hunt_id, hunt.code("Foxes"))),
    ]
    replies = simulate(only: [], () => tasks.map_index(2, i => racers[i].send()))
    if replies[0].status() == 200 {
      expect replies[1].contains("your own hunt") and organizer_of(hunt, ann) == "pat"
    } else {
      expect replies[0].contains(playing) and replies[1].status() == 200
      expect organizer_of(hunt, ann) == "olga"
    }
  })
}

test "an organizer can't slip onto a team while her handover is on its way" {
  play(() => {
    (hunt, _, ann, _) = olgas_hunt()
    olga = hunt.organizer
    racers = [
      olga.new_call(Server.handover.give(hunt.hunt_id, "pat@example.com")),
      olga.new_call(Server.teams.join(hunt.hunt_id, hunt.code("Foxes"))),
      olga.new_call(Server.teams.create(hunt.hunt_id, "Ringers")),
    ]
    replies = simulate(only: [], () => tasks.map_index(3, i => racers[i].send()))
    expect replies.map(it => it.status()) == [200, 403, 403] and organizer_of(hunt, ann) == "pat"
  })
}

test "of two handovers that race, just one is taken" {
  play(() => {
    (hunt, pat, ann, _) = olgas_hunt()
    olga = hunt.organizer
    (names, colleagues) = (["pat", "quinn"], [pat, invited("quinn", :organizer).0])
    racers =
      names.map(name => olga.new_call(Server.handover.give(hunt.hunt_id, "{name}@example.com")))
    replies = simulate(only: [], () => tasks.map_index(2, i => racers[i].send()))
    (winner, loser) = if replies[0].status() == 200 { (0, 1) } else { (1, 0) }
    expect replies[winner].status() == 200 and replies[loser].contains(not_the_organizer)
    expect hunt.tab(ann).texts(css(".facts dd"))[3] == names[winner]
    expect hunt.tab(colleagues[winner], "/review").is_visible("There are no guesses here.")
    expect hunt.tab(colleagues[loser], "/review").is_visible(not_the_organizer)
  })
}

test "a hunt that has ended stays so, and its new organizer can repair it" {
  play(() => {
    (hunt, pat, _, cy) = olgas_hunt()
    olga = hunt.organizer
    _ = hunt.guess(cy, "Candle", "fire")
    sent_at = hunt.clue(cy, "Candle").attempts[0].sent_at
    wait(1h)
    hunt.end()
    _ = hunt.hand_over(olga, to: "pat")
    expect cy.send(Server.hunts.one(hunt.hunt_id)).phase is :ended
    pat.send(Server.repair.accept(hunt.hunt_id, hunt.id("Candle"), "fire"))
    expect hunt.table() == ["1 Foxes 1", "2 Owls 0"]
      and hunt.clue(cy, "Candle").solved_at == sent_at
  })
}

test "the new organizer can replace or delete what the last one uploaded, once she has left" {
  play(() => {
    (hunt, (pat, _), admin) = (draft_hunt(), invited("pat", :organizer), signed_in("admin"))
    olga = hunt.organizer
    (hunt_id, bell) = (hunt.hunt_id, hunt.id("Bell"))
    for title in ["Bell", "Candle"] {
      olga.send(Server.pictures.set(hunt_id, hunt.id(title), png()))
    }

    _ = hunt.hand_over(olga, to: "pat")
    admin.send(Server.people.set_disabled(id_of(admin, "olga"), true))
    expect pat.get("/pictures/{hunt_id}/{bell}").status() == 200
    pat.send(Server.pictures.set(hunt_id, bell, png()))
    pat.send(Server.hunts.delete_draft(hunt_id))
    expect pat.send(Server.hunts.list()).is_empty()
  })
}

// Whether they're refused for having organized the hunt, however they try to get onto a team.
fn is_barred(hunt: Scene, person: TestClient, code: Str) -> Bool {
  [
    person.post_call(Server.teams.create(hunt.hunt_id, "Ringers")),
    person.post_call(Server.teams.join(hunt.hunt_id, code)),
    person.post_call(Server.teams.join(hunt.hunt_id, "0123456789ABCDEF")),
  ].all(reply => reply.status() == 403 and reply.contains(organized))
}

test "nobody who has organized a hunt can play in it, however many handovers follow" {
  play(() => {
    (hunt, ann, _) = running_hunt()
    _ = hunt.guess(ann, "Candle", "wick")
    (olga, code) = (hunt.organizer, hunt.code("Owls"))
    ((pat, _), (quinn, _)) = (invited("pat", :organizer), invited("quinn", :organizer))
    _ = (hunt.hand_over(olga, to: "pat"), hunt.hand_over(pat, to: "quinn"))
    restart()
    for former in [olga, pat] {
      expect is_barred(hunt, former, code)
      for query in ["", "?code={code}"] {
        tab = hunt.tab(former, query)
        expect tab.is_visible(organized) and tab.count(css("aside form")) == 0
      }

      expect former.send(Server.standings.list(hunt.hunt_id)).map(it => (it.team, it.solved))
        == [("Owls", 1), ("Foxes", 0)]
    }

    other_id = quinn.send(Server.hunts.create(spring))
    quinn.send(Server.schedule.publish(other_id, Seen.of(spring)))
    olga.send(Server.teams.create(other_id, "Ringers"))

    expect hunt.hand_over(quinn, to: "olga") == "olga"
    expect is_barred(hunt, quinn, code) and is_barred(hunt, pat, code)
    expect not hunt.tab(olga).is_visible(organized)
  })
}

test "nor can someone who only organized it as a draft" {
  play(() => {
    (hunt, (pat, _)) = (draft_hunt(), invited("pat", :organizer))
    olga = hunt.organizer
    _ = hunt.hand_over(olga, to: "pat")
    expect olga.send(Server.teams.create(hunt.hunt_id, "Ringers")) fails e and e.kind is :not_found

    pat.send(Server.schedule.publish(hunt.hunt_id, Seen.of(spring)))
    _ = hunt.captain("ann", "Owls")
    expect is_barred(hunt, olga, Scene { ..hunt, organizer: pat }.code("Owls"))
  })
}

// ## Through the page

const email_box = "Colleague's email"

fn hand_over_by_form(settings: BrowserTab, email: Str) {
  settings.type(email_box, email)
  settings.click("Hand over")
  settings.click("Hand it over")
}

test "the new organizer finds the hunt as it was, and carries on with it" {
  play(() => {
    (hunt, pat, ann, cy) = olgas_hunt()
    olga = hunt.organizer
    (hunt_id, candle) = (hunt.hunt_id, hunt.id("Candle"))
    _ = hunt.guess(ann, "Candle", "flame")
    _ = hunt.ask(ann, "Candle")
    _ = (hunt.guess(cy, "Candle", "wax"), hunt.guess(cy, "Anchor", "harbor"))
    olga.send(Server.review.move_to(hunt_id, :dismissed, [Pick { clue_id: candle, text: "wax" }]))
    before = all_that_is_kept(hunt, olga)

    olgas = hunt.tab(olga, "/settings")
    hand_over_by_form(olgas, " Pat@Example.com ")
    expect olgas.address() == "/hunts/{hunt_id}"
      and olgas.is_visible("pat now organizes Spring Hunt.")
    expect all_that_is_kept(hunt, pat) == before and hunt.table() == ["1 Foxes 1", "2 Owls 0"]
    if each(false, true) { restart() }

    pats = hunt.tab(pat, "/review")
    expect pats.texts(css("tbody .phrase")) == ["flame", "wick"]
    pats.click("Dismissed")
    wait(1s)
    expect pats.texts(css("tbody .phrase")) == ["wax", "wick"]
    expect pats.texts(css(".sections .badge")) == ["1 waiting"]
    pats.visit("/hunts/{hunt_id}/help")
    pats.type("Reply to Owls at Candle", "Look inside it.")
    pats.click("Send reply")
    expect hunt.left(ann) == 1
    pats.click("Review")
    pats.click("Accept flame for Candle")
    pats.click("Accept it")

    for _ in 0..2 {
      anns = hunt.tab(ann)
      expect anns.texts(css(".facts dd"))[3] == "pat"
        and not anns.received_text().contains("@example")
      expect pat.get("/pictures/{hunt_id}/{candle}").header("content-type") == "image/png"
      clue = hunt.clue(ann, "Candle")
      expect clue.solved_at == clue.attempts[0].sent_at and hunt.open_titles(ann).has("Vault")
      expect hunt.table() == ["1 Owls 1", "2 Foxes 1"] and hunt.left(ann) == 2
      restart()
    }
  })
}

// The replies that show the organizer a hunt's dates, clues, teams, guesses, help and standings.
fn all_that_is_kept(hunt: Scene, organizer: TestClient) -> (Details, List<Text>) {
  hunt_id = hunt.hunt_id
  replies = [
    organizer.post_call(Server.writing.list(hunt_id)),
    organizer.post_call(Server.teams.list(hunt_id)),
    organizer.post_call(Server.review.list(hunt_id, :waiting, Query {})),
    organizer.post_call(Server.review.list(hunt_id, :dismissed, Query {})),
    organizer.post_call(Server.help_desk.list(hunt_id, :waiting, 1)),
    organizer.post_call(Server.standings.list(hunt_id)),
  ]

  expect replies.all(it => it.status() == 200)
  (organizer.send(Server.hunts.one(hunt_id)).details, replies.map(it => copy it.body))
}

test "the last organizer loses the screens and the calls, even in an open tab" {
  play(() => {
    (hunt, pat, ann, _) = olgas_hunt()
    (olga, hunt_id, candle) = (hunt.organizer, hunt.hunt_id, hunt.id("Candle"))
    (owls, form) = (hunt.team("Owls"), hunt.written("Candle").form)
    _ = hunt.guess(ann, "Candle", "flame")
    id = hunt.ask(ann, "Candle", "Is it hot?")
    (screen, secret) = each(
      ("/help", "Is it hot?"),
      ("/review", "flame"),
      ("/trail", "wick"),
      ("/trail/{candle}", "wick"),
      ("/teams", hunt.code("Owls")[..]),
      ("/settings", "End now"),
    )
    second = hunt.tab(olga, screen)
    expect second.screen().contains(secret)

    hand_over_by_form(hunt.tab(olga, "/settings"), "pat@example.com")
    expect becomes_true(3s, () => not second.screen().contains(secret))
    expect not second.is_visible("Review")
    for reply in [
      olga.post_call(Server.help_desk.reply(hunt_id, owls.id, candle, id, "Yes.", false)),
      olga.post_call(Server.repair.accept(hunt_id, candle, "flame")),
      olga.post_call(Server.writing.update(hunt_id, candle, Edit.of(form, form))),
      olga.post_call(Server.schedule.end_now(hunt_id)),
      olga.post_call(Server.review.list(hunt_id, :waiting, Query {})),
      olga.get("/pictures/{hunt_id}/{candle}"),
    ] {
      expect reply.status() == 403
    }

    expect olga.send(Server.teams.list(hunt_id)).map(it => it.code) == [none, none]
    _ = hunt.hand_over(pat, to: "olga")
    expect hunt.tab(olga, screen).screen().contains(secret)
  })
}

test "a refusal says why and leaves the address, and canceling does nothing" {
  play(() => {
    (hunt, _, ann, _) = olgas_hunt()
    olga = hunt.organizer
    ((ada, _), (_, quinn_id), _) =
      (invited("ada", :admin), invited("quinn", :organizer), joined("di"))
    ada.send(Server.people.set_disabled(quinn_id, true))
    ada.send(Server.people.invite("rae", "rae@example.com", :organizer))
    (olgas, before) = (hunt.tab(olga, "/settings"), all_that_is_kept(hunt, olga))
    for name in ["nobody", "quinn", "olga", "rae", "di"] {
      hand_over_by_form(olgas, "{name}@example.com")
      expect olgas.is_visible(if name == "olga" { own_address } else { not_a_colleague })
      expect olgas.value(email_box) == "{name}@example.com"
    }

    olgas.type(email_box, "pat@example.com")
    olgas.click("Hand over")
    expect olgas.has_text(css("dialog"), "You can't take it back yourself.")
    expect olgas.has_text(css("dialog"), "Neither of you can play in this hunt afterward.")
    olgas.click("Cancel")
    expect organizer_of(hunt, ann) == "olga" and all_that_is_kept(hunt, olga) == before

    ada.send(Server.people.set_disabled(quinn_id, false))
    hand_over_by_form(olgas, "quinn@example.com")
    expect organizer_of(hunt, ann) == "quinn"
  })
}

test "a draft goes with its organizer, and a published hunt still begins on time" {
  play(() => {
    (hunt, (pat, _), _) = (draft_hunt(), invited("pat", :organizer), invited("quinn", :organizer))
    olga = hunt.organizer
    olgas = hunt.tab(olga, "/settings")
    hand_over_by_form(olgas, "pat@example.com")
    expect olgas.address() == "/" and olgas.has_text(css(".empty"), "no hunts yet")
    expect hunt.tab(olga).is_visible("There's no such hunt.")

    details = Details { ..spring, starts: monday + 1h }
    _ = pat.send(Server.hunts.update(hunt.hunt_id, Edit.of(spring, details)))
    pat.send(Server.schedule.publish(hunt.hunt_id, Seen.of(details)))
    ann = hunt.captain("ann", "Owls")
    hand_over_by_form(hunt.tab(pat, "/settings"), "quinn@example.com")
    wait(details.starts - 1s - Clock.now())
    expect ann.send(Server.hunts.one(hunt.hunt_id)).phase is :upcoming
    wait(2s)
    expect hunt.open_titles(ann) == ["Anchor", "Bell", "Candle"]
      and organizer_of(hunt, ann) == "quinn"
  })
}

test "a handover whose reply is lost is still reported as taken" {
  play(() => {
    hunt = if each(true, false) { draft_hunt() } else { published_hunt() }
    olga = hunt.organizer
    (pat, _) = invited("pat", :organizer)
    olgas = hunt.tab(olga, "/settings")
    olgas.type(email_box, "pat@example.com")
    olgas.click("Hand over")
    olgas.set_network(:lost_reply(1))
    olgas.click("Hand it over")
    expect becomes_true(10s, () => olgas.is_visible("pat now organizes Spring Hunt."))
    expect not olgas.address().ends_with("/settings") and organizer_of(hunt, pat) == "pat"
  })
}

test "a handover that another overtakes on its way says why it's refused" {
  play(() => {
    (hunt, _, ann, _) = olgas_hunt()
    olga = hunt.organizer
    _ = invited("quinn", :organizer)
    olgas = hunt.tab(olga, "/settings")
    olgas.set_network(:late_request(5s))
    hand_over_by_form(olgas, "quinn@example.com")
    _ = hunt.hand_over(olga, to: "pat")
    olgas.set_network(:ok)
    wait(7s)
    expect olgas.screen().contains(not_the_organizer) and organizer_of(hunt, ann) == "pat"
  })
}

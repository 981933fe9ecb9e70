import calls { Edit, Seen }
import tasks
import test_tabs { css }
import server/scenarios { TestClient, anonymous, wait }
import ./account { joined, signed_in }
import ./hunts { spring }
import ./main { play }
import ./people { id_of, invited }
import ./pictures { png }
import ./scene { Scene, draft_hunt, march_hunt }
import ./schedule
import ./teams
import ./repair

with scenarios

const not_the_organizer = "Only this hunt's organizer can do that."
const not_a_colleague = "That isn't the address of an organizer or an admin who can sign in."
const own_address = "That's your own address."
const playing = "They're on a team in this hunt, and nobody can play in a hunt that they organize."

// Candle has a picture. Also returns Pat, who is an organizer too, Ann of the Owls, and Cy of the
// Foxes.
fn olgas_hunt() -> (Scene, TestClient, TestClient, TestClient) {
  (hunt, ann, _, cy) = march_hunt()
  hunt.olga.send(Server.pictures.set(hunt.hunt_id, hunt.id("Candle"), png()))
  (hunt, invited("pat", :organizer).0, ann, cy)
}

fn organizer_of(hunt: Scene, viewer: TestClient) -> Text {
  viewer.send(Server.hunts.one(hunt.hunt_id)).organizer
}

test "only the present organizer hands a hunt over, even once their role is lowered" {
  play(() => {
    (hunt, pat, ann, _) = olgas_hunt()
    ((ada, _), _) = (invited("ada", :admin), invited("quinn", :organizer))
    for other in [copy ada, pat, copy ann] {
      expect hunt.hand_over(other, to: "quinn") fails e and e.message == not_the_organizer
    }

    expect hunt.hand_over(ada, to: "ada") fails e and e.message == not_the_organizer
    ada.send(Server.people.set_role(id_of(ada, "olga"), :player))
    expect hunt.hand_over(hunt.olga, to: "olga") fails e and e.message == own_address
    expect hunt.hand_over(hunt.olga, to: "ada") == "ada"
    expect hunt.hand_over(hunt.olga, to: "quinn") fails e and e.message == not_the_organizer
    expect hunt.hand_over(ada, to: "olga") fails e and e.message == not_a_colleague
    expect organizer_of(hunt, ann) == "ada"

    ada.send(Server.people.set_role(id_of(ada, "olga"), :organizer))
    expect hunt.hand_over(ada, to: "olga") == "olga" and organizer_of(hunt, ann) == "olga"
  })
}

test "an address is matched just as it is when signing in" {
  play(() => {
    (hunt, (pat, _)) = (draft_hunt(), invited("pat", :organizer))
    for (email, is_pats) in [
      (" Pat@Example.com ", true),
      ("\tPAT@EXAMPLE.COM\r\n", true),
      ("\u{a0}pat@example.com", false),
      ("pat@example.com\u{200b}", false),
      ("p at@example.com", false),
      ("pat", false),
      ("", false),
    ] {
      signing_in = anonymous().post_call(Server.account.sign_in(email, "a-password"))
      giving = hunt.olga.post_call(Server.handover.give(hunt.hunt_id, email))
      expect (signing_in.status() == 200, giving.status() == 200) == (is_pats, is_pats)
      if is_pats {
        _ = hunt.hand_over(pat, to: "olga")
      } else {
        expect giving.contains(not_a_colleague)
      }
    }

    // The first admin's address came from a setting, and wasn't confirmed by mail.
    expect hunt.hand_over(hunt.olga, to: "admin") == "Admin"
  })
}

test "a hunt isn't handed to a colleague who is on one of its teams, until they're off it" {
  play(() => {
    (hunt, pat, _, _) = olgas_hunt()
    pat.send(Server.teams.join(hunt.hunt_id, hunt.code("Foxes")))
    foxes = hunt.team("Foxes")
    expect hunt.hand_over(hunt.olga, to: "pat") fails e and e.message == playing
    expect hunt.hand_over(hunt.olga, to: "ann") fails e and e.message == not_a_colleague
    expect hunt.team("Foxes") == foxes

    pat.send(Server.teams.leave(hunt.hunt_id, foxes.id))
    expect hunt.hand_over(hunt.olga, to: "pat") == "pat"
    expect pat.send(Server.teams.create(hunt.hunt_id, "Elks")) fails e
      and e.message == "You can't play in your own hunt."
    hunt.olga.send(Server.teams.create(hunt.hunt_id, "Elks"))
    expect hunt.hand_over(pat, to: "olga") fails e and e.message == playing
  })
}

test "of a handover and its colleague's joining a team that race, just one is taken" {
  play(() => {
    (hunt, pat, ann, _) = olgas_hunt()
    racers = [
      hunt.olga.new_call(Server.handover.give(hunt.hunt_id, "pat@example.com")),
      pat.new_call(Server.teams.join(hunt.hunt_id, hunt.code("Foxes"))),
    ]
    replies = simulate(only: [], () => tasks.map_index(2, i => racers[i].send()))
    if replies[0].status() == 200 {
      expect replies[1].contains("your own hunt") and organizer_of(hunt, ann) == "pat"
    } else {
      expect replies[0].contains(playing) and replies[1].status() == 200
      expect organizer_of(hunt, ann) == "olga"
    }
  })
}

test "of two handovers that race, just one is taken" with test_tabs {
  play(() => {
    (hunt, pat, ann, _) = olgas_hunt()
    (names, colleagues) = (["pat", "quinn"], [pat, invited("quinn", :organizer).0])
    racers = names.map(
      name => hunt.olga.new_call(Server.handover.give(hunt.hunt_id, "{name}@example.com"))
    )
    replies = simulate(only: [], () => tasks.map_index(2, i => racers[i].send()))
    (winner, loser) = if replies[0].status() == 200 { (0, 1) } else { (1, 0) }
    expect replies[winner].status() == 200 and replies[loser].contains(not_the_organizer)
    expect hunt.tab(ann).texts(css(".facts dd"))[3] == names[winner]
    expect hunt.tab(colleagues[winner], "/review").is_visible("There are no guesses here.")
    expect hunt.tab(colleagues[loser], "/review").is_visible(not_the_organizer)
  })
}

test "a hunt that has ended stays so, and its new organizer can repair it" {
  play(() => {
    (hunt, pat, _, cy) = olgas_hunt()
    _ = hunt.guess(cy, "Candle", "fire")
    sent_at = hunt.clue(cy, "Candle").attempts[0].sent_at
    wait(1h)
    hunt.olga.send(Server.schedule.end_now(hunt.hunt_id))
    _ = hunt.hand_over(hunt.olga, to: "pat")
    expect cy.send(Server.hunts.one(hunt.hunt_id)).phase is :ended
    pat.send(Server.repair.accept(hunt.hunt_id, hunt.id("Candle"), "fire"))
    expect hunt.table() == ["1 Foxes 1", "2 Owls 0"]
      and hunt.clue(cy, "Candle").solved_at == sent_at
  })
}

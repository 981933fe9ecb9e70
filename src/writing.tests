import test_tabs
import server/scenarios
import ./account { joined, signed_in }
import ./hunts { spring }
import ./main { play }
import ./scene { Scene, draft_hunt, published_hunt }

with scenarios, test_tabs

fn titles(hunt: Scene) -> List<Text> {
  hunt.olga.send(Server.writing.list(hunt.hunt_id)).map(clue => Text(clue.form.title))
}

test "a clue keeps its answers in order, and one spelling of each" {
  play(() => {
    var hunt = draft_hunt()
    hunt.write("Extra", "New York\n\n NYC \nnew-york\nBig Apple")
    expect hunt.written("Extra").answers.map(it => Text(it.text))
      == ["New York", "NYC", "Big Apple"]
    expect hunt.write("Empty", "?!") fails e and e.message.contains("one letter or digit")
    expect titles(hunt) == ["Anchor", "Bell", "Candle", "Vault", "Summit", "Extra"]
  })
}

test "a clue can't be made impossible to open" {
  play(() => {
    hunt = draft_hunt()
    expect hunt.set_gate("Vault", 3, ["Anchor", "Bell"]) fails e
      and e.message == "Choose a number from 1 to 2."
    expect hunt.set_gate("Vault", 2, ["Bell", "Bell"]) fails e and e.kind is :invalid
    expect hunt.set_gate("Vault", 1, ["Vault"]) fails e and e.message.contains("come before it")
    expect hunt.set_gate("Vault", 1, ["Summit"]) fails e and e.message.contains("come before it")
    expect hunt.delete("Bell") fails e and e.message.starts_with("This clue leads to “Vault”.")
    hunt.delete("Summit")
    expect titles(hunt) == ["Anchor", "Bell", "Candle", "Vault"]
  })
}

test "a clue can be moved, but not past one that it opens or is opened by" {
  play(() => {
    hunt = draft_hunt()
    hunt.olga.send(Server.writing.move(hunt.hunt_id, hunt.id("Anchor"), hunt.id("Vault")))
    hunt.olga.send(Server.writing.move(hunt.hunt_id, hunt.id("Candle"), hunt.id("Bell")))
    expect hunt.olga.send(Server.writing.move(hunt.hunt_id, hunt.id("Bell"), none)) fails e
      and e.message == "“Vault” has to come after the clues that open it."
    expect titles(hunt) == ["Candle", "Bell", "Anchor", "Vault", "Summit"]
  })
}

test "nobody else reads or writes a hunt's clues, not even an admin" {
  play(() => {
    hunt = published_hunt()
    (hunt_id, summit, form) = (hunt.hunt_id, hunt.id("Summit"), hunt.written("Summit").form)
    for other in [joined("ann"), signed_in("admin")] {
      expect other.send(Server.writing.list(hunt_id)) fails e and e.kind is :forbidden
      expect other.send(Server.writing.add(hunt_id, form, "x")) fails e and e.kind is :forbidden
      expect other.send(Server.writing.move(hunt_id, summit, none)) fails e and e.kind is :forbidden
      expect other.send(Server.writing.update(hunt_id, summit, Edit.of(form, form))) fails e
        and e.kind is :forbidden
      expect other.send(Server.writing.delete(hunt_id, summit, Seen.of(form))) fails e
        and e.kind is :forbidden
    }
  })
}

test "an organizer can't reach another's clue through a hunt of their own" {
  play(() => {
    (hunt, admin) = (draft_hunt(), signed_in("admin"))
    (own_id, form) = (admin.send(Server.hunts.create(spring)), hunt.written("Bell").form)
    expect admin.send(Server.writing.update(own_id, hunt.id("Bell"), Edit.of(form, form))) fails e
      and e.kind is :not_found
  })
}

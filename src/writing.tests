import test_tabs { css }
import server/scenarios { becomes_true }
import ./account { joined, signed_in }
import ./fixtures { spring }
import ./hunts
import ./main { play }
import ./scene { Scene, draft_hunt, pick, published_hunt, running_hunt }

with scenarios, test_tabs

fn titles(hunt: Scene) -> List<Text> {
  hunt.organizer.send(Server.writing.list(hunt.hunt_id)).map(clue => Text(clue.form.title))
}

test "a clue keeps its answers in order, and one spelling of each" {
  play(() => {
    var hunt = draft_hunt()
    hunt.write("Extra", "New York\n\n NYC \nnew-york\nBig Apple")
    expect hunt.written("Extra").answers.map(it => Text(it.text))
      == ["New York", "NYC", "Big Apple"]
    expect hunt.write("Empty", "?!") fails e and e.message.contains("one letter or digit")
    expect titles(hunt) == ["Anchor", "Bell", "Candle", "Vault", "Summit", "Extra"]
  })
}

test "a clue can't be made impossible to open" {
  play(() => {
    hunt = draft_hunt()
    expect hunt.set_gate("Vault", 3, ["Anchor", "Bell"]) fails e
      and e.message == "Choose a number from 1 to 2."
    expect hunt.set_gate("Vault", 2, ["Bell", "Bell"]) fails e and e.kind is :invalid
    expect hunt.set_gate("Vault", 1, ["Vault"]) fails e and e.message.contains("come before it")
    expect hunt.set_gate("Vault", 1, ["Summit"]) fails e and e.message.contains("come before it")
    expect hunt.delete("Bell") fails e and e.message.starts_with("This clue leads to “Vault”.")
    hunt.delete("Summit")
    expect titles(hunt) == ["Anchor", "Bell", "Candle", "Vault"]
  })
}

test "a clue can be moved, but not past one that it opens or is opened by" {
  play(() => {
    hunt = draft_hunt()
    hunt.organizer.send(Server.writing.move(hunt.hunt_id, hunt.id("Anchor"), hunt.id("Vault")))
    hunt.organizer.send(Server.writing.move(hunt.hunt_id, hunt.id("Candle"), hunt.id("Bell")))
    expect hunt.organizer.send(Server.writing.move(hunt.hunt_id, hunt.id("Bell"), none)) fails e
      and e.message == "“Vault” has to come after the clues that open it."
    expect titles(hunt) == ["Candle", "Bell", "Anchor", "Vault", "Summit"]
  })
}

test "nobody else reads or writes a hunt's clues, not even an admin" {
  play(() => {
    hunt = published_hunt()
    (hunt_id, summit, form) = (hunt.hunt_id, hunt.id("Summit"), hunt.written("Summit").form)
    for other in [joined("ann"), signed_in("admin")] {
      expect other.send(Server.writing.list(hunt_id)) fails e and e.kind is :forbidden
      expect other.send(Server.writing.add(hunt_id, form, "x")) fails e and e.kind is :forbidden
      expect other.send(Server.writing.move(hunt_id, summit, none)) fails e and e.kind is :forbidden
      expect other.send(Server.writing.update(hunt_id, summit, Edit.of(form, form))) fails e
        and e.kind is :forbidden
      expect other.send(Server.writing.delete(hunt_id, summit, Seen.of(form))) fails e
        and e.kind is :forbidden
    }
  })
}

test "an organizer can't reach another's clue through a hunt of their own" {
  play(() => {
    (hunt, admin) = (draft_hunt(), signed_in("admin"))
    (own_id, form) = (admin.send(Server.hunts.create(spring)), hunt.written("Bell").form)
    expect admin.send(Server.writing.update(own_id, hunt.id("Bell"), Edit.of(form, form))) fails e
      and e.kind is :not_found
  })
}

// ## Through the page

test "the list says what opens each clue, and what answers it" {
  play(() => {
    var hunt = draft_hunt()
    hunt.write("Either", "x", after: ["Bell", "Summit"])
    hunt.write("Both", "y", needed: 2, after: ["Bell", "Summit"])
    tab = hunt.tab(hunt.organizer, "/trail")
    expect tab.is_visible("7 clues")
    expect tab.texts(css(".gate"))[2..] == [
      "Open from the start",
      "Opens after any 2 of Anchor, Bell, and Candle",
      "Opens after Vault",
      "Opens after Bell or Summit",
      "Opens after Bell and Summit",
    ]
    expect tab.texts(css(".phrase"))[..4] == ["harbor", "harbour", "St. Paul's", "wick"]
  })
}

test "an organizer writes a clue that any two of three open, renames it and deletes it" {
  play(() => {
    hunt = draft_hunt()
    tab = hunt.tab(hunt.organizer, "/trail")
    tab.click("New clue")
    tab.type("Title", "Garden")
    tab.type("Clue", "What grows here?")
    tab.type("Accepted answers", "rose\nroses")
    pick(tab, ["Anchor", "Candle", "Summit"])
    tab.type("How many must be solved", "Any 2 of the 3")
    tab.click("Add clue")
    expect tab.texts(css(".gate"))[5] == "Opens after any 2 of Anchor, Candle, and Summit"

    tab.click(css(".trail a", text: "Garden"))
    tab.type("Title", "Orchard")
    tab.click("Save")
    expect hunt.written("Orchard").form.needed == 2 and hunt.written("Orchard").answers.size == 2
    tab.click("Delete this clue")
    tab.click("Delete it")
    expect tab.is_visible("5 clues")
  })
}

test "each of a new clue's answers has up to 100 characters, without the spaces around it" {
  play(() => {
    (hunt, _, _) = running_hunt()
    (tab, longest) = (hunt.tab(hunt.organizer, "/trail/new"), "x".repeat(100))
    (fields, typed) = (
      ["Title", "Clue", "Accepted answers"],
      ["Garden", "What grows here?", "rose\n{longest}x"[..]],
    )
    for at, field in fields { tab.type(field, typed[at]) }
    tab.click("Add clue")
    expect tab.is_visible("Keep each answer to 100 characters.") and hunt.clue_count() == 5
    for at, field in fields { expect tab.value(field) == typed[at] }

    tab.type("Accepted answers", "rose\n  {longest}  ")
    tab.click("Add clue")
    expect hunt.written("Garden").answers.map(it => Text(it.text)) == [Text("rose"), longest]
  })
}

test "an open editor says that its clue has been deleted, and so does a repair" {
  play(() => {
    (hunt, _, _) = running_hunt()
    hunt.delete("Summit")
    (first, second) = (hunt.editor("Vault"), hunt.editor("Vault"))
    second.click("Delete this clue")
    second.click("Delete it")
    expect becomes_true(3s, () => first.is_visible("That clue has been deleted."))
    expect hunt.accept("Vault", "silver") fails e and e.message == "That clue has been deleted."
  })
}

test "an edit doesn't overwrite one from another device unasked" {
  play(() => {
    hunt = draft_hunt()
    address = "/hunts/{hunt.hunt_id}/trail/{hunt.id("Bell")}"
    (laptop, phone) =
      (hunt.organizer.open_tab(address), hunt.organizer.open_tab(address, browser: "phone"))
    laptop.type("Title", "Chime")
    phone.type("Title", "Gong")
    laptop.click("Save")
    phone.click("Save")
    expect phone.has_text(css("body"), "This changed to “Chime” while you were editing")
    expect titles(hunt)[1] == "Chime"
  })
}

test "a clue is moved by its handle" {
  play(() => {
    hunt = draft_hunt()
    tab = hunt.tab(hunt.organizer, "/trail")
    tab.click(css(".trail li:first-child button"))
    tab.press("arrowdown")
    tab.press("enter")
    expect tab.texts(css(".trail h3"))[..3] == ["Bell", "Anchor", "Candle"]
    expect titles(hunt)[..3] == ["Bell", "Anchor", "Candle"]
  })
}

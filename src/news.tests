import test_tabs { css }
import server/scenarios { becomes_true, wait }
import ./account { joined }
import ./main { play }
import ./notes
import ./scene { running_hunt }

with scenarios, test_tabs

test "a team's news has its own solves and repairs, and hints on what it has opened" {
  play(() => {
    (hunt, ann, cy) = running_hunt()
    hunt.organizer.send(Server.notes.announce(hunt.hunt_id, "Good luck!"))
    hunt.organizer.send(Server.notes.add_hint(hunt.hunt_id, hunt.id("Vault"), "It glitters."))
    _ = (hunt.guess(ann, "Candle", "Flame"), hunt.guess(ann, "Anchor", "harbor"))
    wait(2h)
    hunt.accept("Candle", "flame")
    hunt.organizer.send(Server.notes.add_hint(hunt.hunt_id, hunt.id("Vault"), "It's Au."))

    news = hunt.tab(ann, "/clues").texts(css(".news p"))
    expect news[0] == "Vault: There's a new hint. It's Au."
    expect news[1].starts_with("Candle: Your guess “Flame” was accepted, as of Mar 1, 2027, 9:00")
    expect news[2..] == ["Anchor: ann solved it.", "Good luck!"]
    for other in [cy, joined("di")] {
      expect hunt.tab(other).texts(css(".news p")) == ["Good luck!"]
    }
  })
}

test "the organizer posts a hint and an announcement, and removes them" {
  play(() => {
    (hunt, ann, _) = running_hunt()
    (olga, anns) = (hunt.editor("Bell"), hunt.tab(ann, "/clues/{hunt.id("Bell")}"))
    olga.type("New hint", "Think of a dome.")
    olga.click("Post")
    expect becomes_true(3s, () => anns.texts(css(".hint")) == ["Hint: Think of a dome."])
    olga.click("Remove Think of a dome.")
    expect becomes_true(3s, () => anns.count(css(".hint")) == 0)

    olga.click("Overview")
    olga.type("Announcement", "Pizza at six.")
    olga.click("Announce")
    expect olga.texts(css(".news p")) == ["Pizza at six."]
    olga.click("Remove Pizza at six.")
    expect ann.send(Server.news.list(hunt.hunt_id)).is_empty()
  })
}

test "a clue takes each hint once, and one that's refused stays in the box" {
  play(() => {
    (hunt, _, _) = running_hunt()
    for title in ["Candle", "Anchor"] {
      olga = hunt.editor(title)
      olga.type("New hint", "Look up.")
      olga.click("Post")
      expect olga.value("New hint") == ""
      olga.type("New hint", "Look up.")
      olga.click("Post")
      expect olga.texts(css(".field-error")) == ["This clue already has that hint."]
      expect olga.value("New hint") == "Look up." and hunt.written(title).hints == ["Look up."]
    }
  })
}

test "a player can't post or remove either" {
  play(() => {
    (hunt, ann, _) = running_hunt()
    (hunt_id, bell) = (hunt.hunt_id, hunt.id("Bell"))
    hunt.organizer.send(Server.notes.announce(hunt_id, "Hello"))
    hunt.organizer.send(Server.notes.add_hint(hunt_id, bell, "Ding"))
    for call in [
      Server.notes.announce(hunt_id, "We win"),
      Server.notes.add_hint(hunt_id, bell, "Give up"),
      Server.notes.remove_announcement(hunt_id, ann.send(Server.news.list(hunt_id))[1].id),
      Server.notes.remove_hint(hunt_id, bell, hunt.clue(ann, "Bell").hints[0]),
    ] {
      expect ann.send(call) fails e and e.kind is :forbidden
    }
  })
}

// What players see and do on the page.
import calls { Edit }
import test_tabs { css }
import server/scenarios { becomes_true, wait }
import ./main { play }
import ./scene { published_hunt, running_hunt }
import ./writing { ClueForm }

with scenarios, test_tabs

test "the board counts and lists the team's clues" {
  play(() => {
    (hunt, ann, cy) = running_hunt()
    for (title, answer) in [("Anchor", "harbor"), ("Bell", "st pauls"), ("Candle", "wick")] {
      _ = hunt.guess(ann, title, answer)
    }

    (owls, foxes) = (hunt.tab(ann, "/clues"), hunt.tab(cy, "/clues"))
    expect owls.texts(css(".stats dd"))[..3] == ["1", "3", "1"]
    expect owls.texts(css("[aria-label='To solve'] h3")) == ["Vault"]
    expect owls.texts(css("[aria-label='Solved'] h3")) == ["Anchor", "Bell", "Candle"]
    expect foxes.texts(css(".stats dd"))[..3] == ["3", "0", "2"]
    expect not foxes.received_text().contains("Vault")
  })
}

test "a waiting player's clues appear when the hunt starts, and their guess box goes when it ends" {
  play(() => {
    hunt = published_hunt()
    tab = hunt.tab(hunt.captain("ann", "Owls"), "/clues")
    expect tab.has_text(css(".empty"), "will appear here on Mar 2, 2027")
    hunt.start()
    wait(4s)
    tab.click(css(".clue h3", text: "Bell"))
    expect tab.is_visible("The riddle of the Bell.") and tab.is_visible("Your guess")
    hunt.end()
    expect becomes_true(4s, () => not tab.is_visible("Your guess"))
  })
}

test "teammates see each other's guesses, and a solve leads on to what it opened" {
  play(() => {
    (hunt, ann, cy) = running_hunt()
    _ = (hunt.guess(ann, "Anchor", "harbor"), hunt.guess(cy, "Candle", "tallow"))
    screen = "/clues/{hunt.id("Candle")}"
    (anns, bos) = (hunt.tab(ann, screen), hunt.tab(hunt.teammate("bo", "Owls"), screen))
    anns.type("Your guess", "Flame")
    anns.click("Guess")
    expect anns.is_visible("That's not it. Keep trying!") and anns.value("Your guess") == ""

    for (text, reply) in [
      ("flame!", "ann has already tried that."),
      ("???", "An answer needs at least one letter or digit."),
      (
        "wick\u{378}",
        "That guess has a character that we don't recognize. Remove it and try again.",
      ),
      ("W I C K", "On to Vault"),
    ] {
      wait(1s)
      bos.type("Your guess", text)
      bos.click("Guess")
      expect bos.is_visible(reply)
    }

    expect becomes_true(
      3s,
      () => anns.texts(css(".attempts span")) == ["W I C K", "Right", "Flame", "Wrong"],
    )
    expect anns.texts(css(".attempts small")).map(it => Text(it.cut(',').0)) == ["bo", "ann"]

    _ = hunt.guess(ann, "Vault", "gold")
    expect becomes_true(3s, () => not bos.is_visible("On to Vault"))
  })
}

test "accents count, in Greek capitals too, and the page says so wherever it says what doesn't" {
  play(() => {
    var hunt = published_hunt()
    hunt.write("Street", "οδός")
    ann = hunt.captain("ann", "Owls")
    hunt.start()
    advice = "Capitals, spaces and punctuation don't matter, but accents do."
    expect hunt.tab(ann).is_visible(advice)
    expect hunt.tab(ann, "/clues/{hunt.id("Street")}").is_visible(advice)
    expect hunt.tab(hunt.organizer, "/trail/new").is_visible("Put one on each line. {advice}")
    expect hunt.guess(ann, "Street", "ΟΔΟΣ") is :wrong
    expect hunt.guess(ann, "Street", "ΟΔΌΣ") is :right
  })
}

test "a guess gets its verdict once, whatever the network does" {
  play(() => {
    (hunt, ann, _) = running_hunt()
    tab = hunt.tab(ann, "/clues/{hunt.id("Candle")}")
    tab.type("Your guess", "flame")
    tab.set_network(each(:lost_request(1), :lost_reply(1), :repeat(5s)))
    tab.click("Guess")
    wait(45s)
    expect tab.is_visible("That's not it. Keep trying!") and tab.count(css(".attempts li")) == 1
  })
}

test "a team is told that a clue was reworded only if it had already opened it" {
  play(() => {
    (hunt, ann, _) = running_hunt()
    was = hunt.written("Bell").form
    rewording = Edit.of(was, ClueForm { ..was, text: "Ding?" })
    _ = hunt.organizer.send(Server.writing.update(hunt.hunt_id, hunt.id("Bell"), rewording))
    tab = hunt.tab(ann, "/clues/{hunt.id("Bell")}")
    expect tab.is_visible("Ding?")
      and tab.has_text(css(".riddle"), "The organizer changed this clue")
    expect hunt.clue(hunt.captain("di", "Elks"), "Bell").revised_at is none
  })
}

test "a team's map has only what it has opened, and the organizer's has everything" {
  play(() => {
    (hunt, ann, _) = running_hunt()
    _ = (hunt.guess(ann, "Anchor", "harbor"), hunt.guess(ann, "Candle", "wick"))
    (anns, olgas) = (hunt.tab(ann, "/clues"), hunt.tab(hunt.organizer, "/trail"))
    expect anns.texts(css(".stop-title")) == ["Anchor", "Bell", "Candle", "Vault"]
    expect anns.texts(css(".stop-note")) == ["Solved", "To solve", "Solved", "To solve"]
    expect anns.count(css(".way")) == 3 and anns.count(css(".way.walked")) == 2
    expect olgas.texts(css(".stop-note"))[2..] == ["Start", "Needs 2 of 3", "Needs 1 of 1"]
    expect anns.bounding_box("Vault on the map").width > 100.0
    anns.click("Vault on the map")
    expect anns.is_visible("The riddle of the Vault.")
  })
}

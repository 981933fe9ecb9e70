import test_tabs
import server/scenarios { wait }
import ./board
import ./main { play }
import ./scene { published_hunt }

with scenarios, test_tabs

test "the first clues open at the start, and at once for a team that comes late" {
  play(() => {
    hunt = published_hunt()
    ann = hunt.captain("ann", "Owls")
    hunt.set_gate("Bell", 1, [])
    expect hunt.open_titles(ann).is_empty()
    wait(24h)
    expect hunt.open_titles(ann) == ["Anchor", "Bell", "Candle"]
    expect hunt.open_titles(hunt.captain("cy", "Foxes")) == ["Anchor", "Bell", "Candle"]
  })
}

test "a clue stays open when its gate is tightened, even if the team never looked" {
  play(() => {
    hunt = published_hunt()
    ann = hunt.captain("ann", "Owls")
    hunt.start()
    hunt.set_gate("Candle", 2, ["Anchor", "Bell"])
    expect hunt.open_titles(ann) == ["Anchor", "Bell", "Candle"]
    expect hunt.open_titles(hunt.captain("cy", "Foxes")) == ["Anchor", "Bell"]
  })
}

test "an open clue doesn't name a locked one that also leads to it" {
  play(() => {
    hunt = published_hunt()
    hunt.set_gate("Summit", 1, ["Candle", "Vault"])
    ann = hunt.captain("ann", "Owls")
    hunt.start()
    _ = hunt.guess(ann, "Candle", "wick")
    expect ann.send(Server.board.cards(hunt.hunt_id))[3].sources == [hunt.id("Candle")]
  })
}

test "a clue that's added or loosened midway opens at once, and then can't be deleted" {
  play(() => {
    var hunt = published_hunt()
    ann = hunt.captain("ann", "Owls")
    hunt.start()
    hunt.write("Bonus", "extra")
    expect hunt.open_titles(ann) == ["Anchor", "Bell", "Candle", "Bonus"]
    hunt.set_gate("Summit", 1, [])
    expect hunt.open_titles(ann) == ["Anchor", "Bell", "Candle", "Summit", "Bonus"]
    expect hunt.delete("Bonus") fails e and e.message.starts_with("A team has opened this clue")
  })
}

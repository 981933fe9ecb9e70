import test_tabs { css }
import server/scenarios { anonymous, becomes_true }
import ./account { joined }
import ./fixtures { png }
import ./main { play }
import ./scene { running_hunt }

with scenarios, test_tabs

test "a picture is only sent to those who may read its clue, and without its name" {
  play(() => {
    (hunt, ann, cy) = running_hunt()
    hunt.organizer.send(Server.pictures.set(hunt.hunt_id, hunt.id("Vault"), png()))
    _ = (hunt.guess(ann, "Anchor", "harbor"), hunt.guess(ann, "Candle", "wick"))
    address = "/pictures/{hunt.hunt_id}/{hunt.id("Vault")}"
    people = [copy hunt.organizer, copy ann, cy, joined("mal"), anonymous()]
    expect people.map(person => Int(person.get(address).status())) == [200, 200, 404, 403, 401]
    expect not ann.get(address).header("content-disposition").contains("gold")
  })
}

test "only the organizer sets or removes one, and it has to be a picture" {
  play(() => {
    (hunt, ann, _) = running_hunt()
    (hunt_id, bell) = (hunt.hunt_id, hunt.id("Bell"))
    expect ann.send(Server.pictures.set(hunt_id, bell, png())) fails e and e.kind is :forbidden
    expect ann.send(Server.pictures.remove(hunt_id, bell)) fails e and e.kind is :forbidden
    var script = png()
    script.bytes = "<script>".bytes
    expect hunt.organizer.send(Server.pictures.set(hunt_id, bell, script)) fails e
      and e.message.starts_with("Choose a PNG")
  })
}

test "a picture that's dropped on the editor appears for a team that has the clue open" {
  play(() => {
    (hunt, ann, _) = running_hunt()
    (olga, anns) = (hunt.editor("Bell"), hunt.tab(ann, "/clues/{hunt.id("Bell")}"))
    olga.add_file("dome.png", "image/png", png().bytes)
    olga.drop_files(css(".drop-zone"), ["dome.png"])
    expect becomes_true(5s, () => anns.count(css(".riddle img")) == 1)
    expect ann.get(anns.attribute(css(".riddle img"), "src") else "/missing").header("content-type")
      == "image/png"
    olga.click("Remove the picture")
    expect becomes_true(5s, () => anns.count(css(".riddle img")) == 0)
  })
}

import tasks
import test_tabs { css }
import server/scenarios { kill, start }
import ./account { signed_in }
import ./main { play }
import ./scene { march_hunt }
import ./schedule

with scenarios, test_tabs

const already_answered = "That request has already been answered."

test "the organizer replies once, and the team reads that at the clue and in its news" {
  play(() => {
    (hunt, ann, bo, cy) = march_hunt()
    id = hunt.ask(ann, "Candle", "Is it part of the candle?")
    hunt.reply("Owls", "Candle", id, "Look inside it.")
    for _ in 0..2 {
      expect hunt.reply("Owls", "Candle", id, is_free: true) fails e
        and e.message == already_answered
      expect hunt.help(bo, "Candle").requests.map(it => (it.player, it.question, it.reply?.text))
        == [("ann", "Is it part of the candle?", "Look inside it.")]
      expect hunt.tab(bo).texts(css(".news p"))
        == ["Candle: The organizer replied to your team. Look inside it."]
      expect hunt.tab(cy).is_visible("There's no news yet.")
      expect (hunt.left(bo), hunt.left(cy)) == (1, 2)
      kill()
      start([])
    }
  })
}

test "neither a rival nor another admin can answer or withdraw a request, or tell that it's there" {
  play(() => {
    (hunt, ann, bo, cy) = march_hunt()
    (hunt_id, owls, candle) = (hunt.hunt_id, hunt.team("Owls").id, hunt.id("Candle"))
    ids = [hunt.ask(ann, "Candle"), "no-such-request"]
    admin = signed_in("admin")
    for other in [copy cy, copy admin, copy hunt.olga] {
      replies = ids.map(id => other.post_call(Server.help.withdraw(hunt_id, candle, id)))
      expect replies.all(it => it.status() >= 400 and it.body == replies[0].body)
    }

    for other in [copy cy, copy admin, copy bo] {
      for id in ids {
        expect other.send(Server.help_desk.reply(hunt_id, owls, candle, id, "No.", false)) fails e
          and e.kind is :forbidden
      }
    }

    expect hunt.help(admin, "Candle") fails e and e.kind is :forbidden
    expect hunt.help(cy, "Candle").requests.is_empty()
    expect hunt.help(ann, "Candle").requests.map(it => it.fate) == [:waiting]
  })
}

test "a reply is refused once its request has gone or closed, and an answered one stays used" {
  play(() => {
    (hunt, ann, bo, _) = march_hunt()
    withdrawn = hunt.ask(ann, "Candle")
    hunt.withdraw(bo, "Candle", withdrawn)
    closed = hunt.ask(ann, "Candle")
    expect hunt.reply("Owls", "Candle", withdrawn) fails e
      and e.message == "That request has been withdrawn."
    _ = hunt.guess(bo, "Candle", "wick")
    expect hunt.reply("Owls", "Candle", closed) fails e
      and e.message == "That request closed when the team solved the clue."

    answered = hunt.ask(ann, "Map")
    hunt.reply("Owls", "Map", answered)
    expect hunt.withdraw(bo, "Map", answered) fails e and e.message == already_answered
    _ = hunt.guess(bo, "Map", "north")
    expect hunt.left(ann) == 1
  })
}

test "a free reply gives the request back, and one that waits at the end can still be dealt with" {
  play(() => {
    (hunt, ann, _, cy) = march_hunt()
    (anns, cys) = (hunt.ask(ann, "Candle"), hunt.ask(cy, "Candle"))
    hunt.olga.send(Server.schedule.end_now(hunt.hunt_id))
    hunt.reply("Owls", "Candle", anns, is_free: true)
    hunt.withdraw(cy, "Candle", cys)
    expect hunt.help(ann, "Candle").requests.map(it => it.fate) == [:free]
    expect (hunt.left(ann), hunt.left(cy)) == (2, 2)
  })
}

test "of a reply and a withdrawal that race, just one is taken" {
  play(() => {
    (hunt, ann, bo, _) = march_hunt()
    (hunt_id, owls, candle) = (hunt.hunt_id, hunt.team("Owls").id, hunt.id("Candle"))
    id = hunt.ask(ann, "Candle")
    racers = [
      hunt.olga.new_call(Server.help_desk.reply(hunt_id, owls, candle, id, "No.", false)),
      bo.new_call(Server.help.withdraw(hunt_id, candle, id)),
    ]
    replies = simulate(only: [], () => tasks.map_index(2, i => racers[i].send()))
    if replies[0].status() == 200 {
      expect replies[1].contains(already_answered) and hunt.left(ann) == 1
    } else {
      expect replies[0].contains("withdrawn") and replies[1].status() == 200 and hunt.left(ann) == 2
    }
  })
}

import tasks
import test_tabs { css }
import server/scenarios { becomes_true, wait }
import ./account { signed_in }
import ./main { play }
import ./sample
import ./scene { restart, running_hunt }

with scenarios, test_tabs

const already_answered = "That request has already been answered."

test "the organizer replies once, and the team reads that at the clue and in its news" {
  play(() => {
    (hunt, ann, cy) = running_hunt()
    bo = hunt.teammate("bo", "Owls")
    id = hunt.ask(ann, "Candle", "Is it part of the candle?")
    hunt.reply("Owls", "Candle", id, "Look inside it.")
    for _ in 0..2 {
      expect hunt.reply("Owls", "Candle", id, is_free: true) fails e
        and e.message == already_answered
      expect hunt.help(bo, "Candle").requests.map(it => (it.player, it.question, it.reply?.text))
        == [("ann", "Is it part of the candle?", "Look inside it.")]
      expect hunt.tab(bo).texts(css(".news p"))
        == ["Candle: The organizer replied to your team. Look inside it."]
      expect hunt.tab(cy).is_visible("There's no news yet.")
      expect (hunt.left(bo), hunt.left(cy)) == (1, 2)
      restart()
    }
  })
}

test "neither a rival nor another admin can read, answer or withdraw a request" {
  play(() => {
    (hunt, ann, cy) = running_hunt()
    bo = hunt.teammate("bo", "Owls")
    (hunt_id, owls, candle) = (hunt.hunt_id, hunt.team("Owls").id, hunt.id("Candle"))
    ids = [hunt.ask(ann, "Candle"), "no-such-request"]
    admin = signed_in("admin")
    for other in [copy cy, copy admin, copy hunt.organizer] {
      replies = ids.map(id => other.post_call(Server.help.withdraw(hunt_id, candle, id)))
      expect replies.all(it => it.status() >= 400 and it.body == replies[0].body)
    }

    for other in [copy cy, copy admin, copy bo] {
      for reply in [
        other.post_call(Server.help_desk.list(hunt_id, :waiting, 1)),
        other.post_call(Server.help_desk.waiting_count(hunt_id)),
        other.post_call(Server.help_desk.guesses(hunt_id, owls, candle)),
      ] {
        expect reply.status() == 403
      }

      for id in ids {
        expect other.send(Server.help_desk.reply(hunt_id, owls, candle, id, "No.", false)) fails e
          and e.kind is :forbidden
      }
    }

    // Nor does a hunt of the admin's own open a way in.
    own_id = admin.send(Server.sample.load())
    expect admin.send(Server.help_desk.guesses(own_id, owls, candle)) fails e
      and e.kind is :not_found
    expect admin.send(Server.help_desk.reply(own_id, owls, candle, ids[0], "No.", false)) fails e
      and e.kind is :not_found
    expect hunt.help(admin, "Candle") fails e and e.kind is :forbidden
    expect hunt.help(cy, "Candle").requests.is_empty()
    expect hunt.help(ann, "Candle").requests.map(it => it.fate) == [:waiting]
  })
}

test "a reply is refused once its request has gone or closed, and an answered one stays used" {
  play(() => {
    (hunt, ann, _) = running_hunt()
    bo = hunt.teammate("bo", "Owls")
    withdrawn = hunt.ask(ann, "Candle")
    hunt.withdraw(bo, "Candle", withdrawn)
    closed = hunt.ask(ann, "Candle")
    expect hunt.reply("Owls", "Candle", withdrawn) fails e
      and e.message == "That request has been withdrawn."
    _ = hunt.guess(bo, "Candle", "wick")
    expect hunt.reply("Owls", "Candle", closed) fails e
      and e.message == "That request closed when the team solved the clue."

    answered = hunt.ask(ann, "Anchor")
    hunt.reply("Owls", "Anchor", answered)
    expect hunt.withdraw(bo, "Anchor", answered) fails e and e.message == already_answered
    _ = hunt.guess(bo, "Anchor", "harbor")
    expect hunt.left(ann) == 1
  })
}

test "a free reply gives the request back, and one that waits at the end can still be dealt with" {
  play(() => {
    (hunt, ann, cy) = running_hunt()
    (anns, cys) = (hunt.ask(ann, "Candle"), hunt.ask(cy, "Candle"))
    hunt.end()
    hunt.reply("Owls", "Candle", anns, is_free: true)
    hunt.withdraw(cy, "Candle", cys)
    expect hunt.help(ann, "Candle").requests.map(it => it.fate) == [:free]
    expect (hunt.left(ann), hunt.left(cy)) == (2, 2)
  })
}

test "of a reply and a withdrawal that race, just one is taken" {
  play(() => {
    (hunt, ann, _) = running_hunt()
    bo = hunt.teammate("bo", "Owls")
    (hunt_id, owls, candle) = (hunt.hunt_id, hunt.team("Owls").id, hunt.id("Candle"))
    id = hunt.ask(ann, "Candle")
    racers = [
      hunt.organizer.new_call(Server.help_desk.reply(hunt_id, owls, candle, id, "No.", false)),
      bo.new_call(Server.help.withdraw(hunt_id, candle, id)),
    ]
    replies = simulate(only: [], () => tasks.map_index(2, i => racers[i].send()))
    if replies[0].status() == 200 {
      expect replies[1].contains(already_answered) and hunt.left(ann) == 1
    } else {
      expect replies[0].contains("withdrawn") and replies[1].status() == 200 and hunt.left(ann) == 2
    }
  })
}

// ## Through the page

const waiting_badge = ".sections .badge"

test "the organizer sees a question with what's needed to answer it, and replies" {
  play(() => {
    (hunt, ann, cy) = running_hunt()
    bo = hunt.teammate("bo", "Owls")
    _ = (hunt.guess(bo, "Candle", "wax"), hunt.guess(cy, "Candle", "flame"))
    _ = hunt.guess(bo, "Anchor", "port")
    (olga, cys) = (hunt.tab(hunt.organizer), hunt.tab(cy, "/clues/{hunt.id("Candle")}"))
    unchanged = cys.screen()
    expect olga.count(css(waiting_badge)) == 0
    _ = hunt.ask(ann, "Candle", "Is it part of the candle?")
    expect becomes_true(3s, () => olga.texts(css(waiting_badge)) == ["1 waiting"])

    olga.click(css(".sections a[href$=help]"))
    expect olga.texts(css(".case h3, .case .question, .case .phrase"))
      == ["Owls, at Candle", "Is it part of the candle?", "wick", "wax"]
    olga.type("Reply to Owls at Candle", "Look inside it.")
    olga.click("Send reply")
    expect olga.is_visible("No questions are waiting.") and olga.count(css(waiting_badge)) == 0
    expect hunt.left(ann) == 1

    _ = hunt.ask(bo, "Candle", "Inside what?")
    wait(2s)
    expect olga.texts(css(".case .earlier p")) == ["Is it part of the candle?", "Look inside it."]
    olga.type("Reply to Owls at Candle", "The candle.")
    olga.click("Free: give the request back")
    olga.click("Send reply")
    expect hunt.left(ann) == 1

    olga.click("Finished")
    expect olga.texts(css(".case > div > .exchange .badge")) == ["Answered for free", "Answered"]
    expect olga.count(css(".earlier")) == 1 and not olga.is_visible("Send reply")
    expect cys.screen() == unchanged and not cys.received_text().contains("nside")
  })
}

test "the waiting requests come oldest first, ten to a page, and a closed one is finished" {
  play(() => {
    (hunt, ann, cy) = running_hunt()
    players = [cy, copy ann] + [3, 2, 1, 0].map(n => hunt.captain("player-{n}", "Team {n}"))
    for title in ["Anchor", "Candle"] {
      for at, player in players { _ = hunt.ask(player, title, "{title} {at}") }
    }

    _ = hunt.guess(ann, "Anchor", "harbor")
    olga = hunt.tab(hunt.organizer, "/help")
    expect olga.texts(css(waiting_badge)) == ["11 waiting"]
    expect olga.texts(css(".question")).join(",")
      == "Anchor 0,Anchor 2,Anchor 3,Anchor 4,Anchor 5,Candle 0,Candle 1,Candle 2,Candle 3,Candle 4"
    olga.click(css("nav button", text: "2"))
    expect olga.texts(css(".question")) == ["Candle 5"]
    olga.type("Reply to Team 0 at Candle", "Hm.")
    olga.click("Send reply")
    expect olga.count(css(".question")) == 10
    _ = hunt.ask(hunt.captain("di", "Elks"), "Anchor")
    wait(2s)
    expect olga.texts(css(".question"))[0] == "Anchor 0"
    olga.click("Finished")
    expect olga.texts(css(".question")) == ["Candle 5", "Anchor 1"]
  })
}

test "a long list of guesses shows the latest 20, and the rest on request" {
  play(() => {
    (hunt, ann, _) = running_hunt()
    for number in 1..=21 {
      _ = hunt.guess(ann, "Candle", "{number}")
      scenarios.move_clock(1m)
    }

    _ = hunt.ask(ann, "Candle")
    (olga, guesses) = (hunt.tab(hunt.organizer, "/help"), css(".attempts .phrase"))
    expect olga.texts(guesses) == List.filled_by(20, at => "{21 - at}")
    olga.click("Show all 21 guesses")
    expect olga.texts(guesses) == List.filled_by(21, at => "{21 - at}")
  })
}

test "the organizer is told why, if a request goes while the reply is on its way" {
  play(() => {
    (hunt, ann, _) = running_hunt()
    id = hunt.ask(ann, "Candle")
    olga = hunt.tab(hunt.organizer, "/help")
    olga.type("Reply to Owls at Candle", "Look inside it.")
    olga.set_network(:late_request(5s))
    olga.click("Send reply")
    hunt.withdraw(ann, "Candle", id)
    olga.set_network(:ok)
    wait(7s)
    expect olga.screen().contains("That request has been withdrawn.")
  })
}

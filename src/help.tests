import calls { CallError }
import json
import tasks
import test_tabs { css }
import server/backend { fake_user }
import server/saved_state
import server/scenarios { TestClient, becomes_true, wait }
import ./fixtures { answered, small_state, spring }
import ./help_desk
import ./main { play }
import ./scene { Scene, running_hunt, skip_to }
import ./schedule
import ./teams

with scenarios, test_tabs

fn fates(hunt: Scene, player: TestClient, title: Str) -> List<Fate> {
  hunt.help(player, title).requests.map(it => it.fate)
}

test "a question uses one of the team's requests, and every team gets more each week" {
  play(() => {
    (hunt, ann, cy) = running_hunt()
    bo = hunt.teammate("bo", "Owls")
    at_candle = hunt.ask(ann, "Candle")
    expect hunt.left(bo) == 1
    expect hunt.ask(bo, "Candle") fails e
      and e.message == "Your team already has a question waiting at this clue."
    at_map = hunt.ask(bo, "Anchor")
    expect (hunt.left(ann), hunt.left(cy)) == (0, 2)
    hunt.reply("Owls", "Candle", at_candle)
    hunt.reply("Owls", "Anchor", at_map)
    expect hunt.ask(ann, "Candle") fails e and e.message == "Your team has no help requests left."

    skip_to(hunt.day(9))
    expect (hunt.left(cy), hunt.left(hunt.captain("di", "Elks"))) == (4, 4)
    expect hunt.help(cy, "Anchor").more_at == hunt.day(15)
    skip_to(hunt.day(29))
    expect hunt.help(cy, "Anchor") == ClueHelp { requests: [], left: 10, more_at: none }
  })
}

// A scene's calls take time, so this asks at the bell directly.
fn ask_at(edit db: State, now: Moment) {
  var tx = saved_state.fake_tx("ann", now, 0)
  ask(fake_user("ann"), edit db, edit tx, "hunt", "bell", "Help?")
}

const second_week = spring.starts + 168h

// The hunt allows two requests a week, and the Owls have used the first week's.
fn with_a_week_used_up() -> State {
  var db = small_state()
  _ = db.hunts.update("hunt", hunt => { hunt.details = spring })
  for id in ["1", "2"] {
    db.requests.insert(("hunt", "owls", "bell", id), answered(spring.starts))
  }

  db
}

test "the next week's requests come to the millisecond" {
  var db = with_a_week_used_up()
  expect ask_at(edit db, second_week - 1ms) fails CallError(e)
    and e.message == "Your team has no help requests left."
  ask_at(edit db, second_week)
  expect at_clue(fake_user("ann"), db, second_week, "hunt", "bell").left == 1
}

test "a question needs a clue that's open and unsolved, and a hunt that's under way" {
  play(() => {
    (hunt, ann, cy) = running_hunt()
    replies = [hunt.id("Vault"), "no-such-clue"].map(
      id => ann.post_call(Server.help.ask(hunt.hunt_id, id, "Help?"))
    )
    expect replies.all(it => it.status() == 404 and it.body == replies[0].body)
    _ = hunt.guess(ann, "Anchor", "harbor")
    expect hunt.ask(ann, "Anchor") fails e
      and e.message == "Your team has already solved this clue."
    expect hunt.ask(hunt.organizer, "Candle") fails e and e.kind is :forbidden

    hunt.end()
    expect hunt.ask(cy, "Candle") fails e
      and e.message == "The hunt has ended, so it's taking no more questions."
    expect (hunt.left(ann), hunt.left(cy)) == (2, 2)
  })
}

test "a question has up to 1,000 characters, and isn't blank" {
  play(() => {
    (hunt, ann, _) = running_hunt()
    for question in ["", " \n", "\u{a0}\u{200b}", "é".repeat(1_001)] {
      body = json.fill(
        `{"hunt_id": ?, "clue_id": ?, "question": ?}`,
        hunt.hunt_id,
        hunt.id("Candle"),
        question,
      )

      expect ann.post("/_calls/help/ask", body).contains("in up to 1,000 characters.")
    }

    expect hunt.left(ann) == 2
    _ = hunt.ask(ann, "Candle", "é".repeat(1_000))
    expect hunt.help(ann, "Candle").requests[0].question == "é".repeat(1_000)
  })
}

test "no question is taken at 0 a week" {
  play(() => {
    (hunt, ann, _) = running_hunt()
    hunt.allow_help(0)
    expect hunt.ask(ann, "Candle") fails e and e.message == "This hunt doesn't offer help."
  })
}

test "a request that's withdrawn disappears, one that's overtaken closes, and both come back" {
  play(() => {
    (hunt, ann, _) = running_hunt()
    bo = hunt.teammate("bo", "Owls")
    first = hunt.ask(ann, "Candle")
    hunt.withdraw(bo, "Candle", first)
    expect hunt.left(ann) == 2 and fates(hunt, ann, "Candle").is_empty()

    second = hunt.ask(ann, "Candle")
    expect hunt.withdraw(bo, "Candle", first) fails e
      and e.message == "That request has been withdrawn."
    _ = hunt.guess(bo, "Candle", "wick")
    expect hunt.left(ann) == 2 and fates(hunt, ann, "Candle") == [:closed]
    expect hunt.withdraw(bo, "Candle", second) fails e
      and e.message == "That request closed when the team solved the clue."
  })
}

test "two teammates race for the last request, or to ask at one clue, and one is taken" {
  (help_per_week, bos_clue) = each((1, "Anchor"), (2, "Candle"))
  play(() => {
    (hunt, ann, _) = running_hunt()
    bo = hunt.teammate("bo", "Owls")
    hunt.allow_help(help_per_week)
    asks = [
      ann.new_call(Server.help.ask(hunt.hunt_id, hunt.id("Candle"), "Help?")),
      bo.new_call(Server.help.ask(hunt.hunt_id, hunt.id(bos_clue), "Help!")),
    ]
    replies = simulate(only: [], () => tasks.map_index(2, i => asks[i].send()))
    expect replies.count(reply => reply.status() == 200) == 1
    expect replies.count(reply => reply.contains("Your team ")) == 1
    expect hunt.left(ann) == help_per_week - 1
  })
}

test "a request belongs to its team, which nobody leaves and which stays" {
  play(() => {
    (hunt, ann, cy) = running_hunt()
    bo = hunt.teammate("bo", "Owls")
    (hunt_id, owls) = (hunt.hunt_id, hunt.team("Owls"))
    _ = hunt.ask(ann, "Candle", "Is it wax?")
    expect not bo.send(Server.teams.list(hunt_id))[0].may_leave
    expect bo.send(Server.teams.leave(hunt_id, owls.id)) fails e
      and e.message == "Your team has asked for help, so only the organizer can take you off it."
    hunt.organizer.send(Server.teams.remove_player(hunt_id, owls.id, owls.players[1].id))
    expect hunt.help(bo, "Candle") fails e and e.kind is :forbidden
    expect hunt.help(hunt.teammate("di", "Owls"), "Candle").requests[0].question == "Is it wax?"

    for player in hunt.team("Owls").players {
      hunt.organizer.send(Server.teams.remove_player(hunt_id, owls.id, player.id))
    }

    expect hunt.team("Owls").players.is_empty()
    waiting = hunt.organizer.send(Server.help_desk.list(hunt_id, :waiting, 1)).cases
    expect waiting.map(it => (it.team, it.request.question)) == [("Owls", "Is it wax?")]
    expect fates(hunt, hunt.teammate("ed", "Owls"), "Candle") == [:waiting]

    hunt.withdraw(cy, "Anchor", hunt.ask(cy, "Anchor"))
    hunt.leave(cy, "Foxes")
    expect hunt.table() == ["1 Owls 0"]
  })
}

// ## Changing the allowance

test "a new number applies to all the weeks so far, unless a team has used more" {
  play(() => {
    (hunt, ann, cy) = running_hunt()
    skip_to(hunt.day(9))
    for _ in 0..3 { hunt.reply("Owls", "Candle", hunt.ask(ann, "Candle")) }
    olga = hunt.tab(hunt.organizer, "/settings")
    olga.type("Help requests a week", "1")
    olga.click("Save")
    expect olga.is_visible("A team has already used more requests than that would allow.")
    expect (hunt.left(ann), hunt.left(cy)) == (1, 4)
    hunt.allow_help(3)
    expect (hunt.left(ann), hunt.left(cy)) == (3, 6)
    hunt.allow_help(2)
    expect (hunt.left(ann), hunt.left(cy)) == (1, 4)
  })
}

test "a hunt that had no help can be given some in its second week" {
  play(() => {
    (hunt, ann, cy) = running_hunt()
    hunt.allow_help(0)
    skip_to(hunt.day(9))
    hunt.allow_help(2)
    expect (hunt.left(ann), hunt.left(cy)) == (4, 4)
  })
}

test "ending a hunt just as a week begins takes back no request that has been used" {
  var db = with_a_week_used_up()
  (has_asked, ends, left) = each((false, second_week, 0), (true, second_week + 1ms, 1))
  if has_asked { ask_at(edit db, second_week) }
  var tx = saved_state.fake_tx("olga", second_week, 0)
  schedule.end_now(fake_user("olga"), edit db, edit tx, "hunt")
  expect db.hunts.get("hunt")?.details.ends == ends
  expect at_clue(fake_user("ann"), db, second_week + 24h, "hunt", "bell").left == left
}

test "a team that has used a later week's requests has none if the clock is set back" {
  play(() => {
    (hunt, ann, _) = running_hunt()
    skip_to(hunt.day(8))
    for _ in 0..3 { hunt.reply("Owls", "Candle", hunt.ask(ann, "Candle")) }
    skip_to(hunt.day(7))
    expect hunt.left(ann) == 0
    expect hunt.ask(ann, "Anchor") fails e and e.message == "Your team has no help requests left."
  })
}

// ## Through the page

const shown_parts = ".exchange .badge, .exchange p"

test "a clue's screen shows the team's questions, and keeps one that's refused" {
  play(() => {
    (hunt, ann, _) = running_hunt()
    bo = hunt.teammate("bo", "Owls")
    hunt.reply("Owls", "Anchor", hunt.ask(bo, "Anchor"))
    tab = hunt.tab(ann, "/clues/{hunt.id("Candle")}")
    expect tab.has_text(
      css(".allowance"),
      "has 1 help request left. More come on Mar 8, 2027, 9:00",
    )
    for question in [Text(" "), "x".repeat(1_001)] {
      tab.type("Your question", question)
      tab.click("Ask for help")
      expect tab.is_visible("Write something, in up to 1,000 characters.")
      expect tab.value("Your question") == question
    }

    tab.type("Your question", "Is it wax?")
    tab.click("Ask for help")
    expect tab.texts(css(shown_parts)) == ["Waiting", "Is it wax?"]
    expect tab.has_text(css(".exchange small"), "ann, ") and tab.value("Your question") == ""
    hunt.reply("Owls", "Candle", hunt.help(bo, "Candle").requests[0].id, "No.")
    expect becomes_true(3s, () => tab.texts(css(shown_parts)) == ["Answered", "Is it wax?", "No."])

    skip_to(hunt.day(8) - 10s)
    tab.type("Your question", "Is it smoke?")
    tab.click("Ask for help")
    expect tab.is_visible("Your team has no help requests left.")
    expect tab.value("Your question") == "Is it smoke?"
    wait(13s)
    expect tab.has_text(css(".allowance"), "has 2 help requests left. More come on Mar 15")
    tab.click("Ask for help")
    expect tab.has_text(css(".allowance"), "has 1 help request left.")

    skip_to(hunt.day(29))
    tab.reload()
    expect tab.texts(css(".allowance")) == ["Your team has 7 help requests left."]
  })
}

test "a teammate withdraws a question, and a solve closes one" {
  play(() => {
    (hunt, ann, _) = running_hunt()
    bo = hunt.teammate("bo", "Owls")
    _ = hunt.ask(ann, "Candle")
    tab = hunt.tab(bo, "/clues/{hunt.id("Candle")}")
    tab.click("Withdraw")
    tab.click("Withdraw it")
    expect tab.count(css(".exchange")) == 0 and tab.has_text(css(".allowance"), "has 2 help")

    _ = hunt.ask(ann, "Candle")
    tab.type("Your guess", "wick")
    tab.click("Guess")
    expect tab.texts(css(shown_parts)) == ["Closed by the solve, and given back", "Help?"]
    expect not tab.is_visible("Withdraw") and not tab.is_visible("Ask for help")
  })
}

test "a question stays in its box when a solve, the end or the organizer overtakes it" {
  play(() => {
    (hunt, ann, _) = running_hunt()
    bo = hunt.teammate("bo", "Owls")
    tab = hunt.tab(ann, "/clues/{hunt.id("Anchor")}")
    tab.type("Your question", "Which way up?")
    (event, refusal) = each(
      (0, "Your team has already solved this clue."),
      (1, "The hunt has ended, so it's taking no more questions."),
      (2, "This hunt doesn't offer help."),
    )

    match event {
      0 => _ = hunt.guess(bo, "Anchor", "harbor")
      1 => hunt.end()
      else => hunt.allow_help(0)
    }

    wait(5s)
    tab.click("Ask for help")
    expect tab.is_visible(refusal) and tab.value("Your question") == "Which way up?"
  })
}

test "the overview explains the allowance, and at 0 neither it nor a clue offers help" {
  play(() => {
    (hunt, ann, cy) = running_hunt()
    (how, candle) = (css(".how"), "/clues/{hunt.id("Candle")}")
    expect hunt.tab(cy).has_text(how, "Every team gets 2 help requests at the start")
    expect hunt.tab(cy).has_text(how, "until yours sends its first guess or asks for help.")

    hunt.reply("Owls", "Candle", hunt.ask(ann, "Candle"), "It's fine.", is_free: true)
    hunt.allow_help(0)
    for screen in ["", candle] {
      expect not hunt.tab(cy, screen).screen().lower_ascii().contains("help")
    }

    // The Owls still have theirs on record.
    tab = hunt.tab(ann, candle)
    expect tab.texts(css(shown_parts)) == ["Answered for free", "Help?", "It's fine."]
    expect not tab.is_visible("Ask for help") and tab.count(css(".allowance")) == 0
    tab.click("Overview")
    expect tab.has_text(how, "or asks for help.") and not tab.has_text(how, "Every team gets")
  })
}

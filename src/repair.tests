import tasks
import test_tabs { css }
import server/scenarios { becomes_true, wait }
import ./account { signed_in }
import ./main { play }
import ./scene { restart, running_hunt, skip_to }

with scenarios, test_tabs

test "an accepted guess counts from when it was first sent, and opens what it earned" {
  play(() => {
    (hunt, ann, cy) = running_hunt()
    _ = (hunt.guess(cy, "Anchor", "harbor"), hunt.guess(ann, "Anchor", "harbor"))
    _ = hunt.guess(ann, "Bell", "Saint Paul’s")
    first_sent = hunt.clue(ann, "Bell").attempts[0].sent_at
    wait(1h)
    _ = hunt.guess(cy, "Bell", "st pauls")
    wait(1h)
    _ = hunt.guess(ann, "Bell", "SAINT PAULS")
    expect hunt.table() == ["1 Foxes 2", "2 Owls 1"]

    hunt.accept("Bell", "saintpauls")
    restart()
    expect hunt.table() == ["1 Owls 2", "2 Foxes 2"]
    bell = hunt.clue(ann, "Bell")
    expect bell.solved_at == first_sent and bell.attempts[0].mark is :accepted_later
    expect hunt.open_titles(ann).has("Vault")
    expect hunt.guess(hunt.captain("di", "Elks"), "Bell", "Saint Pauls") is :right
  })
}

test "a preview says what accepting would do, and doesn't do it" {
  play(() => {
    (hunt, ann, cy) = running_hunt()
    (di, _) = (hunt.captain("di", "Elks"), hunt.captain("ed", "Idlers"))
    _ = (hunt.guess(ann, "Candle", "flame"), hunt.guess(di, "Candle", "flame"))
    _ = (hunt.guess(cy, "Candle", "wick"), hunt.guess(ann, "Candle", "wick"))
    (owls_sent, elks_sent) =
      (hunt.clue(ann, "Candle").attempts[1].sent_at, hunt.clue(di, "Candle").attempts[0].sent_at)
    expect hunt.organizer.send(Server.repair.preview(hunt.hunt_id, hunt.id("Candle"), "Flame")) == [
      Effect { team: "Owls", gain: :earlier_time(owls_sent), old_rank: 2, new_rank: 1 },
      Effect { team: "Elks", gain: :solve(elks_sent), old_rank: none, new_rank: 2 },
      Effect { team: "Foxes", gain: :nothing, old_rank: 1, new_rank: 3 },
    ]
    expect hunt.table() == ["1 Foxes 1", "2 Owls 1", "3 Elks 0", "3 Idlers 0"]
    hunt.accept("Candle", "Flame")
    expect hunt.table() == ["1 Owls 1", "2 Elks 1", "3 Foxes 1", "4 Idlers 0"]
  })
}

test "a guess that races its own acceptance counts either way" {
  play(() => {
    (hunt, ann, _) = running_hunt()
    _ = hunt.guess(ann, "Anchor", "harbor")
    _ = simulate(only: [], () => tasks.map_index(2, i => {
      if i == 0 { hunt.accept("Candle", "flame") } else { _ = hunt.guess(ann, "Candle", "flame") }
    }))

    expect hunt.table()[0] == "1 Owls 2" and hunt.open_titles(ann).has("Vault")
  })
}

test "a clue can still be repaired after the hunt has ended" {
  play(() => {
    (hunt, _, cy) = running_hunt()
    _ = hunt.guess(cy, "Candle", "flame")
    hunt.end()
    hunt.accept("Candle", "flame")
    expect hunt.table() == ["1 Foxes 1", "2 Owls 0"]
    expect hunt.accept("Candle", "FLAME") fails e and e.message.contains("already")
  })
}

test "an answer can be withdrawn unless a team has sent it, or it's the last" {
  play(() => {
    (hunt, ann, _) = running_hunt()
    (olga, hunt_id, anchor) = (hunt.organizer, hunt.hunt_id, hunt.id("Anchor"))
    _ = hunt.guess(ann, "Anchor", "harbor")
    expect olga.send(Server.repair.withdraw(hunt_id, anchor, "harbor")) fails e
      and e.message.contains("given credit")
    expect olga.send(Server.repair.withdraw(hunt_id, hunt.id("Candle"), "wick")) fails e
      and e.message.contains("needs an answer")
    olga.send(Server.repair.withdraw(hunt_id, anchor, "harbour"))
    expect hunt.written("Anchor").answers.size == 1 and hunt.written("Candle").answers.size == 1
  })
}

test "nobody else accepts, withdraws or tries out an answer" {
  play(() => {
    (hunt, ann, _) = running_hunt()
    (hunt_id, anchor) = (hunt.hunt_id, hunt.id("Anchor"))
    for other in [ann, signed_in("admin")] {
      expect other.send(Server.repair.accept(hunt_id, anchor, "port")) fails e
        and e.kind is :forbidden
      expect other.send(Server.repair.preview(hunt_id, anchor, "port")) fails e
        and e.kind is :forbidden
      expect other.send(Server.repair.withdraw(hunt_id, anchor, "harbor")) fails e
        and e.kind is :forbidden
    }
  })
}

test "the organizer adds an answer in the editor, and sees who gains before agreeing" {
  play(() => {
    (hunt, ann, cy) = running_hunt()
    _ = hunt.guess(ann, "Anchor", "port")
    wait(2h)
    _ = (hunt.guess(cy, "Anchor", "harbor"), hunt.guess(ann, "Candle", "wick"))
    olga = hunt.editor("Anchor")
    anns = hunt.tab(ann, "/clues/{hunt.id("Anchor")}")
    olga.type("Another answer", "?")
    olga.click("Add")
    expect olga.has_text(css("aside"), "An answer needs at least one letter or digit.")

    olga.type("Another answer", "Port")
    olga.click("Add")
    expect olga.texts(css(".effects strong, .effects .badge"))
      == ["Owls", "Up from 2 to 1", "Foxes", "Down from 1 to 2"]
    expect olga.has_text(css(".effects"), "Solves it, as of Mar 1, 2027, 9:00")
    olga.click("Accept it")
    expect becomes_true(3s, () => anns.is_visible("Accepted later"))

    wait(1s)
    olga.click("Remove harbour")
    expect olga.texts(css("aside li > *")) == ["harbor", "Sent by 1 team", "Port", "Sent by 1 team"]
  })
}

test "the editor previews an answer that nobody sent, and an earlier solve, and Cancel keeps neither" {
  play(() => {
    (hunt, ann, cy) = running_hunt()
    _ = hunt.guess(ann, "Candle", "flame")
    wait(1h)
    _ = (hunt.guess(cy, "Candle", "wick"), hunt.guess(ann, "Candle", "wick"))
    olga = hunt.editor("Candle")
    olga.type("Another answer", "fire")
    olga.click("Add")
    expect olga.is_visible("This changes no team's credit or rank.")
    olga.click("Cancel")

    olga.type("Another answer", "flame")
    olga.click("Add")
    expect olga.texts(css(".effects strong, .effects .badge"))
      == ["Owls", "Up from 2 to 1", "Foxes", "Down from 1 to 2"]
    gains = olga.texts(css(".effects small"))
    expect gains[0].starts_with("Its solve moves back to Mar 1, 2027, 9:00")
    expect gains[1..] == ["Keeps its credit"]
    olga.click("Cancel")
    expect hunt.written("Candle").answers.size == 1 and hunt.table() == ["1 Foxes 1", "2 Owls 1"]
  })
}

// ## Help that a repair gives back

test "a repair gives back the requests that were asked after the new solve, and says so first" {
  play(() => {
    (hunt, ann, cy) = running_hunt()
    hunt.allow_help(4)
    for hour in 1..=5 {
      skip_to(hunt.day(1) + 1h * hour)
      if hour == 2 {
        _ = (hunt.guess(ann, "Candle", "flame"), hunt.ask(cy, "Candle"))
      } else {
        id = hunt.ask(ann, "Candle")
        if hour < 5 {
          hunt.reply("Owls", "Candle", id, "At {hour}", is_free: hour == 4)
        }
      }
    }

    expect hunt.left(ann) == 1
    olga = hunt.tab(hunt.organizer, "/review")
    olga.click("Accept flame for Candle")
    expect olga.texts(css(".effects strong, .effects small + small"))
      == ["Owls", "Gets 2 help requests back"]
    olga.click("Accept it")

    expect hunt.clue(ann, "Candle").solved_at?.round_down(1m) == (hunt.day(1) + 2h).round_down(1m)
    expect (hunt.left(ann), hunt.left(cy)) == (3, 3)
    requests = hunt.help(ann, "Candle").requests
    expect requests.map(it => it.fate) == [:answered, :repaired, :free, :closed]
    expect requests.filter_map(it => it.reply?.text) == ["At 1", "At 3", "At 4"]
  })
}

test "so does one that only makes a solve earlier, but not twice, and not at another clue" {
  play(() => {
    (hunt, _, cy) = running_hunt()
    for (minutes, text) in [(30, "fire"), (60, "flame")] {
      skip_to(hunt.day(1) + 1m * minutes)
      _ = hunt.guess(cy, "Candle", text)
    }

    for (minutes, title) in [(120, "Candle"), (150, "Anchor")] {
      skip_to(hunt.day(1) + 1m * minutes)
      hunt.reply("Foxes", title, hunt.ask(cy, title))
    }

    skip_to(hunt.day(1) + 3h)
    _ = hunt.guess(cy, "Candle", "wick")
    expect hunt.left(cy) == 0
    for (text, given_back) in [("flame", 1), ("fire", 0)] {
      effects = hunt.organizer.send(Server.repair.preview(hunt.hunt_id, hunt.id("Candle"), text))
      expect effects.map(it => it.given_back) == [given_back]
      hunt.accept("Candle", text)
      expect hunt.left(cy) == 1
    }

    expect hunt.clue(cy, "Candle").solved_at?.round_down(1m) == (hunt.day(1) + 30m).round_down(1m)
  })
}

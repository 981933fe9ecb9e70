import test_tabs { css }
import server/backend { fake_user }
import server/private_rows { Private }
import server/rules
import server/saved_state
import server/scenarios { kill, main_host, start_build, wait }
import ./answers
import ./fixtures { answer, monday, small_state }
import ./main { play }
import ./rows { Guess }
import ./scene { Scene, column, running_hunt }
import ./state { database }
import ./teams { Roster }

with scenarios, test_tabs

fn hunt_with_guesses() -> Scene {
  (hunt, ann, cy) = running_hunt()
  _ = (hunt.guess(cy, "Candle", "Flame"), hunt.guess(ann, "Candle", "FLAME!"))
  _ = (hunt.guess(ann, "Bell", "flame"), hunt.guess(ann, "Candle", "beeswax"))
  _ = hunt.guess(cy, "Anchor", "harbor")
  hunt
}

fn listed(hunt: Scene, query: Query) -> List<Text> {
  hunt.organizer.send(Server.review.list(hunt.hunt_id, :waiting, query)).rows
    .map(it => Text(it.text))
}

test "wrong guesses are grouped, with the most shared first, until one is accepted" {
  play(() => {
    hunt = hunt_with_guesses()
    tab = hunt.tab(hunt.organizer, "/review")
    expect column(tab, 2) == ["Flame", "beeswax", "flame"]
    expect column(tab, 4) == ["Candle", "Candle", "Bell"]
    expect column(tab, 5) == ["Foxes and Owls", "Owls", "Owls"]

    tab.click("Accept Flame for Candle")
    expect tab.texts(css(".effects .badge")) == ["Stays at 1", "Enters at 2"]
    tab.click("Accept it")
    expect column(tab, 2) == ["beeswax", "flame"] and hunt.table() == ["1 Foxes 2", "2 Owls 1"]
  })
}

test "each wrong guess has its own clue's answers beside it, as they are now" {
  play(() => {
    hunt = hunt_with_guesses()
    (tab, shown) = (hunt.tab(hunt.organizer, "/review"), css("tbody .phrase"))
    expect tab.texts(shown) == ["Flame", "wick", "beeswax", "wick", "flame", "St. Paul's"]
    expect tab.count(css("th button", text: "Accepted answers")) == 0  // It can't be sorted by.
    tab.click("Accept Flame for Candle")
    tab.click("Accept it")
    expect tab.texts(shown) == ["beeswax", "wick", "Flame", "flame", "St. Paul's"]
    tab.click("Dismiss beeswax for Candle")
    tab.click("Dismissed")
    wait(1s)
    expect tab.texts(shown) == ["beeswax", "wick", "Flame"]
  })
}

test "a guess that many teams sent names the first, and counts the rest" {
  play(() => {
    hunt = hunt_with_guesses()
    _ = hunt.guess(hunt.captain("di", "Elks"), "Candle", "flame")
    _ = hunt.guess(hunt.captain("ed", "Moles"), "Candle", "flame")
    expect column(hunt.tab(hunt.organizer, "/review"), 5)[0] == "Foxes and 3 other teams"
  })
}

test "dismissed guesses wait in a pile of their own, and can be restored" {
  play(() => {
    hunt = hunt_with_guesses()
    tab = hunt.tab(hunt.organizer, "/review")
    tab.click(css("thead input"))
    tab.click("Dismiss 3 selected")
    expect tab.is_visible("There are no guesses here.")
    tab.click("Dismissed")
    wait(1s)
    tab.click("Restore beeswax for Candle")
    expect column(tab, 2) == ["Flame", "flame"] and listed(hunt, Query {}) == ["beeswax"]
  })
}

test "a dismissed guess stays so when another team sends it, and accepting it credits both" {
  play(() => {
    (hunt, ann, cy) = running_hunt()
    _ = hunt.guess(ann, "Candle", "flame")
    tab = hunt.tab(hunt.organizer, "/review")
    tab.click("Dismiss flame for Candle")
    _ = hunt.guess(cy, "Candle", "FLAME!")
    wait(3s)
    expect tab.is_visible("There are no guesses here.")
    tab.click("Dismissed")
    wait(1s)
    expect column(tab, 2) == ["flame"] and column(tab, 5) == ["Owls and Foxes"]

    tab.click("Accept flame for Candle")
    tab.click("Accept it")
    expect tab.is_visible("There are no guesses here.") and listed(hunt, Query {}).is_empty()
    expect hunt.table() == ["1 Owls 1", "2 Foxes 1"]
  })
}

test "the list can be searched, filtered, sorted and paged" {
  play(() => {
    hunt = hunt_with_guesses()
    expect listed(hunt, Query { search: "WAX" }) == ["beeswax"]
    expect listed(hunt, Query { filter: "clue:{hunt.id("Bell")}" }) == ["flame"]
    expect listed(hunt, Query { sort: "first_sent" }) == ["Flame", "flame", "beeswax"]
    expect listed(hunt, Query { sort: "clue" }) == ["flame", "Flame", "beeswax"]
    expect listed(hunt, Query { sort: "-text", page: 2, page_size: 2 }) == ["beeswax"]
  })
}

type Word = Int where 0 <= it <= 9
type PageNumber = Int where 1 <= it <= 4
type Order = text | first_sent | teams
type Sent { word: Word, is_owls: Bool }

// Word 0 is an answer, and word 1 has been dismissed.
fn after_sending(sent: [Sent]) -> State {
  var db = small_state()
  db.answers.insert(("hunt", "bell", answers.fingerprint_of("0", field: "")), answer("0"))
  db.dismissed.insert(("hunt", "bell", answers.fingerprint_of("1", field: "")), monday)
  for minute, it in sent {
    text: Phrase = "{it.word}"
    team_id = if it.is_owls { "owls" } else { "foxes" }
    key: state.GuessKey = ("hunt", "bell", answers.fingerprint_of(text, field: ""), team_id)
    guess = Guess { player_id: "ann", text: Private(team_id, text), sent_at: monday + 1m * minute }
    if not db.guesses.has(key) { db.guesses.insert(key, guess) }
  }

  db
}

test "each page is its part of the whole sorted list" (
  sent: List<Sent>,
  order: Order,
  is_descending: Bool,
  page: PageNumber,
) {
  var words = List<Word>()
  for it in sent {
    if it.word > 1 and not words.has(it.word) { words.push(it.word) }
  }

  match order {
    :text => words.sort()
    :first_sent => {}
    :teams => words.sort_by(word => Set.of(sent.filter(it => it.word == word)).size)
  }

  if is_descending { words.reverse() }
  sort = if is_descending { "-{order.name}" } else { Text(order.name) }
  query = Query { sort, page, page_size: 2 }
  found = list(fake_user("olga"), after_sending(sent), "hunt", :waiting, query)

  // Past the end, it's the last page.
  from = 2 * min(page - 1, max(words.size - 1, 0) / 2)
  expect found.total == words.size
  expect found.rows.map(it => Text(it.text))
    == words[from..min(from + 2, words.size)].map(word => "{word}")
}

test "the organizer's list of clues says how many teams have solved each" {
  play(() => {
    hunt = hunt_with_guesses()
    expect hunt.tab(hunt.organizer, "/trail").texts(css(".reach"))[..4]
      == ["Solved by 1 of 2", "Solved by 0 of 2", "Solved by 0 of 2", "Not opened yet"]
  })
}

test "a player can't see or sort the wrong guesses" {
  play(() => {
    (hunt, ann, _) = running_hunt()
    picks = [Pick { clue_id: hunt.id("Bell"), text: "ring" }]
    expect ann.send(Server.review.list(hunt.hunt_id, :waiting, Query {})) fails e
      and e.kind is :forbidden
    expect ann.send(Server.review.move_to(hunt.hunt_id, :dismissed, picks)) fails e
      and e.kind is :forbidden
    expect hunt.tab(ann, "/review").is_visible("Only this hunt's organizer can do that.")
  })
}

// Saves a guess at the Candle as an earlier build could, while the server is stopped.
fn save_old_guess(hunt: Scene, team: Roster, text: Phrase) {
  key = (
    copy hunt.hunt_id,
    hunt.id("Candle"),
    answers.fingerprint_of(text, field: ""),
    copy team.id,
  )
  player_id = team.players[0].id
  main_host().run_function(() => {
    with saved_state.Store = database.open(state.store_options) {
      database.change(rules.no_caller(), (db, tx) => {
        saved_state.act_as(edit tx, player_id)
        db.guesses.insert(key, Guess { player_id, text: Private(team.id, text), sent_at: tx.now })
      })
    }
  })
}

test "a saved guess with an unassigned character still loads, and can be dismissed and accepted" {
  play(() => {
    (hunt, ann, _) = running_hunt()
    (owls, flame) = (hunt.team("Owls"), "flame\u{378}")
    kill()
    save_old_guess(hunt, owls, flame)
    start_build(1, [])
    wait(1h)
    sent_at = hunt.clue(ann, "Candle").attempts[0].sent_at

    tab = hunt.tab(hunt.organizer, "/review")
    tab.click("Dismiss {flame} for Candle")
    tab.click("Dismissed")
    wait(1s)
    tab.click("Restore {flame} for Candle")
    tab.click("To review")
    wait(1s)
    tab.click("Accept {flame} for Candle")
    tab.click("Accept it")
    expect hunt.clue(ann, "Candle").solved_at == sent_at and hunt.table()[0] == "1 Owls 1"
  })
}

import calls { CallError }
import tasks
import test_tabs
import unicode
import extra/data_table { Query }
import server/backend { fake_user }
import server/saved_state
import server/scenarios { anonymous, wait }
import ./account { joined }
import ./fixtures { small_state, spring }
import ./main { play }
import ./review
import ./scene { published_hunt, running_hunt }
import ./standings

with scenarios, test_tabs

test "solving any two of three opens the next clue, for that team alone" {
  play(() => {
    (hunt, ann, cy) = running_hunt()
    expect hunt.guess(ann, "Anchor", "wick") is :wrong
    expect hunt.guess(ann, "Anchor", "HAR-BOUR!") is :right
    expect hunt.guess(ann, "Anchor", "harbor") is :already_solved
    expect hunt.guess(cy, "Bell", "st pauls") is :right
    expect hunt.open_titles(ann) == ["Anchor", "Bell", "Candle"]
    expect hunt.guess(ann, "Candle", "wick") is :right
    expect hunt.open_titles(ann) == ["Anchor", "Bell", "Candle", "Vault"]
    expect hunt.open_titles(cy) == ["Anchor", "Bell", "Candle"]
  })
}

test "capitals don't decide an Armenian guess" {
  play(() => {
    (hunt, ann, _) = running_hunt()
    hunt.accept("Bell", "Երևան")
    for at, text in ["ԵՐԵՎԱՆ", "ԵՐԵՒԱՆ", "Երեվան", "Երեւան"] {
      expect hunt.guess(hunt.captain("player-{at}", "Team {at}"), "Bell", text) is :right
    }

    expect hunt.guess(ann, "Bell", "Երեան") is :wrong
    for answer in ["ՍԵՎԱՆ", "հաւ"] { hunt.accept("Anchor", answer) }
    expect hunt.guess(ann, "Anchor", "հավ") is :wrong
      and hunt.guess(ann, "Anchor", "Սևան") is :right
  })
}

test "a repeat names the teammate who tried it first, and keeps their time" {
  play(() => {
    (hunt, ann, cy) = running_hunt()
    _ = hunt.guess(ann, "Bell", "Big Ben")
    first = hunt.clue(ann, "Bell").attempts
    wait(1h)
    expect hunt.guess(hunt.teammate("bo", "Owls"), "Bell", "bigben") == :already_tried("ann")
    expect hunt.guess(cy, "Bell", "bigben") is :wrong
    expect hunt.clue(ann, "Bell").attempts == first
  })
}

test "a locked clue can't be read or guessed at, and looks like one that isn't there" {
  play(() => {
    (hunt, ann, _) = running_hunt()
    for clue_id in [hunt.id("Vault"), "no-such-clue"] {
      expect ann.send(Server.guessing.clue(hunt.hunt_id, clue_id)) fails e
        and e.message == "Your team hasn't opened that clue."
      expect ann.send(Server.guessing.send(hunt.hunt_id, clue_id, "gold")) fails e
        and e.message == "Your team hasn't opened that clue."
    }
  })
}

test "only a team's players read clues or guess" {
  play(() => {
    (hunt, _, _) = running_hunt()
    for outsider in [joined("mal"), copy hunt.organizer] {
      expect hunt.open_titles(outsider) fails e and e.kind is :forbidden
      expect hunt.clue(outsider, "Bell") fails e and e.kind is :forbidden
      expect hunt.guess(outsider, "Bell", "ring") fails e and e.kind is :forbidden
    }

    expect hunt.guess(anonymous(), "Bell", "ring") fails e and e.kind is :signed_out
  })
}

test "guesses are only taken between the start and the end" {
  play(() => {
    hunt = published_hunt()
    ann = hunt.captain("ann", "Owls")
    expect hunt.guess(ann, "Candle", "wick") fails e and e.kind is :not_found
    hunt.start()
    hunt.end()
    expect hunt.guess(ann, "Candle", "wick") fails e and e.message.contains("has ended")
    expect hunt.open_titles(ann) == ["Anchor", "Bell", "Candle"]
  })
}

const unrecognized = "That guess has a character that we don't recognize. Remove it and try again."

test "a guess with a character that Unicode hasn't assigned isn't saved, and uses no try" {
  play(() => {
    (hunt, ann, _) = running_hunt()
    for number in 1..=9 { _ = hunt.guess(ann, "Candle", "{number}") }
    for text in ["oak\u{378}", "wick\u{378}"] {
      expect hunt.guess(ann, "Candle", text) fails e and e.message == unrecognized
    }

    expect hunt.clue(ann, "Candle").attempts.size == 9
    expect hunt.organizer.send(Server.review.list(hunt.hunt_id, :waiting, Query {})).total == 9
    expect hunt.guess(ann, "Candle", "Wick!\u{1f56f}") is :right
    expect hunt.guess(ann, "Candle", "oak\u{378}") is :already_solved
  })
}

test "a guess is refused just when it has an unassigned character, whatever the rest of it says" {
  set_time_limit(2m)
  var tried = small_state(), tx = saved_state.fake_tx("ann", spring.starts, 0)
  ann = fake_user("ann")
  _ = send(ann, edit tried, edit tx, "hunt", "bell", "oak")

  // Each end of each run of assigned characters, and the unassigned one beside it.
  bounds = unicode.property_ranges("Assigned") else panic("Unicode has that property")
  expect bounds.size > 1_400
  for run in bounds.chunks(2) {
    for code in [run[0] - 1, run[0], run[1], run[1] + 1] {
      char = Char.of(code) else continue
      var db = copy tried
      if run[0] <= code <= run[1] {
        expect send(ann, edit db, edit tx, "hunt", "bell", "el{char}m") is :wrong
      } else {
        for text in ["{char}elm", "el{char}m", "oak{char}", "{char}"] {
          expect send(ann, edit db, edit tx, "hunt", "bell", text) fails CallError(e)
            and e.message == unrecognized
        }
      }
    }
  }
}

test "after ten quick guesses a team waits, even with the right answer" {
  play(() => {
    (hunt, ann, cy) = running_hunt()
    for number in 1..=10 { expect hunt.guess(ann, "Candle", "{number}") is :wrong }
    wait(4m)
    expect hunt.guess(hunt.teammate("bo", "Owls"), "Candle", "wick") fails e
      and e.message.contains("10 tries")
    expect hunt.guess(ann, "Anchor", "harbor") is :right
      and hunt.guess(cy, "Candle", "wick") is :right
    wait(1m)
    expect hunt.guess(ann, "Candle", "wick") is :right
  })
}

fn over_the_limit(time_left: Str) -> Text {
  "That guess wasn't taken, so it won't count. A team gets 10 tries at a clue every 5 minutes. "
    + "Send it again in {time_left}."
}

// A scene's calls take time, so this sends a guess at the bell directly.
fn send_at(edit db: State, now: Moment, player: Str, text: Phrase) -> Verdict {
  var tx = saved_state.fake_tx(player, now, 0)
  send(fake_user(player), edit db, edit tx, "hunt", "bell", text)
}

const noon = spring.starts + 3h

test "a team that's over the limit is told how long to wait, rounded up to whole seconds" {
  var db = small_state()
  for number in 0..10 { _ = send_at(edit db, noon + 10s * number, "ann", "{number}") }
  for (later, left) in [(2m, "180 seconds"), (2m + 400ms, "180 seconds"), (5m - 1ms, "1 second")] {
    expect send_at(edit db, noon + later, "ann", "flame") fails CallError(e)
      and e.message == over_the_limit(left)
  }

  expect send_at(edit db, noon + 5m, "ann", "flame") is :wrong
  expect send_at(edit db, noon + 5m + 1s, "ann", "smoke") fails CallError(e)
    and e.message == over_the_limit("9 seconds")
}

const pauses = [0s, 1ms, 1m, 4m, 5m - 1ms, 5m]

type Pause = Int where 0 <= it < pauses.size
type Flurry = Int where 1 <= it <= 12

test "a guess waits exactly when ten were taken in the last five minutes" (
  flurries: List<(Pause, Flurry)>,
) {
  var db = small_state(), now = spring.starts, taken = List<Moment>()
  for (pause, count) in flurries {
    now += pauses[pause]
    for _ in 0..count {
      var tx = saved_state.fake_tx("ann", now, 0)
      (ann, text) = (fake_user("ann"), "guess {taken.size}")
      if taken.count(time => now - time < 5m) < 10 {
        expect send(ann, edit db, edit tx, "hunt", "bell", text) is :wrong
        taken.push(now)
      } else {
        expect send(ann, edit db, edit tx, "hunt", "bell", text) fails _
      }
    }
  }
}

test "a refused guess stays in the box, and earns nothing in a repair until it's sent again" {
  play(() => {
    (hunt, ann, cy) = running_hunt()
    tab = hunt.tab(ann, "/clues/{hunt.id("Candle")}")
    began = Clock.now()
    for number in 0..10 {
      wait(began + 10s * number - Clock.now())
      _ = hunt.guess(ann, "Candle", "{number}")
    }

    first = hunt.clue(ann, "Candle").attempts[9].sent_at
    tab.type("Your guess", "flame")
    wait(first + 2m - Clock.now())
    tab.click("Guess")
    expect tab.is_visible(over_the_limit("180 seconds")) and tab.value("Your guess") == "flame"

    wait(first + 3m - Clock.now())
    expect hunt.guess(cy, "Candle", "flame") is :wrong
    wait(first + 299s - Clock.now())
    tab.click("Guess")
    expect tab.is_visible(over_the_limit("1 second")) and tab.value("Your guess") == "flame"
    wait(1s)
    tab.click("Guess")
    expect tab.is_visible("That's not it. Keep trying!")

    wait(first + 1h - Clock.now())
    hunt.accept("Candle", "flame")
    expect hunt.table() == ["1 Foxes 1", "2 Owls 1"]
    standings = hunt.organizer.send(Server.standings.list(hunt.hunt_id))
    expect standings.map(it => (it.solves[0] - first).seconds()) == [180, 300]
  })
}

// Returns how many seconds Ann is told to wait, or none if her guess is taken.
fn told_to_wait(edit db: State, now: Moment) -> Int? {
  _ = send_at(edit db, now, "ann", "guess {db.guesses.size()}") catch CallError(e) {
    after_rule = e.message.cut_text("Send it again in ").1 else panic("no wait in: {e.message}")
    return after_rule.cut(' ').0.to_int() else panic("no number in: {e.message}")
  }

  none
}

// The server's clock can be set back, which leaves more than ten guesses that count.
const steps = [0s, 1ms, 999ms, 1s, 1m, 4m, 5m, -2m]

type Step = Int where 0 <= it < steps.size

test "a team that waits as long as it was told has a try, and had none a second sooner" (
  flurries: List<(Step, Flurry)>,
) {
  var db = small_state(), now = noon
  for (step, count) in flurries {
    now += steps[step]
    for _ in 0..count {
      seconds = told_to_wait(edit db, now) else continue
      var later = copy db
      expect told_to_wait(edit later, now + 1s * (seconds - 1)) == 1
      expect told_to_wait(edit later, now + 1s * seconds) is none
    }
  }
}

test "of three guesses that race for a team's last try, one is taken" {
  play(() => {
    (hunt, ann, _) = running_hunt()
    for number in 1..=9 { _ = hunt.guess(ann, "Candle", "{number}") }
    replies = simulate(only: [], () => tasks.map_index(3, i => {
      ann.post_call(Server.guessing.send(hunt.hunt_id, hunt.id("Candle"), "last {i}"))
    }))

    expect replies.count(reply => reply.contains("10 tries")) == 2
    expect hunt.clue(ann, "Candle").attempts.size == 10
  })
}

test "teammates who solve at the same moment get one solve for each clue, and the next opens" {
  play(() => {
    (hunt, ann, _) = running_hunt()
    tries = [
      (copy ann, "Anchor", "harbor"),
      (hunt.teammate("bo", "Owls"), "Anchor", "harbour"),
      (hunt.teammate("di", "Owls"), "Candle", "wick"),
    ]
    verdicts = simulate(
      only: [],
      () => tasks.map_index(3, i => hunt.guess(tries[i].0, tries[i].1, tries[i].2)),
    )
    expect verdicts.count(it => it is :right) == 2 and verdicts.has(:already_solved)
    expect hunt.open_titles(ann).has("Vault")
  })
}

test "a solve and what it opens are saved together, even if the server crashes" {
  set_time_limit(3m)
  play(() => {
    (hunt, ann, _) = running_hunt()
    _ = hunt.guess(ann, "Anchor", "harbor")
    same_call = ann.with_header("idempotency-key", "the-guess")
    solving = Server.guessing.send(hunt.hunt_id, hunt.id("Candle"), "wick")
    _ = simulate(() => same_call.post_call(solving))
    expect same_call.send(solving) is :right
    expect hunt.clue(ann, "Candle").attempts.size == 1 and hunt.open_titles(ann).has("Vault")
  })
}

test "nobody walks off to a rival once their team has guessed" {
  play(() => {
    (hunt, ann, _) = running_hunt()
    _ = hunt.guess(ann, "Bell", "ring")
    expect hunt.leave(ann, "Owls") fails e and e.message.contains("only the organizer")
    expect not hunt.tab(ann).is_visible("Leave this team")
  })
}

// Hunts that are too large to play in a scene. These build the rows, and call the exports directly.
import tasks
import extra/data_table { Query }
import server/backend { Tx, fake_user }
import server/private_rows { Private }
import server/saved_state
import ./answers
import ./board
import ./fixtures { answer, request, small_state, spring }
import ./guessing
import ./help
import ./help_desk
import ./hunts
import ./news
import ./review { Pile }
import ./rows { Clue, Guess, Hunt, Phrase, Team }
import ./schedule
import ./standings
import ./state { State }
import ./teams
import ./trail { Gate, Step, Trail }
import ./writing
import ./repair

// ## A flood of guesses

const week_of_guesses = 7 * 24 * 120

// Ann's script has guessed at the bell for a week, as fast as it's allowed to.
fn flooded_hunt() -> State {
  var db = small_state()
  for number in 0..week_of_guesses {
    text: Phrase = "guess {number}".pad_end(100, fill: 'x')
    db.guesses.insert(("hunt", "bell", answers.fingerprint_of(text, field: ""), "owls"), Guess {
      player_id: "ann",
      text: Private("owls", text),
      sent_at: spring.starts + 30s * number,
    })
  }

  db
}

// A request may use 256 MB, and a month at 60 clues would bring about 256 times as many guesses.
const share_of_memory = tasks.Limits { memory: 1 << 20 }

test "the organizer can still review the wrong guesses after a flood of them" {
  db = flooded_hunt()
  page = tasks.isolated(
    limits: share_of_memory,
    () => review.list(fake_user("olga"), db, "hunt", :waiting, Query {}),
  )

  expect (page.total, page.rows.size) == (week_of_guesses, 25)
}

test "a flooded review can be sorted, searched and filtered in every way" {
  set_time_limit(2m)
  db = flooded_hunt()
  for sort in ["teams", "text", "-text", "clue", "first_sent", "-first_sent"] {
    for query in [Query { sort, page: 9 }, Query { sort, search: "guess", filter: "clue:bell" }] {
      totals = tasks.isolated(limits: share_of_memory, () => {
        Pile.all.map(pile => review.list(fake_user("olga"), db, "hunt", pile, query).total)
      })

      expect totals == [week_of_guesses, 0]
    }
  }
}

// This can't try `repair.preview`, whose copy of the State is only cheap once its rows are saved.
test "a flood stops nothing else that the organizer or a rival reads" {
  var db = flooded_hunt()
  db.players.insert(("hunt", "bo"), "foxes")
  db.openings.insert(("hunt", "foxes", "bell"), spring.starts)
  db.requests.insert(("hunt", "owls", "bell", "first"), request("ann", spring.starts))
  tasks.isolated(limits: share_of_memory, () => {
    (olga, bo) = (fake_user("olga"), fake_user("bo"))
    expect writing.list(olga, db, "hunt").size == 2
    expect hunts.list(bo, db, spring.starts).size == 1
    expect standings.list(bo, db, "hunt").size == 2 and teams.list(bo, db, "hunt").size == 2
    expect board.cards(bo, db, "hunt").size == 1 and news.list(bo, db, "hunt").is_empty()
    expect guessing.clue(bo, db, "hunt", "bell").attempts.is_empty()
    expect help.at_clue(bo, db, spring.starts, "hunt", "bell").requests.is_empty()
    expect help_desk.waiting_count(olga, db, "hunt") == 1
    expect help_desk.list(olga, db, "hunt", :waiting, 1).cases[0].guess_count == week_of_guesses
  })
}

// ## Many clues opening at once

// A published hunt, in which `gate` opens every clue but clue 0. Each one's answer is "right".
fn wide_hunt(team_count: Int, clue_count: Int, gate: Gate = Gate {}) -> State {
  var db = State {}, steps = List<Step>()
  db.hunts.insert("hunt", Hunt { organizer_id: "olga", details: spring, stage: :published })
  for number in 0..clue_count {
    id = "clue {number}"
    steps.push(Step { clue_id: id, gate: if number == 0 { Gate {} } else { gate } })
    db.clues.insert(("hunt", id), Private("hunt", Clue { title: "Clue", text: "Hm?" }))
    db.answers.insert(("hunt", id, answers.fingerprint_of("right", field: "")), answer("right"))
  }

  db.trails.insert("hunt", Trail { steps })
  for number in 0..team_count {
    id = "team {number}"
    db.teams.insert(("hunt", id), Team { name: "Team", code: Private(id, Text("code")) })
    db.players.insert(("hunt", "player {number}"), id)
  }

  db
}

// Makes a change and checks it against the rules, as the server does while other changes wait.
fn change_within<E: Copy>(
  cpu: Duration,
  before: State,
  user_id: Str,
  change: concurrent fn(edit State, edit Tx) fails E,
) -> State {
  tasks.isolated(limits: tasks.Limits { cpu: :total(cpu) }, () => {
    var after = copy before, tx = saved_state.fake_tx(user_id, spring.starts, 0)
    change(edit after, edit tx)
    saved_state.run_rules(before, after, edit tx)
    expect tx.broken_rule is none
    after
  })
}

test "a hunt with 400 teams and 150 first clues begins within a request's limit" {
  set_time_limit(3m)
  begun = change_within(10s, wide_hunt(400, 150), "olga", (db, tx) => {
    schedule.start_now(fake_user("olga"), edit db, edit tx, "hunt")
  })

  expect begun.openings.size() == 400 * 150
}

// A test counts CPU time in steps, so this doesn't depend on the machine.
const time_per_opening = 0.1ms

test "however clues come to open, the work is in proportion to their number" {
  set_time_limit(3m)
  (olga, clue_count) = (fake_user("olga"), each(50, 400))
  budget = time_per_opening * (10 * clue_count)
  var db = wide_hunt(10, clue_count, gate: Gate { needed: 1, sources: ["clue 0"] })
  db = change_within(
    budget,
    db,
    "olga",
    (it, tx) => schedule.start_now(olga, edit it, edit tx, "hunt"),
  )
  for number in 0..10 {
    (player_id, text) = ("player {number}", if number == 0 { "right" } else { "nearly" })
    db = change_within(budget, db, player_id, (it, tx) => {
      _ = guessing.send(fake_user(player_id), edit it, edit tx, "hunt", "clue 0", text)
    })
  }

  expect db.openings.size() == clue_count + 9
  db = change_within(budget, db, "olga", (it, tx) => {
    repair.accept(olga, edit it, edit tx, "hunt", "clue 0", "nearly")
  })

  expect db.openings.size() == 10 * clue_count
}

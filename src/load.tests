// Hunts that are too large to play in a scene. These build the rows, and call the exports directly.
import tasks
import extra/data_table { Query }
import server/backend { fake_user }
import server/private_rows { Private }
import ./answers
import ./board
import ./guessing
import ./hunts { spring }
import ./news
import ./review { Pile }
import ./rows { Guess, Phrase }
import ./standings
import ./state { State, sample }
import ./teams
import ./writing

const week_of_guesses = 7 * 24 * 120

// Ann's script has guessed at the bell for a week, as fast as it's allowed to.
fn flooded_hunt() -> State {
  var db = sample()
  for number in 0..week_of_guesses {
    text: Phrase = "guess {number}".pad_end(100, fill: 'x')
    db.guesses.insert(("hunt", "bell", answers.fingerprint_of(text, field: ""), "owls"), Guess {
      player_id: "ann",
      text: Private("owls", text),
      sent_at: spring.starts + 30s * number,
    })
  }

  db
}

// A request may use 256 MB, and a month at 60 clues would bring about 256 times as many guesses.
const share_of_memory = tasks.Limits { memory: 1 << 20 }

test "the organizer can still review the wrong guesses after a flood of them" {
  db = flooded_hunt()
  page = tasks.isolated(
    limits: share_of_memory,
    () => review.list(fake_user("olga"), db, "hunt", :waiting, Query {}),
  )

  expect (page.total, page.rows.size) == (week_of_guesses, 25)
}

test "a flooded review can be sorted, searched and filtered in every way" {
  set_time_limit(2m)
  db = flooded_hunt()
  for sort in ["teams", "text", "-text", "clue", "first_sent", "-first_sent"] {
    for query in [Query { sort, page: 9 }, Query { sort, search: "guess", filter: "clue:bell" }] {
      totals = tasks.isolated(limits: share_of_memory, () => {
        Pile.all.map(pile => review.list(fake_user("olga"), db, "hunt", pile, query).total)
      })

      expect totals == [week_of_guesses, 0]
    }
  }
}

// This can't try `repair.preview`, whose copy of the State is only cheap once its rows are saved.
test "a flood stops nothing else that the organizer or a rival reads" {
  var db = flooded_hunt()
  db.players.insert(("hunt", "bo"), "foxes")
  db.openings.insert(("hunt", "foxes", "bell"), spring.starts)
  tasks.isolated(limits: share_of_memory, () => {
    (olga, bo) = (fake_user("olga"), fake_user("bo"))
    expect writing.list(olga, db, "hunt").size == 2
    expect hunts.list(bo, db, spring.starts).size == 1
    expect standings.list(bo, db, "hunt").size == 2 and teams.list(bo, db, "hunt").size == 2
    expect board.cards(bo, db, "hunt").size == 1 and news.list(bo, db, "hunt").is_empty()
    expect guessing.clue(bo, db, "hunt", "bell").attempts.is_empty()
  })
}

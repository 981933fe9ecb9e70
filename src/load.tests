// Hunts that are too large to play in a scene. These build the rows, and call the exports directly.
import tasks
import extra/data_table { Query }
import server/backend { fake_user }
import server/private_rows { Private }
import ./answers
import ./hunts { spring }
import ./review
import ./rows { Guess, Phrase }
import ./state { State, sample }

const week_of_guesses = 7 * 24 * 120

// Ann's script has guessed at the bell for a week, as fast as it's allowed to.
fn flooded_hunt() -> State {
  var db = sample()
  for number in 0..week_of_guesses {
    text: Phrase = "guess {number}".pad_end(100, fill: 'x')
    db.guesses.insert(("hunt", "bell", answers.fingerprint_of(text, field: ""), "owls"), Guess {
      player_id: "ann",
      text: Private("owls", text),
      sent_at: spring.starts + 30s * number,
    })
  }

  db
}

// A request may use 256 MB, and a month at 60 clues would bring about 256 times as many guesses.
const share_of_memory = tasks.Limits { memory: 1 << 20 }

test "the organizer can still review the wrong guesses after a flood of them" {
  db = flooded_hunt()
  page = tasks.isolated(
    limits: share_of_memory,
    () => review.list(fake_user("olga"), db, "hunt", :waiting, Query {}),
  )

  expect (page.total, page.rows.size) == (week_of_guesses, 25)
}

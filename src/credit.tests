import ./fixtures { answer, guess, monday, small_state }

test "a clue counts from the earliest guess that's now right, even if it was already solved" {
  var db = small_state()
  db.guesses.insert(("hunt", "bell", "dong", "owls"), guess("ann", monday + 1h))
  db.guesses.insert(("hunt", "bell", "toll", "owls"), guess("ann", monday + 2h))
  expect solved_at(db, "hunt", "owls", "bell") is none

  db.guesses.insert(("hunt", "bell", "ring", "owls"), guess("ann", monday + 3h))
  expect solved_at(db, "hunt", "owls", "bell") == monday + 3h

  db.answers.insert(("hunt", "bell", "toll"), answer("toll"))
  expect solved_at(db, "hunt", "owls", "bell") == monday + 2h
}

test "it doesn't count for another team, or another clue with the same answer" {
  var db = small_state()
  db.answers.insert(("hunt", "bells", "ring"), answer("ring"))
  db.guesses.insert(("hunt", "bells", "ring", "owls"), guess("ann", monday))
  expect solved_at(db, "hunt", "foxes", "bells") is none
  expect solved_at(db, "hunt", "owls", "bell") is none
}

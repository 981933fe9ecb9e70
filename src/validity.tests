// No change can save rows like these, so nothing else would notice if a start let them through.
import ./fixtures { answer, guess, monday, small_state, step }
import ./trail { Gate, Step, Trail }

test "a trail can't name a clue or a source twice, or a clue that isn't there" {
  var db = small_state()
  expect test_trails(db)
  last = each(step("bell"), step("vault", ["bell", "bell"]), step("ghost"))
  db.trails.put("hunt", Trail { steps: [step("bell"), last] })
  expect not test_trails(db)
}

test "nor one that belongs to another hunt, which its teams couldn't read" {
  var db = small_state()
  db.clues.put(("hunt", "bell"), Private("other", rows.Clue { title: "Clue", text: "Hm?" }))
  expect not test_trails(db)
}

test "an opening needs its team, its clue and a hunt that has begun" {
  var db = small_state()
  expect test_openings(db)
  match each(0, 1, 2) {
    0 => db.teams.remove(("hunt", "owls"))
    1 => db.trails.put("hunt", Trail { steps: [step("vault")] })
    else => _ = db.hunts.update("hunt", hunt => { hunt.stage = :published })
  }

  expect not test_openings(db)
}

test "a guess needs its clue to be open" {
  var db = small_state()
  db.guesses.insert(("hunt", "bell", "dong", "owls"), guess("ann", monday))
  expect test_guesses(db)
  db.guesses.insert(("hunt", "vault", "dong", "owls"), guess("ann", monday))
  expect not test_guesses(db)
}

test "each team needs every clue that it has earned to be open" {
  var db = small_state()
  expect not test_earned_clues(db)
  db.openings.insert(("hunt", "foxes", "bell"), monday)
  expect test_earned_clues(db)
  db.guesses.insert(("hunt", "bell", "ring", "owls"), guess("ann", monday))
  expect not test_earned_clues(db)
  db.openings.insert(("hunt", "owls", "vault"), monday)
  expect test_earned_clues(db)
}

// These are spelled out because saved rows have them. If they change, so must the saved keys.
const a_guess = "3f97f6ee0cdcb1e282dc05feee4599387bda2e5a988a1299c19ee14ac33d75b6"
const cafe_no_5 = "5611c10b0d616b7aa5573b9b2cdb97d474efeb02ea595e83833ee5cc2e10a190"

test "a guess or an answer has to be under its own fingerprint, and belong to its team or hunt" {
  var db = State {}
  db.answers.insert(("hunt", "bell", cafe_no_5), answer("Café No. 5"))
  db.guesses.insert(("hunt", "bell", a_guess, "owls"), guess("ann", monday))
  expect test_filing(db)
  match each(0, 1, 2, 3) {
    0 => db.answers.insert(("hunt", "bell", a_guess), answer("Café No. 5"))
    1 => db.answers.insert(("other", "bell", cafe_no_5), answer("Café No. 5"))
    2 => db.guesses.insert(("hunt", "bell", cafe_no_5, "owls"), guess("ann", monday))
    else => db.guesses.insert(("hunt", "bell", a_guess, "foxes"), guess("ann", monday))
  }

  expect not test_filing(db)
}

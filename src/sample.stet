// A short hunt, which shows a new organizer how one fits together.
import server/backend { Tx, User }
import ./answers
import ./hunts
import ./rows { ClueText, Details, Title }
import ./state { OpeningKey, State }
import ./validity { answers_are_filed_right, is_valid }
import ./writing { ClueForm, other_clues_stay }

// Adds the sample as a draft of the user's own, and returns its id.
export mutation load(user: User, edit db: State, edit tx: Tx) -> Text {
  starts = (tx.now + 24h).round_up(1h)
  details = Details {
    title: "The Missing Keeper",
    introduction: "The lamp on Gull Rock has gone dark, and its keeper has vanished. She left a trail of puzzles behind her. Follow it from the shore to the top of the stairs.",
    starts,
    ends: starts + 720h,
    team_size: 6,
  }

  hunt_id = hunts.create(user, edit db, edit tx, details)
  add_clues(user, edit db, edit tx, hunt_id)
  hunt_id
}

fn add_clues(user: User, edit db: State, edit tx: Tx, hunt_id: Text) {
  proved require db.hunts.row(hunt_id)?.stage == :draft
  claim if succeeds { answers.are_only_added(old db, db, hunt_id) }
  claim if succeeds {
    other_clues_stay(old db, db, hunt_id) and opens_nothing(old db, db)
  }

  claim if succeeds and is_valid(old db) { is_valid(db) }
  claim if succeeds and answers_are_filed_right(old db.answers) {
    answers_are_filed_right(db.answers)
  }

  var ids = List<Text>()
  for clue in clues {
    invariant answers.are_only_added(old db, db, hunt_id)
    invariant other_clues_stay(old db, db, hunt_id)
    invariant opens_nothing(old db, db)
    invariant if is_valid(old db) { is_valid(db) }
    invariant if answers_are_filed_right(old db.answers) { answers_are_filed_right(db.answers) }

    form = ClueForm {
      title: clue.title,
      text: clue.text,
      sources: clue.after.map(at => copy ids[at]),
      needed: clue.needed,
    }

    ids.push(writing.add(user, edit db, edit tx, hunt_id, form, clue.answers))
  }
}

spec fn opens_nothing(before: State, after: State) -> Bool {
  every key: OpeningKey { after.openings.row(key) == before.openings.row(key) }
}

// `after` has the positions of the clues that lead to this one.
data SampleClue {
  title: Title,
  text: ClueText,
  answers: ClueText,
  after: List<Int> = [],
  needed: Int = 1,
}

const clues = [
  SampleClue {
    title: "A Note on the Door",
    text: "I have coasts but no sand,\nseas but no water,\nand towns where nobody lives.\n\nTake me with you. What am I?",
    answers: "map\na map",
  },
  SampleClue {
    title: "The Last Signal",
    text: "The harbor master wrote down the lamp's last flashes:\n\n•••   —   — — —   • — •   — —",
    answers: "storm",
  },
  SampleClue {
    title: "Wreckage",
    text: "The good ship RANCHO broke up on the rocks. Put her pieces together to make the thing that might have saved her.",
    answers: "anchor",
  },
  SampleClue {
    title: "Caesar's Cargo",
    text: "The tide has pushed every letter on this crate three places along:\n\nFRPSDVV",
    answers: "compass",
    after: [0, 1, 2],
    needed: 2,
  },
  SampleClue {
    title: "The Logbook",
    text: "Tuesday, and no boat.\nI have oil for one night.\nDon't wait for me at the jetty.\nEvery line begins with a hint.",
    answers: "tide\nthe tide",
    after: [2],
  },
  SampleClue {
    title: "Numbered Hooks",
    text: "There are 26 hooks in the store room. She has chalked a list beneath them:\n\n12, 1, 14, 20, 5, 18, 14",
    answers: "lantern",
    after: [3],
  },
  SampleClue {
    title: "Three Torn Flags",
    text: "The same word has been torn from the front of each:\n\nFISH   BOARD   LIGHT",
    answers: "star",
    after: [3, 4],
  },
  SampleClue {
    title: "The Spiral Stair",
    text: "The steps are numbered 1, 1, 2, 3, 5, 8, 13. What's painted on the next?",
    answers: "21\ntwenty-one",
    after: [4],
  },
  SampleClue {
    title: "The Lamp Room",
    text: "There she is, with the kettle on. “One more before tea,” she says. “What kind of building weighs the least?”",
    answers: "lighthouse\na lighthouse",
    after: [5, 6, 7],
    needed: 2,
  },
]

// A plain model of the brief and NOTES.md. It keeps every guess in a list, and goes through that
// for each question. Teams and clues go by name, and times by the number of the turn.

pub data Clue { title: Text, answers: List<Text>, needed: Int = 0, sources: List<Text> = [] }

// The server doesn't save a guess that `is_late`, at a clue that was already solved.
pub data Guess { team: Text, clue: Text, word: Text, turn: Int, is_late: Bool }

pub data Card { clue: Text, opened_at: Int, solved_at: Int? }
pub data Row { rank: Int, team: Text, solved: Int, reached_at: Int?, solves: List<Int> }

// `solved_at` is only there if it changed.
pub data Change { team: Text, is_earlier: Bool, solved_at: Int?, old_rank: Int?, new_rank: Int? }

// It begins as scene.tests does.
pub data Model {
  turn: Int = 0,
  has_ended: Bool = false,
  teams: List<Text> = ["Owls", "Foxes"],
  clues: List<Clue> = [
    Clue { title: "Anchor", answers: ["harbor", "harbour"] },
    Clue { title: "Bell", answers: ["st pauls"] },
    Clue { title: "Candle", answers: ["wick"] },
    Clue { title: "Vault", answers: ["gold"], needed: 2, sources: ["Anchor", "Bell", "Candle"] },
    Clue { title: "Summit", answers: ["flag"], needed: 1, sources: ["Vault"] },
  ],
  guesses: List<Guess> = [],
  opened: Map<(Text, Text), Int> = Map(),  // by team and clue
}

// ## What people see

fn Model.solve_time(self, team: Str, clue: Clue) -> Int? {
  @guesses.first_where(
    it => it.team == team and it.clue == clue.title and clue.answers.has(it.word)
  )?.turn
}

pub fn Model.board(self, team: Str) -> List<Card> {
  @clues.filter_map(clue => Card {
    clue: clue.title,
    opened_at: try @opened.get((team, clue.title)),
    solved_at: @solve_time(team, clue),
  })
}

pub fn Model.standings(self) -> List<Row> {
  var rows = @teams.map(team => {
    solves = @clues.filter_map(clue => @solve_time(team, clue)).sorted()
    Row { rank: 1, team, solved: solves.size, reached_at: solves.max(), solves }
  })

  rows.sort_by(row => (-row.solved, row.reached_at else 0))
  for at in 1..rows.size {
    is_level =
      (rows[at].solved, rows[at].reached_at) == (rows[at - 1].solved, rows[at - 1].reached_at)
    rows[at].rank = if is_level { rows[at - 1].rank } else { at + 1 }
  }

  rows
}

// What a new answer to the clue at this position has done to each team.
pub fn Model.changes_since(self, earlier: Model, at: Size) -> List<Change> {
  changes = @standings().map(row => {
    old_row =
      copy (earlier.standings().first_where(it => it.team == row.team) else panic("no such team"))
    (was, now) =
      (earlier.solve_time(row.team, earlier.clues[at]), @solve_time(row.team, @clues[at]))
    Change {
      team: row.team,
      is_earlier: was is not none and was != now,
      solved_at: if was != now { now } else { none },
      old_rank: if old_row.solved > 0 { old_row.rank } else { none },
      new_rank: if row.solved > 0 { row.rank } else { none },
    }
  })

  changes.filter(it => it.solved_at is not none or it.old_rank != it.new_rank)
}

// ## What people do
// Each of these that returns a Bool says whether it's allowed, and otherwise changes nothing.

pub fn Model.open_clues(edit self) {
  for team in copy @teams {
    solved = @clues.filter(clue => @solve_time(team, clue) is not none)
    for clue in copy @clues {
      if solved.count(it => clue.sources.has(it.title)) >= clue.needed {
        _ = @opened.get_or_insert((team, clue.title), @turn)
      }
    }
  }
}

pub type Outcome = locked | too_late | already_solved | unrecognized | already_tried | right | wrong

// A word that `is_garbled` was typed with a character that Unicode hasn't assigned.
pub fn Model.guess(edit self, team: Str, at: Size, word: Str, is_garbled: Bool) -> Outcome {
  clue = copy @clues[at]
  if not @opened.has((team, clue.title)) { return :locked }
  if @has_ended { return :too_late }

  is_late = @solve_time(team, clue) is not none
  if is_garbled {
    return if is_late { :already_solved } else { :unrecognized }
  }

  is_repeat = @guesses.any(it => it.team == team and it.clue == clue.title and it.word == word)
  @guesses.push(Guess { team, clue: clue.title, word, turn: @turn, is_late })
  if is_late { return :already_solved }
  if is_repeat { return :already_tried }
  if clue.answers.has(word) { :right } else { :wrong }
}

pub fn Model.accept(edit self, at: Size, word: Str) -> Bool {
  if @clues[at].answers.has(word) { return false }
  @clues[at].answers.push(word)
  true
}

pub fn Model.withdraw(edit self, at: Size, word: Str) -> Bool {
  was_sent = @guesses.any(it => it.clue == @clues[at].title and it.word == word and not it.is_late)
  if was_sent or @clues[at].answers.all(answer => answer == word) { return false }
  @clues[at].answers.retain(answer => answer != word)
  true
}

// `to` is its position afterward.
pub fn Model.move(edit self, at: Size, to: Size) -> Bool {
  var clues = copy @clues
  moved = clues.remove(at)
  if clues[..to].any(it => it.sources.has(moved.title)) { return false }
  if clues[to..].any(it => moved.sources.has(it.title)) { return false }
  clues.insert(to, moved)
  @clues = clues
  true
}

pub fn Model.delete(edit self, at: Size) -> Bool {
  title = copy @clues[at].title
  if @teams.any(team => @opened.has((team, title))) { return false }
  if @clues.any(it => it.sources.has(title)) { return false }
  _ = @clues.remove(at)
  true
}

// A plain model of the brief and NOTES.md. It keeps every guess in a list, and goes through that
// for each question. Teams and clues go by name, and times by the number of the turn.

pub data Clue { title: Text, answers: List<Text>, needed: Int = 0, sources: List<Text> = [] }

// The server doesn't save a guess that `is_late`, at a clue that was already solved.
pub data Guess { team: Text, clue: Text, word: Text, turn: Int, is_late: Bool }

pub data Card { clue: Text, opened_at: Int, solved_at: Int? }
pub data Row { rank: Int, team: Text, solved: Int, reached_at: Int?, solves: List<Int> }

// `solved_at` is only there if it changed.
pub data Change {
  team: Text,
  is_earlier: Bool,
  solved_at: Int?,
  old_rank: Int?,
  new_rank: Int?,
  given_back: Int,
}

// A request for help is made at the end of its turn, after any guess.
pub data Request { team: Text, clue: Text, turn: Int, status: Status = :waiting }

pub type Status = waiting | answered | free | repaired | closed | withdrawn

pub const hours_a_turn = 5

// It begins as scene.tests does.
pub data Model {
  turn: Int = 0,
  organizer: Text = "olga",
  has_ended: Bool = false,
  last_turn_under_way: Int = 0,
  teams: List<Text> = ["Owls", "Foxes"],
  clues: List<Clue> = [
    Clue { title: "Anchor", answers: ["harbor", "harbour"] },
    Clue { title: "Bell", answers: ["st pauls"] },
    Clue { title: "Candle", answers: ["wick"] },
    Clue { title: "Vault", answers: ["gold"], needed: 2, sources: ["Anchor", "Bell", "Candle"] },
    Clue { title: "Summit", answers: ["flag"], needed: 1, sources: ["Vault"] },
  ],
  guesses: List<Guess> = [],
  opened: Map<(Text, Text), Int> = Map(),  // by team and clue
  help_per_week: Int = 0,
  requests: List<Request> = [],

  // By team. Unlike the server, this counts each request out and back.
  used: Map<Text, Int> = Map(),
}

// ## What people see

fn Model.solve_time(self, team: Str, clue: Clue) -> Int? {
  @guesses.first_where(
    it => it.team == team and it.clue == clue.title and clue.answers.has(it.word)
  )?.turn
}

pub fn Model.board(self, team: Str) -> List<Card> {
  @clues.filter_map(clue => Card {
    clue: clue.title,
    opened_at: try @opened.get((team, clue.title)),
    solved_at: @solve_time(team, clue),
  })
}

pub fn Model.standings(self) -> List<Row> {
  var rows = @teams.map(team => {
    solves = @clues.filter_map(clue => @solve_time(team, clue)).sorted()
    Row { rank: 1, team, solved: solves.size, reached_at: solves.max(), solves }
  })

  rows.sort_by(row => (-row.solved, row.reached_at else 0))
  for at in 1..rows.size {
    is_level =
      (rows[at].solved, rows[at].reached_at) == (rows[at - 1].solved, rows[at - 1].reached_at)
    rows[at].rank = if is_level { rows[at - 1].rank } else { at + 1 }
  }

  rows
}

fn Model.weeks(self) -> Int { 1 + @last_turn_under_way * hours_a_turn / 168 }

pub fn Model.help_left(self, team: Str) -> Int {
  @help_per_week * @weeks() - (@used.get(team) else 0)
}

// What a new answer to the clue at this position has done to each team.
pub fn Model.changes_since(self, earlier: Model, at: Size) -> List<Change> {
  changes = @standings().map(row => {
    old_row =
      copy (earlier.standings().first_where(it => it.team == row.team) else panic("no such team"))
    (was, now) =
      (earlier.solve_time(row.team, earlier.clues[at]), @solve_time(row.team, @clues[at]))
    Change {
      team: row.team,
      is_earlier: was is not none and was != now,
      solved_at: if was != now { now } else { none },
      old_rank: if old_row.solved > 0 { old_row.rank } else { none },
      new_rank: if row.solved > 0 { row.rank } else { none },
      given_back: @help_left(row.team) - earlier.help_left(row.team),
    }
  })

  changes.filter(it => it.solved_at is not none or it.old_rank != it.new_rank)
}

// ## What people do
// Each of these that returns a Bool says whether it's allowed, and otherwise changes nothing.

pub fn Model.open_clues(edit self) {
  for team in copy @teams {
    solved = @clues.filter(clue => @solve_time(team, clue) is not none)
    for clue in copy @clues {
      if solved.count(it => clue.sources.has(it.title)) >= clue.needed {
        _ = @opened.get_or_insert((team, clue.title), @turn)
      }
    }
  }
}

pub type Outcome = locked | too_late | already_solved | unrecognized | already_tried | right | wrong

// A word that `is_garbled` was typed with a character that Unicode hasn't assigned.
pub fn Model.guess(edit self, team: Str, at: Size, word: Str, is_garbled: Bool) -> Outcome {
  clue = copy @clues[at]
  if not @opened.has((team, clue.title)) { return :locked }
  if @has_ended { return :too_late }

  is_late = @solve_time(team, clue) is not none
  if is_garbled {
    return if is_late { :already_solved } else { :unrecognized }
  }

  is_repeat = @guesses.any(it => it.team == team and it.clue == clue.title and it.word == word)
  @guesses.push(Guess { team, clue: clue.title, word, turn: @turn, is_late })
  if is_late { return :already_solved }
  if is_repeat { return :already_tried }
  if not clue.answers.has(word) { return :wrong }
  @give_back_help(at)
  :right
}

pub fn Model.accept(edit self, at: Size, word: Str) -> Bool {
  if @clues[at].answers.has(word) { return false }
  @clues[at].answers.push(word)
  @give_back_help(at)
  true
}

pub fn Model.withdraw(edit self, at: Size, word: Str) -> Bool {
  was_sent = @guesses.any(it => it.clue == @clues[at].title and it.word == word and not it.is_late)
  if was_sent or @clues[at].answers.all(answer => answer == word) { return false }
  @clues[at].answers.retain(answer => answer != word)
  true
}

// `to` is its position afterward.
pub fn Model.move(edit self, at: Size, to: Size) -> Bool {
  var clues = copy @clues
  moved = clues.remove(at)
  if clues[..to].any(it => it.sources.has(moved.title)) { return false }
  if clues[to..].any(it => moved.sources.has(it.title)) { return false }
  clues.insert(to, moved)
  @clues = clues
  true
}

pub fn Model.delete(edit self, at: Size) -> Bool {
  title = copy @clues[at].title
  if @teams.any(team => @opened.has((team, title))) { return false }
  if @clues.any(it => it.sources.has(title)) { return false }
  _ = @clues.remove(at)
  true
}

// Olga and Pat are the organizers, and neither plays.
pub fn Model.hand_over(edit self, to: Str) -> Bool {
  if to == @organizer or to is not "olga" | "pat" { return false }
  @organizer = to
  true
}

// ## Help

pub fn Model.allow_help(edit self, per_week: Int) -> Bool {
  if @used.any((_, count) => count > per_week * @weeks()) { return false }
  @help_per_week = per_week
  true
}

pub fn Model.ask(edit self, team: Str, at: Size) -> Bool {
  clue = copy @clues[at]
  if @has_ended or not @opened.has((team, clue.title)) { return false }
  if @solve_time(team, clue) is not none or @help_left(team) == 0 { return false }
  if @requests.any(it => it.team == team and it.clue == clue.title and it.status is :waiting) {
    return false
  }

  @requests.push(Request { team, clue: clue.title, turn: @turn })
  @used.get_or_insert(team, 0) += 1
  true
}

// Answers or withdraws the request at this position.
pub fn Model.finish(edit self, number: Size, status: Status) -> Bool {
  if @requests[number].status is not :waiting { return false }
  @settle(number, status)
  true
}

fn Model.give_back_help(edit self, at: Size) {
  for number, request in copy @requests {
    if request.clue != @clues[at].title { continue }
    solved_at = @solve_time(request.team, @clues[at]) else continue
    if request.status is :waiting { @settle(number, :closed) }
    if request.status is :answered and request.turn >= solved_at { @settle(number, :repaired) }
  }
}

fn Model.settle(edit self, number: Size, status: Status) {
  @requests[number].status = status
  if status is not :answered { @used.get_or_insert(copy @requests[number].team, 0) -= 1 }
}

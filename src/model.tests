// Three teams guess at random while the organizer accepts answers and changes gates. The model
// knows only the brief: it keeps every guess in a list, and goes through that for each question.
// Teams, clues and words go by number, and a guess's time is its place in the list.
import random
import server/scenarios { TestClient, wait }
import ./board
import ./main { play }
import ./scene { Scene, running_hunt }
import ./standings

const team_names = ["Owls", "Foxes", "Elks"]
const titles = ["Anchor", "Bell", "Candle", "Vault", "Summit"]
const words = ["harbor", "st pauls", "wick", "gold", "flag"]

type Model {
  guesses: List<(Int, Int, Int)> = [],                                    // team, clue and word
  accepted: List<(Int, Int)> = [(0, 0), (1, 1), (2, 2), (3, 3), (4, 4)],  // clue and word
  gates: List<(Int, List<Int>)> = [(0, []), (0, []), (0, []), (2, [0, 1, 2]), (1, [3])],
  opened: Set<(Int, Int)> = Set(),  // team and clue
}

fn Model.solve_time(self, team: Int, clue: Int) -> Int? {
  @guesses.find_where(it => (it.0, it.1) == (team, clue) and @accepted.has((clue, it.2)))
}

fn Model.open_clues(edit self) {
  for team in 0..3 {
    for clue, (needed, sources) in copy @gates {
      if sources.count(it => @solve_time(team, it) is not none) >= needed {
        _ = @opened.add((team, clue))
      }
    }
  }
}

fn Model.board(self, team: Int) -> List<(Text, Bool)> {
  clues = [0, 1, 2, 3, 4].filter(clue => @opened.has((team, clue)))
  clues.map(clue => (Text(titles[clue]), @solve_time(team, clue) is not none))
}

fn Model.standings(self) -> List<Text> {
  rows = [0, 1, 2].map(team => {
    times = [0, 1, 2, 3, 4].filter_map(clue => @solve_time(team, clue))
    (-times.size, times.max() else 0, team)
  })

  rows.sorted().map(((minus_solved, _, team)) => "{team_names[team]} {-minus_solved}")
}

fn take_a_turn(edit model: Model, edit rng: random.Rng, hunt: Scene, players: [TestClient]) {
  (team, clue, word) = (rng.below(3), rng.below(5), rng.below(5))
  text = if rng.below(2) == 0 { Text(words[word]) } else { " {words[word].upper_ascii()}?!" }
  match rng.below(12) {
    0 | 1 if not model.accepted.has((clue, word)) => {
      hunt.accept(titles[clue], text)
      model.accepted.push((clue, word))
    }
    2 => {
      sources = [0, 1, 2, 3].filter(source => source < clue and rng.below(3) > 0)
      needed = if sources.is_empty() { 0 } else { 1 + rng.below(sources.size) }
      hunt.set_gate(titles[clue], needed, sources.map(source => titles[source]))
      model.gates[clue] = (needed, sources)
    }
    _ if model.opened.has((team, clue)) => {
      _ = hunt.guess(players[team], titles[clue], text)
      model.guesses.push((team, clue, word))
    }
    else => {
      expect hunt.guess(players[team], titles[clue], text) fails e and e.kind is :not_found
    }
  }
}

test "the boards and the standings match the model after every turn" with scenarios {
  set_time_limit(3m)
  seed = each(1..=12)
  play(() => {
    (hunt, ann, bo) = running_hunt()
    players = [ann, bo, hunt.captain("cy", "Elks")]
    var model = Model {}, rng = random.new(seed)
    model.open_clues()
    for _ in 0..70 {
      wait(1s)
      take_a_turn(edit model, edit rng, hunt, players)
      model.open_clues()
      expect hunt.olga.send(Server.standings.list(hunt.hunt_id)).map(it => "{it.team} {it.solved}")
        == model.standings()
      for team, player in players {
        cards = player.send(Server.board.cards(hunt.hunt_id))
        expect cards.map(it => (copy it.title, it.solved_at is not none)) == model.board(team)
      }
    }
  })
}

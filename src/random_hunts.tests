// Teams guess at random while the organizer changes the hunt under them. Each turn is taken both on
// the server and in model.tests.
import calls { CallError, Edit }
import random { Rng }
import server/scenarios { TestClient, wait }
import ./account { joined }
import ./board
import ./fixtures { spring }
import ./help_desk
import ./hunts
import ./main { play }
import ./model { Card, Change, Clue, Model, Outcome, Row, Status }
import ./people { invited }
import ./repair
import ./rows { Details }
import ./scene { Scene, restart, running_hunt }
import ./standings
import ./teams
import ./writing

const words = ["harbor", "st pauls", "wick", "gold", "flag"]
const unassigned = "\u{378}"
const turn_time = 1h * model.hours_a_turn

type Game {
  hunt: Scene,
  colleague: TestClient,  // A handover swaps them with `hunt.organizer`.
  players: List<TestClient>,
  began: Moment,
  rng: Rng,
  model: Model = Model {},
  request_ids: List<Text> = [],  // in the model's order
}

test "the verdicts, boards, standings, previews and help match the model at every turn"
    with scenarios {
  set_time_limit(10m)
  seed = each(1..=12)
  play(() => {
    began = Clock.now()
    (hunt, ann, cy) = running_hunt()
    (colleague, _) = invited("pat", :organizer)
    var game = Game { hunt, colleague, players: [ann, cy], began, rng: random.new(seed) }
    game.add_team()
    game.allow_help(3)
    game.model.open_clues()
    for turn in 1..=120 {
      wait(began + turn_time * turn + 1s - Clock.now(), jumps: 1)
      game.model.turn = turn
      if not game.model.has_ended { game.model.last_turn_under_way = turn }
      game.take_a_turn()
      game.model.open_clues()
      game.see_to_help()
      game.compare()
    }
  })
}

fn Game.turn_at(self, time: Moment) -> Int { (time - @began).ms() / turn_time.ms() }

fn Game.compare(self) {
  rows = @hunt.organizer.send(Server.standings.list(@hunt.hunt_id)).map(it => Row {
    rank: it.rank,
    team: it.team,
    solved: it.solved,
    reached_at: it.reached_at.map(time => @turn_at(time)),
    solves: it.solves.map(time => @turn_at(time)),
  })

  expect rows == @model.standings()
  expect @colleague.send(Server.hunts.one(@hunt.hunt_id)).organizer == @model.organizer
  for at, player in @players {
    cards = player.send(Server.board.cards(@hunt.hunt_id)).map(it => Card {
      clue: it.title,
      opened_at: @turn_at(it.opened_at),
      solved_at: it.solved_at.map(time => @turn_at(time)),
    })

    expect cards == @model.board(@model.teams[at])
    if not cards.is_empty() { @compare_help(player, @model.teams[at], cards) }
  }

  expect @hunt.organizer.send(Server.help_desk.waiting_count(@hunt.hunt_id))
    == @model.requests.count(it => it.status is :waiting)
}

fn Game.compare_help(self, player: TestClient, team: Str, cards: [Card]) {
  for card in cards {
    shown = @hunt.help(player, card.clue)
    expected = @model.requests.filter(
      it => it.team == team and it.clue == card.clue and it.status is not :withdrawn
    )

    expect shown.left == @model.help_left(team)
    expect shown.requests.map(it => (@turn_at(it.asked_at), it.fate.name))
      == expected.map(it => (it.turn, it.status.name))
  }
}

fn Game.take_a_turn(edit self) {
  (at, word) = (@rng.below(@model.clues.size), words[@rng.below(words.size)])
  spellings = [Text(word), " {word.upper_ascii()}?!", "{word}{unassigned}"]
  text = spellings[if @rng.below(8) == 0 { 2 } else { @rng.below(2) }]
  title = copy @model.clues[at].title
  match @rng.below(51) {
    0..=5 => @accept(at, word, text)
    6..=9 => {
      (needed, sources) = @draw_gate(at)
      @hunt.set_gate(title, needed, sources.map(it => it[..]))
      @model.clues[at] = Clue { ..@model.clues[at], needed, sources }
    }
    10..=12 => {
      withdrawing = Server.repair.withdraw(@hunt.hunt_id, @hunt.id(title), text)
      expect is_taken(() => @hunt.organizer.send(withdrawing)) == @model.withdraw(at, word)
    }
    13 | 14 => @add_clue(word, text)
    15 | 16 => @move(at)
    17..=19 => {
      expect is_taken(() => @hunt.delete(title)) == @model.delete(at)
    }
    20 => @add_team()
    21 => { restart() }
    22 if not @model.has_ended => {
      @hunt.end()
      @model.has_ended = true
    }
    22..=28 if @model.has_ended => @reopen()
    29..=31 => @hand_over()
    else => @guess(at, word, text)
  }
}

// Any failure but a refusal fails the test.
fn is_taken(call: fn() fails CallError) -> Bool {
  call() catch e {
    expect e.kind is :invalid
    return false
  }

  true
}

fn Game.guess(edit self, at: Size, word: Str, text: Str) {
  team = @rng.below(@players.size)
  expected = @model.guess(copy @model.teams[team], at, word, text.contains(unassigned))
  expect @outcome(@players[team], @model.clues[at].title, text) == expected
}

fn Game.outcome(self, player: TestClient, title: Str, text: Str) -> Outcome {
  verdict = @hunt.guess(player, title, text) catch e {
    if e.kind is :not_found { return :locked }
    if e.message.contains("we don't recognize") { return :unrecognized }
    expect e.message.starts_with("The hunt has ended")
    return :too_late
  }

  match verdict {
    :right => :right
    :wrong => :wrong
    :already_tried(_) => :already_tried
    :already_solved => :already_solved
  }
}

// `compare` then checks that accepting did the same as it did in the model.
fn Game.accept(edit self, at: Size, word: Str, text: Str) {
  (earlier, title) = (copy @model, copy @model.clues[at].title)
  effects = @hunt.organizer.send(Server.repair.preview(@hunt.hunt_id, @hunt.id(title), text))
  expect is_taken(() => @hunt.accept(title, text)) == @model.accept(at, word)
  foretold = effects.map(it => Change {
    team: it.team,
    is_earlier: it.gain is :earlier_time(_),
    solved_at: if it.gain is :solve(time) | :earlier_time(time) { @turn_at(time) } else { none },
    old_rank: it.old_rank,
    new_rank: it.new_rank,
    given_back: it.given_back,
  })

  expect foretold == @model.changes_since(earlier, at)
}

// Returns how many solves the clue at this position will need, and of which clues.
fn Game.draw_gate(edit self, at: Size) -> (Int, List<Text>) {
  sources = @model.clues[..at].map(it => copy it.title).filter(_ => @rng.below(3) > 0)
  (if sources.is_empty() { 0 } else { 1 + @rng.below(sources.size) }, sources)
}

fn Game.add_clue(edit self, word: Str, text: Str) {
  title = "Clue {@model.turn}"
  (needed, sources) = @draw_gate(@model.clues.size)
  @hunt.write(title, text, needed: needed, after: sources.map(it => it[..]))
  @model.clues.push(Clue { title, answers: [word], needed, sources })
}

fn Game.move(edit self, at: Size) {
  var ids = @model.clues.map(it => @hunt.id(it.title))
  moved_id = ids.remove(at)
  to = @rng.below(ids.size + 1)
  moving = Server.writing.move(@hunt.hunt_id, moved_id, ids.get(to))
  expect is_taken(() => @hunt.organizer.send(moving)) == @model.move(at, to)
}

fn Game.add_team(edit self) {
  (player, name) = (joined("player-{@model.turn}"), "Team {@model.turn}")
  expect is_taken(() => player.send(Server.teams.create(@hunt.hunt_id, name))) != @model.has_ended
  if @model.has_ended { return }
  @players.push(player)
  @model.teams.push(name)
}

fn Game.reopen(edit self) {
  was = @hunt.details()
  change = Edit.of(was, Details { ..was, ends: spring.ends })
  _ = @hunt.organizer.send(Server.hunts.update(@hunt.hunt_id, change))
  @model.has_ended = false
  @model.last_turn_under_way = @model.turn
}

fn Game.hand_over(edit self) {
  to = ["olga", "pat", "ann"][@rng.below(3)]
  expect @hunt.hand_over(@colleague, to) fails e and e.kind is :forbidden
  is_welcome = @model.hand_over(to)
  expect is_taken(() => { _ = @hunt.hand_over(@hunt.organizer, to) }) == is_welcome
  if is_welcome { @colleague = replace(edit @hunt.organizer, copy @colleague) }
}

// Each turn ends with one of these.
fn Game.see_to_help(edit self) {
  match @rng.below(16) {
    0 => @allow_help(@rng.below(5))
    1..=7 if not @request_ids.is_empty() => @finish_a_request()
    else => @ask()
  }
}

fn Game.allow_help(edit self, per_week: Int) {
  expect is_taken(() => @hunt.allow_help(per_week)) == @model.allow_help(per_week)
}

fn Game.ask(edit self) {
  (team, at) = (@rng.below(@players.size), @rng.below(@model.clues.size))
  is_welcome = @model.ask(copy @model.teams[team], at)
  id = @hunt.ask(@players[team], @model.clues[at].title) catch e {
    expect not is_welcome and e.kind is :invalid | :not_found
    return
  }

  expect is_welcome
  @request_ids.push(id)
}

// This picks one of the latest few, which may or may not still be waiting.
fn Game.finish_a_request(edit self) {
  number = @request_ids.size - 1 - @rng.below(min(@request_ids.size, 3))
  (request, id) = (copy @model.requests[number], copy @request_ids[number])
  player = copy @players[@model.teams.find(request.team) else panic("no such team")]
  status = [Status.withdrawn, :free, :answered, :answered, :answered][@rng.below(5)]
  was_waiting = @model.finish(number, status)
  {
    if status is :withdrawn {
      @hunt.withdraw(player, request.clue, id)
    } else {
      @hunt.reply(request.team, request.clue, id, is_free: status is :free)
    }
  } catch e {
    expect not was_waiting and e.message.starts_with("That request ")
    return
  }

  expect was_waiting
}

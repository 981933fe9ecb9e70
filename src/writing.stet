// How an organizer writes a hunt's clues, and decides what opens each.
import calls { Edit, Seen }
import server/backend { Tx, User }
import server/private_rows { Private }
import ./access
import ./answers
import ./credit
import ./opening
import ./pictures
import ./rows { Clue, ClueText, Title }
import ./state { State }
import ./trail { Gate, Step, Trail, first_out_of_order }
import ./validity { answers_are_filed_right, is_valid }

// What the clue editor's form holds. A clue with no sources is open from the start.
pub data ClueForm { title: Title, text: ClueText, sources: List<Text> = [], needed: Int = 1 }

pub data WrittenClue {
  key id: Text,
  form: ClueForm,
  answers: List<answers.Accepted>,
  picture: Int?,  // its version, if there is one
  hints: List<Text>,
  opened_count: Int,
  solved_count: Int,
}

// Gives all of a hunt's clues, in order.
export query list(user: User, db: State, hunt_id: Text) -> List<WrittenClue> {
  steps = access.own_trail(db, user, hunt_id).steps
  teams = db.teams.all().under(hunt_id).keys()
  steps.map(step => {
    (id, clue) = (step.clue_id, access.own_clue(db, user, hunt_id, step.clue_id))
    WrittenClue {
      id,
      form: form_for(clue, step.gate),
      answers: answers.of_clue(db, user, hunt_id, id),
      picture: pictures.version(clue),
      hints: clue.hints.map(hint => Text(hint.text)),
      opened_count: db.opened_count(id),
      solved_count: teams.count(
        ((_, team_id)) => credit.solved_at(db, hunt_id, team_id, id) is not none
      ),
    }
  })
}

fn form_for(clue: Clue, gate: Gate) -> ClueForm {
  ClueForm {
    title: clue.title,
    text: clue.text,
    sources: gate.sources,
    needed: max(gate.needed, 1),
  }
}

// Adds a clue at the end of the hunt. `answer_lines` has an answer on each line.
export mutation add(
  user: User,
  edit db: State,
  edit tx: Tx,
  hunt_id: Text,
  form: ClueForm,
  answer_lines: ClueText,
) -> Text {
  // sample.stet calls this in a loop, so its proof goes by these claims.
  claim if succeeds { answers.are_only_added(old db, db, hunt_id) }
  claim if succeeds { other_clues_stay(old db, db, hunt_id) }
  claim if succeeds and is_valid(old db) { is_valid(db) }
  claim if succeeds and answers_are_filed_right(old db.answers) {
    answers_are_filed_right(db.answers)
  }

  var steps = access.own_trail(db, user, hunt_id).steps
  clue_id = tx.new_id()
  steps.push(Step { clue_id, gate: gate_from(form, steps) })
  db.clues.insert((hunt_id, clue_id), Private(hunt_id, Clue { title: form.title, text: form.text }))
  answers.add_lines(edit db, edit tx, hunt_id, clue_id, answer_lines)
  save_trail(edit db, user, hunt_id, steps)
  opening.open_earned_for_all(edit db, hunt_id, tx.now)
  clue_id
}

pub spec fn other_clues_stay(before: State, after: State, hunt_id: Str) -> Bool {
  every other_id: Text {
    if other_id != hunt_id {
      identical(before.trails.row(other_id), after.trails.row(other_id)) and every id: Text {
        identical(before.clues.row((other_id, id)), after.clues.row((other_id, id)))
      }
    }
  }
}

export mutation update(
  user: User,
  edit db: State,
  edit tx: Tx,
  hunt_id: Text,
  clue_id: Text,
  change: Edit<ClueForm>,
) -> ClueForm {
  var clue = access.own_clue(db, user, hunt_id, clue_id)
  var steps = db.trail(hunt_id).steps
  at = position(db, hunt_id, clue_id)
  form = change.over(form_for(clue, steps[at].gate))
  gate = gate_from(form, steps[..at])
  if (form.title, form.text) != (clue.title, clue.text) {
    clue = Clue { ..clue, title: form.title, text: form.text, revised_at: tx.now }
    db.clues.put((hunt_id, clue_id), Private(hunt_id, clue))
  }

  steps[at].gate = gate
  save_trail(edit db, user, hunt_id, steps)
  opening.open_earned_for_all(edit db, hunt_id, tx.now)
  form_for(clue, gate)
}

// Moves a clue to just before another, or else to the end.
export mutation move(user: User, edit db: State, hunt_id: Text, clue_id: Text, before: Text?) {
  var steps = access.own_trail(db, user, hunt_id).steps
  from = position(db, hunt_id, clue_id)
  to = if before is some(next_id) { position(db, hunt_id, next_id) } else { steps.size }
  moved = steps.remove(from)
  steps.insert(if to > from { to - 1 } else { to }, moved)
  proof trail.reordering_keeps_the_clues(steps, db.trail(hunt_id).steps)
  save_trail(edit db, user, hunt_id, steps)
}

export mutation delete(
  user: User,
  edit db: State,
  hunt_id: Text,
  clue_id: Text,
  seen: Seen<ClueForm>,
) {
  clue = access.own_clue(db, user, hunt_id, clue_id)
  var steps = db.trail(hunt_id).steps
  removed = steps.remove(position(db, hunt_id, clue_id))
  seen.check_unchanged(form_for(clue, removed.gate))
  if db.opened_count(clue_id) > 0 {
    fail calls.invalid("A team has opened this clue, so it has to stay. You can still reword it.")
  }

  if steps.first_where(step => step.gate.sources.has(clue_id)) is some(next) {
    title = access.own_clue(db, user, hunt_id, next.clue_id).title
    fail calls.invalid("This clue leads to “{title}”. Change what opens that one first.")
  }

  save_trail(edit db, user, hunt_id, steps)
  if db.guesses.count_under((hunt_id, clue_id)) > 0 { panic("nobody can guess at a locked clue") }
  _ = db.answers.remove_range(:under((hunt_id, clue_id)))
  db.clues.remove((hunt_id, clue_id))
}

fn position(db: State, hunt_id: Str, clue_id: Str) -> Size {
  db.trail(hunt_id).position(clue_id) else fail calls.not_found("That clue has been deleted.")
}

fn gate_from(form: ClueForm, earlier: [Step]) -> Gate {
  claim if succeeds and earlier.all_distinct(step => step.clue_id) {
    result.sources.all_distinct(id => id)
  }

  // Going by the trail leaves out repeats, which would count one solve twice.
  sources = earlier.map(step => copy step.clue_id).filter(id => form.sources.has(id))
  if not form.sources.all(id => sources.has(id)) {
    fail calls.invalid("A clue can only be opened by clues that come before it.")
  }

  if sources.is_empty() { return Gate {} }
  if not (1 <= form.needed <= sources.size) {
    fail calls.invalid("Choose a number from 1 to {sources.size}.", field: "needed")
  }

  Gate { needed: form.needed, sources }
}

fn save_trail(edit db: State, user: User, hunt_id: Str, take steps: List<Step>) {
  if first_out_of_order(steps) is some(at) {
    title = access.own_clue(db, user, hunt_id, steps[at].clue_id).title
    fail calls.invalid("“{title}” has to come after the clues that open it.")
  }

  db.trails.put(hunt_id, Trail { steps })
}

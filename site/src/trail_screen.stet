// The organizer's list of all a hunt's clues.
import icons { Icon }
import locale
import extra/sortable { Sortable }
import ../../src/writing { WrittenClue }
import ./hunt_layout { HuntLayout }
import ./trail_map { Stop, TrailMap }

view TrailScreen(hunt_id: Text) at "/hunts/{hunt_id}/trail" in HuntLayout {
  live saved = await Server.writing.list(hunt_id)

  // A clue that has been dragged stays where it was dropped until the server replies.
  live clues = {
    var shown = copy @saved
    for call in Server.writing.move.pending {
      move_before(edit shown, call.args.clue_id, call.args.before)
    }

    shown
  }

  <title>"Clues"</title>
  <header>
    <h2>{@clues.size.with_noun("clue", "clues")}</h2>
    <a class="button primary" href="/hunts/{hunt_id}/trail/new">
      <Icon name={icons.plus}/>"New clue"
    </a>
  </header>
  if @clues.is_empty() {
    <p class="empty">
      "Write a few clues that are open from the start, and then the ones that they lead to."
    </p>
  } else {
    <TrailMap stops={@saved.map(clue => stop_for(hunt_id, clue))}/>
    <Sortable
      class="trail"
      items={@clues}
      id={clue => clue.id}
      name={clue => clue.form.title}
      label="Clues"
      by_handle_only={true}
      on.move={Server.writing.move(hunt_id, value.id, value.before)}
    >
      view row(clue) {
        <ClueRow hunt_id={hunt_id} clue={clue} gate={describe_gate(clue, @clues)}/>
      }
    </Sortable>
  }
}

view ClueRow(hunt_id: Str, clue: WrittenClue, gate: Str) {
  <div class="trail-row">
    <div>
      <h3><a href="/hunts/{hunt_id}/trail/{clue.id}">{clue.form.title}</a></h3>
      <small class="gate muted">{gate}</small>
    </div>
    <div class="row answers">
      for answer in clue.answers { <span class="phrase">{answer.text}</span> }
    </div>
    <small class="reach muted">
      if clue.opened_count == 0 {
        "Not opened yet"
      } else {
        <progress aria-hidden="true" value={clue.solved_count} max={clue.opened_count}></progress>
        "Solved by {clue.solved_count} of {clue.opened_count}"
      }
    </small>
  </div>
}

fn describe_gate(clue: WrittenClue, clues: [WrittenClue]) -> Text {
  titles = clues.filter(it => clue.form.sources.has(it.id)).map(it => Text(it.form.title))
  match clue.form.needed {
    _ if titles.is_empty() => "Open from the start"
    needed if needed == titles.size => "Opens after {locale.list(titles)}"
    1 => "Opens after {locale.list(titles, :disjunction)}"
    needed => "Opens after any {needed} of {locale.list(titles)}"
  }
}

fn stop_for(hunt_id: Str, clue: WrittenClue) -> Stop {
  form = clue.form
  Stop {
    id: clue.id,
    title: form.title,
    note: if form.sources.is_empty() {
      "Start"
    } else {
      "Needs {form.needed} of {form.sources.size}"
    },
    sources: form.sources,
    link: "/hunts/{hunt_id}/trail/{clue.id}",
  }
}

fn move_before(edit clues: List<WrittenClue>, clue_id: Str, next_id: Text?) {
  from = clues.find_where(clue => clue.id == clue_id) else return
  moved = clues.remove(from)
  clues.insert(clues.find_where(clue => clue.id == next_id) else clues.size, moved)
}

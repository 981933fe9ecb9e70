// A saved clue's hints, beside its editor.
import ../../src/notes
import ../../src/writing { WrittenClue }
import ./layout { OneLineForm }

pub view HintsCard(hunt_id: Str, clue: WrittenClue) {
  <div class="card stack">
    <h3>"Hints"</h3>
    <small class="muted">"Every team that has opened this clue sees them."</small>
    <ul class="list">
      for hint in clue.hints {
        <li>
          <div>{hint}</div>
          <button
            class="ghost small"
            aria-label="Remove {hint}"
            on.click={await Server.notes.remove_hint(hunt_id, clue.id, hint)}
          >
            "Remove"
          </button>
        </li>
      }
    </ul>
    <OneLineForm
      label="New hint"
      verb="Post"
      on.submit={
        await Server.notes.add_hint(hunt_id, clue.id, form)
        form.reset()
      }
    />
  </div>
}

// Shows what accepting an answer would do, before the organizer does it.
import locale
import widgets/dialog
import widgets/toasts
import ../../src/repair { Effect }
import ../../src/rows { Phrase }

pub data Proposal { clue_id: Text, clue: Text, text: Phrase }

pub view AcceptDialog(hunt_id: Str, proposal: Proposal, on.close) {
  live effects = Server.repair.preview(hunt_id, proposal.clue_id, proposal.text)

  <dialog.Dialog aria-label="Accept an answer" class="accepting" on.close={on.close()}>
    <form
      on.submit={
        await Server.repair.accept(hunt_id, proposal.clue_id, proposal.text)
        toasts.show("“{proposal.text}” is now an answer to {proposal.clue}.", kind: :success)
        await on.close()
      }
    >
      <h2>"Accept “{proposal.text}” for {proposal.clue}?"</h2>
      if @effects is some(effects) {
        <Effects effects={effects}/>
      } else {
        <p class="muted">"Reworking the standings…"</p>
      }
      <footer>
        <button type="button" on.click={on.close()}>"Cancel"</button>
        <button class="primary" disabled={@effects is none}>"Accept it"</button>
      </footer>
    </form>
  </dialog.Dialog>
}

view Effects(effects: [Effect]) {
  if effects.is_empty() {
    <p>"This changes no team's credit or rank."</p>
  } else {
    <ul class="list effects">
      for effect in effects {
        <li>
          <div>
            <strong>{effect.team}</strong>
            <small>{describe_gain(effect)}</small>
            if effect.given_back > 0 {
              <small>"Gets {effect.given_back.with_noun("help request")} back"</small>
            }
          </div>
          <RankChange effect={effect}/>
        </li>
      }
    </ul>
  }
  <p class="muted">"Once a team has sent an accepted answer, it can't be taken back."</p>
}

fn describe_gain(effect: Effect) -> Text {
  match effect.gain {
    :solve(at) => "Solves it, as of {locale.date_time(at)}"
    :earlier_time(at) => "Its solve moves back to {locale.date_time(at)}"
    :nothing => "Keeps its credit"
  }
}

view RankChange(effect: Effect) {
  new = effect.new_rank else return

  match effect.old_rank {
    none => <span class="badge success">"Enters at {new}"</span>
    some(was) if new < was => <span class="badge success">"Up from {was} to {new}"</span>
    some(was) if new > was => <span class="badge warning">"Down from {was} to {new}"</span>
    else => <span class="badge">"Stays at {new}"</span>
  }
}

// A saved clue's answers, beside its editor.
import ../../src/repair
import ../../src/rows { Phrase }
import ../../src/writing { WrittenClue }
import ./accept_dialog { AcceptDialog, Proposal }
import ./layout { OneLineForm }

pub view AnswersCard(hunt_id: Str, clue: WrittenClue) {
  var proposal: Proposal? = none

  fn propose(text: Phrase) {
    // If this can't be an answer, it's refused here, at its field, and not in the dialog.
    _ = await Server.repair.preview(hunt_id, clue.id, text)
    @proposal = Proposal { clue_id: clue.id, clue: clue.form.title, text }
  }

  <div class="card stack">
    <h3>"Accepted answers"</h3>
    <ul class="list">
      for answer in clue.answers {
        <li>
          <span class="phrase">{answer.text}</span>
          if answer.sent_count > 0 {
            <small class="muted end">
              "Sent by {answer.sent_count.with_noun("team", "teams")}"
            </small>
          } else if clue.answers.size > 1 {
            <button
              class="ghost small end"
              aria-label="Remove {answer.text}"
              on.click={await Server.repair.withdraw(hunt_id, clue.id, answer.text)}
            >
              "Remove"
            </button>
          }
        </li>
      }
    </ul>
    <OneLineForm
      label="Another answer"
      verb="Add"
      on.submit={
        await propose(form)
        form.reset()
      }
    />
  </div>
  if @proposal is some(proposal) {
    <AcceptDialog hunt_id={hunt_id} proposal={proposal} on.close={@proposal = none}/>
  }
}

// Where the organizer writes a new clue, or changes one.
import calls
import editing { Draft }
import router
import widgets/dialog
import widgets/toasts
import ../../src/hunts { Summary }
import ../../src/writing { ClueForm, WrittenClue }
import ./answers_card { AnswersCard }
import ./clue_fields { GateFields, WordingFields }
import ./guess_parts { matching_advice }
import ./hints_card { HintsCard }
import ./hunt_layout { HuntLayout }
import ./needed_field { LastSave }
import ./picture_parts { PictureCard }

view NewClue(hunt_id: Text) at "/hunts/{hunt_id}/trail/new" in HuntLayout {
  live hunt = await Server.hunts.one(hunt_id)
  live clues = await Server.writing.list(hunt_id)
  var draft = Draft<ClueForm>.blank()

  <title>"New clue"</title>
  <h2>"New clue"</h2>
  <form
    class="card sheet"
    edits={edit @draft}
    key={hunt_id}
    on.submit={
      _ = await Server.writing.add(hunt_id, form)
      router.push("/hunts/{hunt_id}/trail")
    }
  >
    <WordingFields draft={edit @draft}/>
    <div class="stack tight">
      <label>"Accepted answers" <textarea name="answer_lines" rows="2" required></textarea></label>
      <small class="muted">"Put one on each line. {matching_advice}"</small>
    </div>
    <GateFields draft={edit @draft} earlier={@clues}/>
    if @hunt.phase is :running | :ended {
      <p class="alert warning">
        "The hunt has begun, so this opens at once for any team that has earned it."
      </p>
    }
    <footer>
      <button class="primary">"Add clue"</button>
      <button type="button" on.click={router.push("/hunts/{hunt_id}/trail")}>"Cancel"</button>
    </footer>
  </form>
}

view EditClue(hunt_id: Text, clue_id: Text) at "/hunts/{hunt_id}/trail/{clue_id}" in HuntLayout {
  live hunt = await Server.hunts.one(hunt_id)
  live clues = await Server.writing.list(hunt_id)

  <title>"Edit a clue"</title>
  if @clues.find_where(it => it.id == clue_id) is some(at) {
    clue = @clues[at]
    <h2>{clue.form.title}</h2>
    <div class="with-aside">
      <div class="stack">
        <ClueEditor hunt={@hunt} clue={clue} earlier={@clues[..at]} key={clue.id}/>
        <PictureCard hunt_id={hunt_id} clue={clue} key={clue.id}/>
      </div>
      <aside class="stack">
        <AnswersCard hunt_id={hunt_id} clue={clue} key={clue.id}/>
        <HintsCard hunt_id={hunt_id} clue={clue} key={clue.id}/>
        if clue.opened_count == 0 {
          <DeleteButton hunt_id={hunt_id} clue={clue}/>
        } else {
          <small class="muted">
            "This clue stays open for the {clue.opened_count.with_noun("team", "teams")} that reached it, whatever you change."
          </small>
        }
      </aside>
    </div>
  } else {
    <p class="empty">"That clue has been deleted."</p>
  }
}

view ClueEditor(hunt: Summary, clue: WrittenClue, earlier: [WrittenClue]) {
  var draft = Draft.of(clue.form)
  var times_saved = 0
  live last_save = LastSave { times_saved: @times_saved, needed: clue.form.needed }

  <form
    class="card"
    edits={edit @draft}
    key={clue.id}
    on.submit={
      await Server.writing.update(hunt.id, clue.id, form)
      @times_saved += 1
      toasts.show("The clue was saved.", kind: :success)
    }
  >
    <WordingFields draft={edit @draft}/>
    <GateFields draft={edit @draft} earlier={earlier} last_save={@last_save}/>
    if hunt.phase is :running | :ended {
      <p class="alert warning">
        "The hunt has begun, so saving can open this clue at once for any team that has earned it."
      </p>
    }
    <footer><button class="primary">"Save"</button></footer>
  </form>
}

view DeleteButton(hunt_id: Str, clue: WrittenClue) {
  live decision = calls.deciding_on(clue.form)

  <button
    class="danger"
    on.click={
      if await dialog.confirm(
        "Delete “{clue.form.title}”?",
        accept: "Delete it",
        is_destructive: true,
      ) {
        await Server.writing.delete(hunt_id, clue.id, @decision.seen)
        router.push("/hunts/{hunt_id}/trail")
      }
    }
  >
    "Delete this clue"
  </button>
}

// Where the organizer edits a hunt's details, and publishes, starts, ends or hands it over.
import editing { Draft }
import router
import widgets/dialog
import widgets/toasts
import ../../src/handover
import ../../src/hunts { Summary }
import ./hunt_layout { HuntLayout }
import ./hunt_parts { DetailsFields }
import ./layout { Field }
import ./next_stage { NextStage }

view Settings(hunt_id: Text) at "/hunts/{hunt_id}/settings" in HuntLayout {
  live hunt = await Server.hunts.one(hunt_id)

  <title>"Settings"</title>
  if @hunt.is_organizer {
    <div class="with-aside">
      <DetailsForm hunt={@hunt} key={@hunt.id}/>
      <aside class="stack">
        <NextStage hunt={@hunt}/>
        <HandoverForm hunt={@hunt}/>
        if @hunt.phase is :draft { <DeleteButton hunt_id={hunt_id}/> }
      </aside>
    </div>
  } else {
    <p class="empty">"Only this hunt's organizer can change it."</p>
  }
}

view DetailsForm(hunt: Summary) {
  var draft = Draft.of(hunt.details)

  <form
    class="card"
    edits={edit @draft}
    key={hunt.id}
    on.submit={
      await Server.hunts.update(hunt.id, form)
      toasts.show("The details were saved.", kind: :success)
    }
  >
    <DetailsFields draft={edit @draft} has_begun={hunt.phase is :running | :ended}/>
    <small class="muted">"Changing “Help requests a week” applies to all the weeks so far."</small>
    <footer><button class="primary">"Save"</button></footer>
  </form>
}

view HandoverForm(hunt: Summary) {
  fn hand_over(email: Text) {
    if await dialog.confirm(
      "Hand this hunt to {email.trim()}?",
      detail: "They'll be its only organizer from now on. You can't take it back yourself. Neither of you can play in this hunt afterward.",
      accept: "Hand it over",
      is_destructive: true,
    ) {
      name = await Server.handover.give(hunt.id, email)
      toasts.show("{name} now organizes {hunt.details.title}.", kind: :success)

      // Only its organizer can see a draft.
      if hunt.phase is :draft { router.push("/") } else { router.push("/hunts/{hunt.id}") }
    }
  }

  <form class="card stack" on.submit={await hand_over(form)}>
    <p>"Going away? Another organizer or an admin can run this hunt in your place."</p>
    <Field label="Colleague's email" name="email" type="email" required autocomplete="off"/>
    <button>"Hand over"</button>
  </form>
}

view DeleteButton(hunt_id: Str) {
  fn delete() {
    title = "Delete this draft and all its clues?"
    if await dialog.confirm(title, accept: "Delete it", is_destructive: true) {
      await Server.hunts.delete_draft(hunt_id)
      router.push("/")
    }
  }

  <button class="danger" on.click={await delete()}>"Delete this draft"</button>
}

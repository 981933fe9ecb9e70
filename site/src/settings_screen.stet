// Where the organizer edits a hunt's details, and publishes, starts, ends or hands it over.
import calls
import editing { Draft }
import locale
import router
import widgets/dialog
import widgets/toasts
import ../../src/handover
import ../../src/hunts { Summary }
import ../../src/schedule
import ./hunt_layout { HuntLayout }
import ./hunt_parts { DetailsFields }
import ./layout { Field }

view Settings(hunt_id: Text) at "/hunts/{hunt_id}/settings" in HuntLayout {
  live hunt = await Server.hunts.one(hunt_id)

  <title>"Settings"</title>
  if @hunt.is_organizer {
    <div class="with-aside">
      <DetailsForm hunt={@hunt} key={@hunt.id}/>
      <aside class="stack">
        <NextStage hunt={@hunt}/>
        <HandoverForm hunt={@hunt}/>
        if @hunt.phase is :draft { <DeleteButton hunt_id={hunt_id}/> }
      </aside>
    </div>
  } else {
    <p class="empty">"Only this hunt's organizer can change it."</p>
  }
}

view DetailsForm(hunt: Summary) {
  var draft = Draft.of(hunt.details)

  <form
    class="card"
    edits={edit @draft}
    key={hunt.id}
    on.submit={
      await Server.hunts.update(hunt.id, form)
      toasts.show("The details were saved.", kind: :success)
    }
  >
    <DetailsFields draft={edit @draft} has_begun={hunt.phase is :running | :ended}/>
    <small class="muted">"Changing “Help requests a week” applies to all the weeks so far."</small>
    <footer><button class="primary">"Save"</button></footer>
  </form>
}

view HandoverForm(hunt: Summary) {
  fn hand_over(email: Text) {
    if await dialog.confirm(
      "Hand this hunt to {email.trim()}?",
      detail: "They'll be its only organizer from now on. You can't take it back yourself. Neither of you can play in this hunt afterward.",
      accept: "Hand it over",
      is_destructive: true,
    ) {
      name = await Server.handover.give(hunt.id, email)
      toasts.show("{name} now organizes {hunt.details.title}.", kind: :success)

      // Only its organizer can see a draft.
      if hunt.phase is :draft { router.push("/") } else { router.push("/hunts/{hunt.id}") }
    }
  }

  <form class="card stack" on.submit={await hand_over(form)}>
    <p>"Going away? Another organizer or an admin can run this hunt in your place."</p>
    <Field label="Colleague's email" name="email" type="email" required autocomplete="off"/>
    <button>"Hand over"</button>
  </form>
}

view DeleteButton(hunt_id: Str) {
  fn delete() {
    title = "Delete this draft and all its clues?"
    if await dialog.confirm(title, accept: "Delete it", is_destructive: true) {
      await Server.hunts.delete_draft(hunt_id)
      router.push("/")
    }
  }

  <button class="danger" on.click={await delete()}>"Delete this draft"</button>
}

pub view NextStage(hunt: Summary) {
  live decision = calls.deciding_on(hunt.details)

  fn publish() {
    detail = if hunt.details.starts <= Clock.now() {
      "Its start has passed, so it will begin at once."
    } else {
      "Its first clues will open on {locale.date_time(hunt.details.starts)}."
    }

    if await dialog.confirm("Publish this hunt?", detail: detail, accept: "Publish it") {
      await Server.schedule.publish(hunt.id, @decision.seen)
    }
  }

  fn start() {
    detail = "The first clues will open for every team, and won't lock again."
    if await dialog.confirm("Start the hunt now?", detail: detail, accept: "Start it") {
      await Server.schedule.start_now(hunt.id)
    }
  }

  fn finish() {
    detail = "No more guesses will be taken."
    if await dialog.confirm(
      "End the hunt now?",
      detail: detail,
      accept: "End it",
      is_destructive: true,
    ) {
      await Server.schedule.end_now(hunt.id)
    }
  }

  <div class="card stack">
    match hunt.phase {
      :draft => {
        <p>"Publish the hunt to let teams form. You can go on writing clues afterward."</p>
        <button on.click={await publish()}>"Publish"</button>
      }
      :upcoming => {
        <p>"Teams can form now. The hunt will begin by itself at its start."</p>
        <button on.click={await start()}>"Start now"</button>
      }
      :running => {
        <p>"The hunt will stop taking guesses by itself at its end."</p>
        <button on.click={await finish()}>"End now"</button>
      }
      :ended => <p>"The hunt is over. To reopen it, give it a later end."</p>
    }
  </div>
}

// The card that publishes, starts or ends a hunt. It's in Settings, and on a draft's overview.
import calls
import locale
import widgets/dialog
import ../../src/hunts { Summary }
import ../../src/schedule

pub view NextStage(hunt: Summary) {
  live decision = calls.deciding_on(hunt.details)

  fn publish() {
    detail = if hunt.details.starts <= Clock.now() {
      "Its start has passed, so it will begin at once."
    } else {
      "Its first clues will open on {locale.date_time(hunt.details.starts)}."
    }

    if await dialog.confirm("Publish this hunt?", detail: detail, accept: "Publish it") {
      await Server.schedule.publish(hunt.id, @decision.seen)
    }
  }

  fn start() {
    detail = "The first clues will open for every team, and won't lock again."
    if await dialog.confirm("Start the hunt now?", detail: detail, accept: "Start it") {
      await Server.schedule.start_now(hunt.id)
    }
  }

  fn finish() {
    detail = "No more guesses will be taken."
    if await dialog.confirm(
      "End the hunt now?",
      detail: detail,
      accept: "End it",
      is_destructive: true,
    ) {
      await Server.schedule.end_now(hunt.id)
    }
  }

  <div class="card stack">
    match hunt.phase {
      :draft => {
        <p>"Publish the hunt to let teams form. You can go on writing clues afterward."</p>
        <button on.click={await publish()}>"Publish"</button>
      }
      :upcoming => {
        <p>"Teams can form now. The hunt will begin by itself at its start."</p>
        <button on.click={await start()}>"Start now"</button>
      }
      :running => {
        <p>"The hunt will stop taking guesses by itself at its end."</p>
        <button on.click={await finish()}>"End now"</button>
      }
      :ended => <p>"The hunt is over. To reopen it, give it a later end."</p>
    }
  </div>
}

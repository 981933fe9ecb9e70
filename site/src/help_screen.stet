// Where the organizer reads the teams' questions, and replies.
import extra/data_table/pagination { Pagination }
import widgets/tabs
import ../../src/help_desk { Case, Tray }
import ./guess_parts { AttemptRow }
import ./help_parts { Exchange }
import ./hunt_layout { HuntLayout }

view Help(
  hunt_id: Text,
  edit tray: Tray = :waiting,
  edit page: Int = 1,
) at "/hunts/{hunt_id}/help" in HuntLayout {
  live found = await Server.help_desk.list(hunt_id, @tray, @page)

  // Otherwise the next question could bring back a page that has emptied, in the middle of a reply.
  task stay_on_a_page {
    restart on @found.page_count

    if @page > @found.page_count { @page = @found.page_count }
  }

  <title>"Help requests"</title>
  <header>
    <hgroup>
      <h2>"Help requests"</h2>
      <p>"Only the team that asked sees your reply, which can't be changed afterward."</p>
    </hgroup>
    <tabs.Tabs
      id="trays"
      aria-label="Requests"
      items={Tray.all}
      selected={@tray}
      on.select={
        @tray = value
        @page = 1
      }
    >
      view label(it) {
        if it is :waiting { "Waiting" } else { "Finished" }
      }
    </tabs.Tabs>
  </header>
  <tabs.Panel id="trays" class="stack">
    if @found.cases.is_empty() {
      <p class="empty">
        if @tray is :waiting { "No questions are waiting." } else { "None have finished yet." }
      </p>
    }
    for case in @found.cases { <CaseCard hunt_id={hunt_id} case={case}/> }
    if @found.page_count > 1 {
      <Pagination page={@found.number} page_count={@found.page_count} on.change={@page = value}/>
    }
  </tabs.Panel>
}

view CaseCard(hunt_id: Str, case: Case) {
  <article class="card with-aside case">
    <div class="stack">
      <h3>"{case.team}, at " <a href="/hunts/{hunt_id}/trail/{case.clue_id}">{case.clue}</a></h3>
      <Exchange request={case.request}/>
      if case.request.fate is :waiting { <ReplyForm hunt_id={hunt_id} case={case}/> }
      if not case.earlier.is_empty() {
        <div class="stack earlier">
          <h4>"Their earlier requests here"</h4>
          for request in case.earlier { <Exchange request={request}/> }
        </div>
      }
    </div>
    <aside class="stack">
      <h4>"Accepted answers"</h4>
      <div class="row answers">
        for answer in case.answers { <span class="phrase">{answer}</span> }
      </div>
      <h4>"Their guesses"</h4>
      <Guesses hunt_id={hunt_id} case={case}/>
    </aside>
  </article>
}

view ReplyForm(hunt_id: Str, case: Case) {
  <form
    on.submit={await Server.help_desk.reply(hunt_id, case.team_id, case.clue_id, case.id, form)}
  >
    <div>
      <textarea
        name="text"
        rows="2"
        aria-label="Reply to {case.team} at {case.clue}"
        placeholder="Your reply"
      ></textarea>
    </div>
    <div class="row">
      <label><input name="is_free" type="checkbox"/> "Free: give the request back"</label>
      <button class="primary end">"Send reply"</button>
    </div>
  </form>
}

view Guesses(hunt_id: Str, case: Case) {
  var shows_all = false

  if case.guess_count == 0 {
    <p class="muted">"They haven't tried anything here."</p>
  } else if @shows_all {
    <AllGuesses hunt_id={hunt_id} case={case}/>
  } else {
    <ul class="list attempts">
      for attempt in case.latest_guesses { <AttemptRow attempt={attempt}/> }
    </ul>
    if case.latest_guesses.size < case.guess_count {
      <button class="small" on.click={@shows_all = true}>
        "Show all {case.guess_count.with_commas()} guesses"
      </button>
    }
  }
}

view AllGuesses(hunt_id: Str, case: Case) {
  live all = Server.help_desk.guesses(hunt_id, case.team_id, case.clue_id)

  <ul class="list attempts">
    for attempt in @all else case.latest_guesses { <AttemptRow attempt={attempt}/> }
  </ul>
}

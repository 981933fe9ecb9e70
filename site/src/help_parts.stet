// Help requests, as a team asks and reads them. The organizer's screen draws them the same way.
import locale
import widgets/dialog
import widgets/relative_time { RelativeTime }
import ../../src/help { ClueHelp, Request }
import ../../src/hunts { Summary }

pub view HelpCard(hunt: Summary, clue_id: Str, is_solved: Bool, clue_help: ClueHelp) {
  var typed = ""
  live is_offered = hunt.details.help_per_week > 0

  // A box that has text in it stays, so that neither that nor its refusal is lost.
  live has_box = (@is_offered and hunt.phase is :running and not is_solved) or not @typed.is_empty()

  if @is_offered or @has_box or not clue_help.requests.is_empty() {
    <div class="card stack help">
      <h3>"Help from the organizer"</h3>
      for request in clue_help.requests {
        <Exchange request={request}>
          if request.fate is :waiting {
            <WithdrawButton hunt_id={hunt.id} clue_id={clue_id} id={request.id}/>
          }
        </Exchange>
      }
      if @is_offered {
        <p class="allowance muted">{describe_allowance(clue_help)}</p>
      }
      if @has_box {
        <form
          on.submit={
            await Server.help.ask(hunt.id, clue_id, form)
            form.reset()
            @typed = ""
          }
        >
          <div>
            <label>
              "Your question"
              <textarea name="question" rows="2" on.input={@typed = value}></textarea>
            </label>
          </div>
          <div class="row">
            <button>"Ask for help"</button>
            <small class="muted">"It uses one request. No other team will see it."</small>
          </div>
        </form>
      }
    </div>
  }
}

fn describe_allowance(clue_help: ClueHelp) -> Text {
  left = "Your team has {clue_help.left.with_noun("help request")} left."
  at = clue_help.more_at else return left
  "{left} More come on {locale.date_time(at)}."
}

view WithdrawButton(hunt_id: Str, clue_id: Str, id: Str) {
  fn withdraw() {
    detail = "It will disappear, and your team will get the request back."
    if await dialog.confirm("Withdraw this question?", detail: detail, accept: "Withdraw it") {
      await Server.help.withdraw(hunt_id, clue_id, id)
    }
  }

  <button class="ghost small" on.click={await withdraw()}>"Withdraw"</button>
}

// A question, what became of it, and any reply. `children` go beside its badge.
pub view Exchange(request: Request, children: view() = view() {}) {
  <div class="exchange stack tight">
    <div class="row">
      <small class="muted">
        "{request.player}, " <RelativeTime at={request.asked_at} is_past={true}/>
      </small>
      match request.fate {
        :waiting => <span class="badge warning end">"Waiting"</span>
        :answered => <span class="badge success end">"Answered"</span>
        :free => <span class="badge success end">"Answered for free"</span>
        :repaired => <span class="badge success end">"Answered, and given back by a repair"</span>
        :closed => <span class="badge end">"Closed by the solve, and given back"</span>
      }
      children()
    </div>
    <p class="question">{request.question}</p>
    if request.reply is some(reply) {
      <div class="reply">
        <small class="muted">
          "The organizer, " <RelativeTime at={reply.sent_at} is_past={true}/>
        </small>
        <p>{reply.text}</p>
      </div>
    }
  </div>
}

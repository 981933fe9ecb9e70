// One clue, as a player sees it: its text, the box for guesses, and what the team has tried.
import icons { Icon }
import locale
import ../../src/board { Card }
import ../../src/guessing { Verdict }
import ../../src/help
import ../../src/hunts
import ./guess_parts { AttemptRow, matching_advice }
import ./help_parts { HelpCard }
import ./hunt_layout { HuntLayout }
import ./picture_parts { Picture }

view ClueScreen(hunt_id: Text, clue_id: Text) at "/hunts/{hunt_id}/clues/{clue_id}" in HuntLayout {
  live hunt = await Server.hunts.one(hunt_id)
  live clue = await Server.guessing.clue(hunt_id, clue_id)
  live clue_help = await Server.help.at_clue(hunt_id, clue_id)
  live cards = await Server.board.cards(hunt_id)
  live next = @cards.filter(card => card.sources.has(clue_id) and card.solved_at is none)

  <title>{@clue.title}</title>
  <div class="with-aside">
    <div class="stack">
      <article class="card stack riddle">
        <h2>{@clue.title}</h2>
        <p class="prose">{@clue.text}</p>
        if @clue.picture is some(version) {
          <Picture hunt_id={hunt_id} clue_id={clue_id} version={version}/>
        }
        for hint in @clue.hints {
          <p class="alert warning hint"><Icon name={icons.lightbulb}/>"Hint: {hint}"</p>
        }
        if @clue.revised_at is some(at) {
          <small class="warning">
            "The organizer changed this clue on {locale.date_time(at)}."
          </small>
        }
      </article>
      <div role="status" class="outcome">
        if @clue.solved_at is some(solved_at) {
          <Solved hunt_id={hunt_id} solved_at={solved_at} next={@next}/>
        }
      </div>
      if @clue.solved_at is none {
        if @hunt.phase is :running {
          <GuessForm hunt_id={hunt_id} clue_id={clue_id}/>
        } else {
          <p class="alert">"The hunt has ended, so it's taking no more guesses."</p>
        }
      }
      <HelpCard
        hunt={@hunt}
        clue_id={clue_id}
        is_solved={@clue.solved_at is not none}
        clue_help={@clue_help}
      />
    </div>
    <aside class="card stack">
      <h3>"Your team's guesses"</h3>
      if @clue.attempts.is_empty() { <p class="muted">"Nobody has tried anything yet."</p> }
      <ul class="list attempts">
        for attempt in @clue.attempts { <AttemptRow attempt={attempt}/> }
      </ul>
    </aside>
  </div>
}

view GuessForm(hunt_id: Str, clue_id: Str) {
  var verdict: Verdict? = none

  <form
    class="card stack tight"
    key={clue_id}
    on.submit={
      @verdict = none
      @verdict = await Server.guessing.send(hunt_id, clue_id, form)
      form.reset()
    }
  >
    <div class="entry guess">
      <div>
        <input
          name="text"
          aria-label="Your guess"
          placeholder="Your guess"
          autocomplete="off"
          spellcheck="false"
          required
        />
      </div>
      <button class="primary">"Guess"</button>
    </div>
    <p role="status">
      match @verdict {
        some(:wrong) => <span class="danger">"That's not it. Keep trying!"</span>
        some(:already_tried(player)) => <span class="warning">
          "{player} has already tried that."
        </span>
        else => <span class="muted">{matching_advice}</span>
      }
    </p>
  </form>
}

// `next` has the open clues that this one leads to.
view Solved(hunt_id: Str, solved_at: Moment, next: [Card]) {
  <div class="card stack solved">
    <h3 class="row success">
      <Icon name={icons.circle_check}/>"Solved {locale.date_time(solved_at)}"
    </h3>
    <div class="row">
      for card in next {
        <a class="button primary" href="/hunts/{hunt_id}/clues/{card.id}">"On to {card.title}"</a>
      }
      <a class="button" href="/hunts/{hunt_id}/clues">"All clues"</a>
    </div>
  </div>
}

// The list of hunts, and the form for a new one.
import editing { Draft }
import icons { Icon }
import router
import ../../src/account
import ../../src/hunts { Summary }
import ../../src/rows { Details }
import ../../src/sample
import ./hunt_parts { DetailsFields, PhaseBadge, dates }
import ./layout { Shell }

view Home() at "/" in Shell {
  live all_hunts = await Server.hunts.list()
  live may_create = await Server.account.may_create_hunts()

  <header>
    <hgroup>
      <h1>"Hunts"</h1>
      <p>"Gather a team, solve a clue, and see where it leads."</p>
    </hgroup>
    if @may_create and not @all_hunts.any(hunt => hunt.is_organizer) {
      <button
        on.click={
          hunt_id = await Server.sample.load()
          router.push("/hunts/{hunt_id}/trail")
        }
      >
        "Try a sample"
      </button>
    }
    if @may_create {
      <a class="button primary" href="/new-hunt"><Icon name={icons.plus}/>"New hunt"</a>
    }
  </header>
  if @all_hunts.is_empty() {
    <p class="empty">"There are no hunts yet. They're listed here once they're published."</p>
  }
  <ul class="tiles roomy">
    for hunt in @all_hunts { <li><HuntTile hunt={hunt}/></li> }
  </ul>
}

view HuntTile(hunt: Summary) {
  <a class="card tile" href={first_screen(hunt)}>
    <div class="row">
      <PhaseBadge phase={hunt.phase}/>
      <small class="muted">{dates(hunt.details)}</small>
    </div>
    <h2>{hunt.details.title}</h2>
    <p class="excerpt">{hunt.details.introduction}</p>
    <small class="muted tile-foot">
      "{hunt.clue_count.with_noun("clue", "clues")} · {hunt.team_count.with_noun("team", "teams")} · "
      if hunt.is_organizer { "Organized by you" } else { "Organized by {hunt.organizer}" }
    </small>
  </a>
}

fn first_screen(hunt: Summary) -> Href {
  if hunt.is_organizer { return "/hunts/{hunt.id}/trail" }
  if hunt.team_id is not none and hunt.phase is :running { return "/hunts/{hunt.id}/clues" }
  "/hunts/{hunt.id}"
}

const a_month = 720h

view NewHunt() at "/new-hunt" in Shell {
  var tomorrow = (Clock.now() + 24h).round_up(1h)
  var draft = Draft<Details>.blank().preset((edit new) => {
    new.starts.set(@tomorrow)
    new.ends.set(@tomorrow + a_month)
    new.team_size.set(6)
    new.help_per_week.set(2)
  })

  <title>"New hunt"</title>
  <hgroup>
    <h1>"New hunt"</h1>
    <p>"Only you can see it until you publish it."</p>
  </hgroup>
  <form
    class="card sheet"
    edits={edit @draft}
    key={1}
    on.submit={
      hunt_id = await Server.hunts.create(form)
      router.push("/hunts/{hunt_id}/trail")
    }
  >
    <DetailsFields draft={edit @draft}/>
    <footer>
      <button class="primary">"Create hunt"</button>
      <button type="button" on.click={router.push("/")}>"Cancel"</button>
    </footer>
  </form>
}

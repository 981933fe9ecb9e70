// The clues that a player's team has opened.
import icons { Icon }
import locale
import widgets/relative_time { RelativeTime }
import ../../src/board { Card }
import ../../src/hunts { Summary }
import ../../src/news
import ../../src/standings { Standing }
import ./hunt_layout { HuntLayout }
import ./news_card { NewsCard }
import ./trail_map { Stop, TrailMap }

view Board(hunt_id: Text) at "/hunts/{hunt_id}/clues" in HuntLayout {
  live hunt = await Server.hunts.one(hunt_id)
  live cards = await Server.board.cards(hunt_id)
  live ranked = await Server.standings.list(hunt_id)
  live items = await Server.news.list(hunt_id)

  <title>"Clues"</title>
  if @hunt.phase is :upcoming {
    <p class="empty">
      "The first clues will appear here on {locale.date_time(@hunt.details.starts)}."
    </p>
  } else {
    <Figures hunt={@hunt} cards={@cards} ranked={@ranked}/>
    <div class="with-aside">
      <div class="stack"><Clues hunt_id={hunt_id} cards={@cards}/></div>
      <aside><NewsCard hunt_id={hunt_id} items={@items}/></aside>
    </div>
  }
}

view Figures(hunt: Summary, cards: [Card], ranked: [Standing]) {
  solved = cards.count(card => card.solved_at is not none)
  own_rank = ranked.first_where(it => it.team_id == hunt.team_id and it.solved > 0)?.rank

  <dl class="stats card">
    <div><dt>"To solve"</dt><dd>{cards.size - solved}</dd></div>
    <div><dt>"Solved"</dt><dd>{solved}</dd></div>
    <div><dt>"Still hidden"</dt><dd>{max(hunt.clue_count - cards.size, 0)}</dd></div>
    <div>
      <dt>"Rank"</dt>
      <dd>
        if own_rank is some(rank) { "{rank} of {ranked.size}" } else { "–" }
      </dd>
    </div>
  </dl>
}

view Clues(hunt_id: Str, cards: [Card]) {
  live unsolved = cards.filter(card => card.solved_at is none)
  live solved = cards.filter(card => card.solved_at is not none)

  if cards.is_empty() {
    <p class="empty">"The organizer hasn't written any clues yet."</p>
  } else if @unsolved.is_empty() {
    // A hunt has no dead ends, so none can still be hidden.
    <p class="alert success"><Icon name={icons.party_popper}/>"Your team has solved every clue!"</p>
  }
  <Cards hunt_id={hunt_id} heading="To solve" cards={@unsolved}/>
  if cards.any(card => not card.sources.is_empty()) {
    <h2>"Your trail so far"</h2>
    <TrailMap stops={cards.map(card => stop_for(hunt_id, card))}/>
  }
  <Cards hunt_id={hunt_id} heading="Solved" cards={@solved}/>
}

view Cards(hunt_id: Str, heading: Str, cards: [Card]) {
  if not cards.is_empty() {
    <h2>{heading}</h2>
    <ul class="tiles" aria-label={heading}>
      for card in cards { <li><ClueTile hunt_id={hunt_id} card={card}/></li> }
    </ul>
  }
}

view ClueTile(hunt_id: Str, card: Card) {
  <a
    class="card tile clue"
    class.solved={card.solved_at is not none}
    href="/hunts/{hunt_id}/clues/{card.id}"
  >
    <h3>{card.title}</h3>
    if card.solved_at is some(solved_at) {
      <small class="tile-foot success">"Solved {locale.date_time(solved_at)}"</small>
    } else {
      <p class="excerpt">{card.excerpt}</p>
      <small class="tile-foot muted">
        "Opened " <RelativeTime at={card.opened_at} is_past={true}/>
      </small>
    }
  </a>
}

fn stop_for(hunt_id: Str, card: Card) -> Stop {
  Stop {
    id: card.id,
    title: card.title,
    note: if card.solved_at is none { "To solve" } else { "Solved" },
    sources: card.sources,
    link: "/hunts/{hunt_id}/clues/{card.id}",
    is_solved: card.solved_at is not none,
  }
}

// A hunt's news, where its organizer also posts announcements.
import icons { Icon }
import locale
import widgets/relative_time { RelativeTime }
import ../../src/news { Event, Item }
import ../../src/notes
import ./layout { OneLineForm }

const usual_count = 6

pub view NewsCard(hunt_id: Str, items: [Item], is_organizer: Bool = false) {
  var shows_all = false
  live count = if @shows_all { items.size } else { min(items.size, usual_count) }

  <div class="card stack">
    <h2>"News"</h2>
    if is_organizer {
      <OneLineForm
        label="Announcement"
        placeholder="Tell everyone…"
        verb="Announce"
        on.submit={
          await Server.notes.announce(hunt_id, form)
          form.reset()
        }
      />
    } else if items.is_empty() {
      <p class="muted">"There's no news yet."</p>
    }
    <ul class="news">
      for item in items[..@count] {
        <NewsRow hunt_id={hunt_id} item={item} may_remove={is_organizer}/>
      }
    </ul>
    if @count < items.size {
      <button class="small" on.click={@shows_all = true}>"Show older news"</button>
    }
  </div>
}

view NewsRow(hunt_id: Str, item: Item, may_remove: Bool) {
  <li>
    match item.event {
      :announcement(_) => <Icon name={icons.megaphone}/>
      :hint(_) => <Icon name={icons.lightbulb} class="warning"/>
      :revised => <Icon name={icons.pencil} class="warning"/>
      :solved(_) => <Icon name={icons.circle_check} class="success"/>
      :accepted(_, _) => <Icon name={icons.wrench} class="success"/>
      :replied(_) => <Icon name={icons.life_buoy} class="primary"/>
    }
    <div>
      <p>
        if item.clue is some(clue) {
          <a href="/hunts/{hunt_id}/clues/{clue.id}">{clue.title}</a> ": "
        }
        {describe(item.event)}
      </p>
      <small class="muted"><RelativeTime at={item.at} is_past={true}/></small>
    </div>
    if may_remove {
      <button
        class="ghost small"
        aria-label="Remove {describe(item.event)}"
        on.click={await Server.notes.remove_announcement(hunt_id, item.id)}
      >
        "Remove"
      </button>
    }
  </li>
}

fn describe(event: Event) -> Text {
  match event {
    :announcement(text) => text
    :hint(text) => "There's a new hint. {text}"
    :revised => "The organizer changed it."
    :solved(player) => "{player} solved it."
    :accepted(guess, sent_at) =>
      "Your guess “{guess}” was accepted, as of {locale.date_time(sent_at)}."
    :replied(text) => "The organizer replied to your team. {text}"
  }
}

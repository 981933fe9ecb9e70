// The heading and the links that go above each of a hunt's screens.
import icons { Icon }
import router
import widgets/relative_time { RelativeTime }
import ../../src/help_desk
import ../../src/hunts { Summary }
import ./hunt_parts { PhaseBadge }
import ./layout { Shell }

pub view HuntLayout(hunt_id: Text, children: view()) at "/hunts/{hunt_id}" in Shell {
  live hunt = await Server.hunts.one(hunt_id)

  <title>{@hunt.details.title}</title>
  <div class="hunt-head">
    <div class="row">
      <h1>{@hunt.details.title}</h1>
      <PhaseBadge phase={@hunt.phase}/>
      <Countdown hunt={@hunt}/>
    </div>
    <nav class="sections" aria-label="This hunt">
      <Section name="" href="/hunts/{hunt_id}"><Icon name={icons.scroll_text}/>"Overview"</Section>
      if @hunt.is_organizer {
        <Section name="trail" href="/hunts/{hunt_id}/trail">
          <Icon name={icons.waypoints}/>"Clues"
        </Section>
        <Section name="review" href="/hunts/{hunt_id}/review">
          <Icon name={icons.search_check}/>"Review"
        </Section>
        <HelpSection hunt_id={hunt_id}/>
      } else if @hunt.team_id is not none {
        <Section name="clues" href="/hunts/{hunt_id}/clues">
          <Icon name={icons.waypoints}/>"Clues"
        </Section>
      }
      <Section name="standings" href="/hunts/{hunt_id}/standings">
        <Icon name={icons.trophy}/>"Standings"
      </Section>
      <Section name="teams" href="/hunts/{hunt_id}/teams">
        <Icon name={icons.users}/>"Teams"
      </Section>
      if @hunt.is_organizer {
        <Section name="settings" href="/hunts/{hunt_id}/settings">
          <Icon name={icons.settings}/>"Settings"
        </Section>
      }
    </nav>
  </div>
  children()
}

// `name` is the part of the address that follows the hunt's id.
view Section(name: Str, children: view(), ...a) {
  live is_current = (router.segments().get(2) else "") == name

  <a aria-current={if @is_current { "page" }} ...>
    children()
  </a>
}

view HelpSection(hunt_id: Str) {
  live waiting = Server.help_desk.waiting_count(hunt_id)

  <Section name="help" href="/hunts/{hunt_id}/help">
    <Icon name={icons.life_buoy}/>"Help"
    if @waiting is some(count) and count > 0 {
      <span class="badge primary">"{count}" <span class="sr-only">" waiting"</span></span>
    }
  </Section>
}

view Countdown(hunt: Summary) {
  <p class="countdown muted end">
    match hunt.phase {
      :draft => <span>
        "Only you can see this until you " <a href="/hunts/{hunt.id}/settings">"publish it"</a>
      </span>
      :upcoming => <span>"Starts " <RelativeTime at={hunt.details.starts}/></span>
      :running => <span>"Ends " <RelativeTime at={hunt.details.ends}/></span>
      :ended => <span>"Ended " <RelativeTime at={hunt.details.ends} is_past={true}/></span>
    }
  </p>
}

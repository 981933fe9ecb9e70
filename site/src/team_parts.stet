// The cards for getting onto a team, and for showing one.
import avatar { Avatar }
import browser { window }
import icons { Icon }
import widgets/dialog
import widgets/toasts
import ../../src/teams { Player, Roster }
import ./layout { Field }

// `code` comes from an invitation's link, if the person followed one.
pub view JoinCard(hunt_id: Str, code: Str) {
  <div class="card stack inviting">
    <h2>
      if code.is_empty() { "Join the hunt" } else { "You've been invited" }
    </h2>
    // allow(unchecked-edit): The code comes from a link, and replaces nothing that's saved.
    <form on.submit={await Server.teams.join(hunt_id, form)}>
      <Field label="Invitation code" name="code" value={code} required autocomplete="off"/>
      <button class.primary={not code.is_empty()}>"Join team"</button>
    </form>
    <p class="or muted">"or"</p>
    <form on.submit={await Server.teams.create(hunt_id, form)}>
      <Field label="New team's name" name="name" required autocomplete="off"/>
      <button class.primary={code.is_empty()}>"Start a team"</button>
    </form>
  </div>
}

pub view TeamCard(hunt_id: Str, team: Roster, is_organizer: Bool = false) {
  fn leave() {
    detail = "The team's invitations will stop working."
    if await dialog.confirm("Leave {team.name}?", detail: detail, accept: "Leave") {
      await Server.teams.leave(hunt_id, team.id)
    }
  }

  fn remove(player: Player) {
    title = "Remove {player.name} from {team.name}?"
    detail = "The team keeps their guesses, and gets a new invitation code."
    if await dialog.confirm(title, detail: detail, accept: "Remove them", is_destructive: true) {
      await Server.teams.remove_player(hunt_id, team.id, player.id)
    }
  }

  <div class="card stack team">
    <div class="row">
      <h2>{team.name}</h2>
      if team.is_mine { <span class="badge primary end">"Your team"</span> }
    </div>
    <ul class="players">
      for player in team.players {
        <li class="row">
          <Avatar name={player.name}/>
          <span class="player">{player.name}</span>
          if is_organizer {
            <button
              class="ghost small end"
              aria-label="Remove {player.name}"
              on.click={await remove(player)}
            >
              "Remove"
            </button>
          }
        </li>
      }
    </ul>
    if team.code is some(code) { <Invitation hunt_id={hunt_id} code={code}/> }
    if team.may_leave {
      <button class="ghost small" on.click={await leave()}>"Leave this team"</button>
    }
  </div>
}

view Invitation(hunt_id: Str, code: Str) {
  fn copy_link() {
    if await Clipboard.write("{window.location.origin}/hunts/{hunt_id}?code={code}") {
      toasts.show("The link was copied. Anyone who has it can join the team.")
    } else {
      toasts.show("The link couldn't be copied, so pass on the code instead.", kind: :warning)
    }
  }

  <div class="row">
    <small class="muted">"Code"</small>
    <span class="phrase">{code}</span>
    <button class="small end" on.click={await copy_link()}>
      <Icon name={icons.link}/>"Copy link"
    </button>
  </div>
}

// Who is on each of a hunt's teams.
import ../../src/hunts
import ../../src/teams
import ./hunt_layout { HuntLayout }
import ./team_parts { TeamCard }

view Teams(hunt_id: Text) at "/hunts/{hunt_id}/teams" in HuntLayout {
  live hunt = await Server.hunts.one(hunt_id)
  live rosters = await Server.teams.list(hunt_id)

  <title>"Teams"</title>
  if @rosters.is_empty() { <p class="empty">"There are no teams yet."</p> }
  <ul class="tiles roomy">
    for team in @rosters {
      <li><TeamCard hunt_id={hunt_id} team={team} is_organizer={@hunt.is_organizer}/></li>
    }
  </ul>
}

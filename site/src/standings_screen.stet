// The standings.
import locale
import extra/data_table
import ../../src/hunts
import ../../src/standings { Standing }
import ./hunt_layout { HuntLayout }

view Standings(hunt_id: Text) at "/hunts/{hunt_id}/standings" in HuntLayout {
  live hunt = await Server.hunts.one(hunt_id)
  live rows = await Server.standings.list(hunt_id)
  live columns = [
    data_table.column("rank", "Rank", width: 90),
    data_table.column("team", "Team", cell_class: "card-top"),
    data_table.column("solved", "Solved"),
    data_table.column("reached_at", "Got there", numeric: true),
  ]
  live table =
    data_table.table(@rows, row => row.team_id, @columns, default_sort: "rank", is_paged: false)

  <title>"Standings"</title>
  <p class="muted">"Teams rank by clues solved, and then by who got there first."</p>
  <data_table.Table table={@table} label="Standings" empty="There are no teams yet." class="ledger">
    view cell(row, field) {
      match field {
        "rank" => <Rank standing={row}/>
        "team" => <TeamName standing={row} is_mine={@hunt.team_id == row.team_id}/>
        "solved" => <Tally solved={row.solved} clue_count={@hunt.clue_count}/>
        else => if row.reached_at is some(at) {
          {locale.date_time(at, :medium, :medium)}
        } else {
          "–"
        }
      }
    }
  </data_table.Table>
}

view Rank(standing: Standing) {
  if standing.solved == 0 {
    <span class="rank">"–"</span>
  } else {
    <span class="rank rank-{standing.rank}">{standing.rank}</span>
  }
}

view TeamName(standing: Standing, is_mine: Bool) {
  <strong class.mine={is_mine}>{standing.team}</strong>
  if is_mine { <small class="muted">" (you)"</small> }
}

view Tally(solved: Int, clue_count: Int) {
  <span class="tally">
    <progress aria-hidden="true" value={solved} max={max(clue_count, 1)}></progress>
    "{solved} of {clue_count}"
  </span>
}

// The standings.
import locale
import extra/data_table
import ../../src/hunts { Summary }
import ../../src/standings { Standing }
import ./hunt_layout { HuntLayout }
import ./race_chart { RaceChart }

view Standings(hunt_id: Text) at "/hunts/{hunt_id}/standings" in HuntLayout {
  live hunt = await Server.hunts.one(hunt_id)
  live rows = await Server.standings.list(hunt_id)

  <title>"Standings"</title>
  <div class="card stack">
    <StandingsTable hunt={@hunt} rows={@rows}/>
    <small class="muted">"Teams rank by clues solved, and then by who got there first."</small>
  </div>
  <RaceChart standings={@rows} starts={@hunt.details.starts}/>
}

view StandingsTable(hunt: Summary, rows: List<Standing>) {
  live columns = [
    data_table.column("rank", "Rank"),
    data_table.column("solved", "Solved"),
    data_table.column("reached_at", "Got there", numeric: true),
  ]
  live table =
    data_table.table(rows, row => row.team_id, @columns, default_sort: "rank", is_paged: false)

  <data_table.Table
    table={@table}
    label="Standings"
    empty="There are no teams yet."
    class="ledger standings"
  >
    view cell(row, field) {
      match field {
        "rank" => {
          <Rank standing={row}/>
          <TeamName standing={row} is_mine={hunt.team_id == row.team_id}/>
        }
        "solved" => <Tally solved={row.solved} clue_count={hunt.clue_count}/>
        else => if row.reached_at is some(at) {
          {locale.date_time(at, :medium, :medium)}
        } else {
          "–"
        }
      }
    }
  </data_table.Table>
}

view Rank(standing: Standing) {
  if standing.solved == 0 {
    <span class="rank">"–"</span>
  } else {
    <span class="rank rank-{standing.rank}">{standing.rank}</span>
  }
}

view TeamName(standing: Standing, is_mine: Bool) {
  <span class="team-name" class.mine={is_mine}>
    <strong>{standing.team}</strong>
    if is_mine { <span class="muted">" (you)"</span> }
  </span>
}

view Tally(solved: Int, clue_count: Int) {
  <span class="tally">
    <progress aria-hidden="true" value={solved} max={max(clue_count, 1)}></progress>
    "{solved} of {clue_count}"
  </span>
}

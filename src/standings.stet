// The standings, which are worked out afresh from the guesses each time.
import fields
import server/backend { User }
import ./credit
import ./ranking
import ./state { State }

pub data Standing {
  key team_id: Text,
  rank: Int,
  team: Text,
  solved: Int,
  reached_at: Moment?,
  solves: List<Moment>,  // in order of time, so that they don't say which clues they were
}

pub Standing is fields.Fields

// This doesn't depend on who asks, so the server runs it once for all the pages that follow it.
export query list(_: User, db: State, hunt_id: Text) -> List<Standing> { of_hunt(db, hunt_id) }

// Returns every team, from the first to the last. A draft has none.
pub fn of_hunt(db: State, hunt_id: Str) -> List<Standing> {
  teams = db.teams.all().under(hunt_id).to_list()
  solves = teams.map((((_, team_id), _)) => solve_times(db, hunt_id, team_id))
  scores = solves.map(times => ranking.score(times))
  var standings = List<Standing>()
  for i, ((_, team_id), team) in teams {
    standings.push(Standing {
      team_id,
      rank: ranking.rank(scores[i], scores),
      team: team.name,
      solved: scores[i].solved,
      reached_at: scores[i].reached_at,
      solves: solves[i],
    })
  }

  standings.sorted_by(it => it.rank)
}

fn solve_times(db: State, hunt_id: Str, team_id: Str) -> List<Moment> {
  opened = db.openings.all().under((hunt_id, team_id)).keys()
  opened.filter_map(((_, _, clue_id)) => credit.solved_at(db, hunt_id, team_id, clue_id)).sorted()
}

// The standings, which are worked out afresh from the guesses each time.
part standings_proofs

import fields
import server/backend { User }
import ./counting
import ./credit
import ./ranking { Score }
import ./state { State }
import ./tally { are_solve_times }
import ./validity { is_valid }

pub data Standing {
  key team_id: Text,
  rank: Int,
  team: Text,
  solved: Int,
  reached_at: Moment?,
  solves: List<Moment>,  // in order of time, so that they don't say which clues they were
}

pub Standing is fields.Fields

// This doesn't depend on who asks, so the server runs it once for all the pages that follow it.
export query list(_: User, db: State, hunt_id: Text) -> List<Standing> {
  claim succeeds and are_right(result, db, hunt_id)

  of_hunt(db, hunt_id)
}

// Returns every team, from the first to the last. A draft has none.
pub fn of_hunt(db: State, hunt_id: Str) -> List<Standing> {
  claim lists_each_team_once(result, db, hunt_id)
  claim every row in result { row.is_true_to(db, hunt_id) }
  claim is_ranked(result)

  teams = db.teams.all().under(hunt_id).to_list()
  prove teams.map(row => row.0).all_distinct(key => key)
  prove teams.all_distinct(row => row.0)
  prove every row in teams { row.0.0 == hunt_id }
  prove teams.all_distinct(row => row.0.1)

  solves = teams.map((((_, team_id), _)) => solve_times(db, hunt_id, team_id))
  scores = solves.map(times => ranking.score(times))
  var standings = List<Standing>()
  for i, ((_, team_id), team) in teams {
    invariant standings.size == i
    invariant every at, row in standings {
      row.team_id == teams[at].0.1
        and row.is_true_to(db, hunt_id)
        and row.has_score(scores[at])
        and row.rank == ranking.rank(scores[at], scores)
    }

    standings.push(Standing {
      team_id,
      rank: ranking.rank(scores[i], scores),
      team: team.name,
      solved: scores[i].solved,
      reached_at: scores[i].reached_at,
      solves: solves[i],
    })
  }

  prove lists_each_team_once(standings, db, hunt_id)
  prove every at, row in standings { row.rank == rank_among(standings, row) } by {
    ranks_agree(standings, scores, row, scores[at])
  }

  spec unsorted = standings
  sorted = standings.sorted_by(it => it.rank)
  proof order_makes_no_difference(sorted, unsorted, db, hunt_id)
  sorted
}

fn solve_times(db: State, hunt_id: Str, team_id: Str) -> List<Moment> {
  claim if is_valid(db) { are_solve_times(result, db, hunt_id, team_id) }
  claim is_in_order(result)

  opened = db.openings.all().under((hunt_id, team_id)).keys()
  spec clue_ids = opened.map(key => key.2)
  var times = List<Moment>()
  for done, (_, _, clue_id) in opened {
    invariant every until: Moment {
      times.count(time => time <= until)
        == tally.count_solved(clue_ids[..done], db, hunt_id, team_id, until)
    }

    if credit.solved_at(db, hunt_id, team_id, clue_id) is some(time) { times.push(time) }
  }

  prove clue_ids.all_distinct(id => id)
  prove every until: Moment {
    if is_valid(db) {
      times.count(time => time <= until) == tally.solved_by(db, hunt_id, team_id, until)
    }
  } by {
    tally.open_clues_are_enough(clue_ids, db, hunt_id, team_id, until)
  }

  times.sorted()
}

// ## What's proved of the table

pub spec fn are_right(rows: [Standing], db: State, hunt_id: Text) -> Bool {
  lists_each_team_once(rows, db, hunt_id)
    and is_ranked(rows)
    and every row in rows { row.is_true_to(db, hunt_id) }
}

spec fn lists_each_team_once(rows: [Standing], db: State, hunt_id: Text) -> Bool {
  rows.all_distinct(row => row.team_id) and every team_id: Text {
    if db.teams.row((hunt_id, team_id)) is not none {
      any row in rows { row.team_id == team_id }
    }
  }
}

spec fn Standing.is_true_to(self, db: State, hunt_id: Text) -> Bool {
  db.teams.row((hunt_id, @team_id)) is some(team)
    and @team == team.name
    and (if is_valid(db) { are_solve_times(@solves, db, hunt_id, @team_id) })
    and is_in_order(@solves)
    and @solved == @solves.size
    and (every time in @solves { @reached_at is some(last) and time <= last })
    and if @reached_at is some(last) { @solves.has(last) }
}

spec fn is_ranked(rows: [Standing]) -> Bool {
  (every row in rows { row.rank == rank_among(rows, row) })
    and every i in 1..rows.size { rows[i - 1].rank <= rows[i].rank }
}

spec fn rank_among(rows: [Standing], own: Standing) -> Int {
  1 + rows.count(other => other.is_ahead_of(own))
}

spec fn Standing.is_ahead_of(self, other: Standing) -> Bool {
  @solved > other.solved
    or (@solved == other.solved
      and @reached_at is some(first)
      and other.reached_at is some(second)
      and first < second)
}

spec fn is_in_order(times: [Moment]) -> Bool {
  every i in 1..times.size { times[i - 1] <= times[i] }
}

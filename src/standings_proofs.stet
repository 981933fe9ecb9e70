// What follows from the claims about the standings, and the lemmas behind those.
part of standings

// No team is listed below one that it's ahead of.
pub proof fn never_list_a_team_too_low(rows: [Standing], upper: Size, lower: Size) {
  require is_ranked(rows) and upper < lower < rows.size
  claim not rows[lower].is_ahead_of(rows[upper])

  prove rows[upper].rank <= rows[lower].rank

  (above, below) = (rows[upper], rows[lower])
  if below.is_ahead_of(above) {
    counting.looser_test_counts_more(rows, it => it.is_ahead_of(below), it => it.is_ahead_of(above))
  }
}

// After any change, a team that had a solve is still listed, and isn't behind where it was.
// `State.rules` and `State.invariants` have the first line proved of every change.
pub proof fn never_show_lost_credit(
  before: State,
  after: State,
  hunt_id: Text,
  was: Standing,
  rows: [Standing],
) {
  require is_valid(before) and is_valid(after) and credit.right_guesses_stay_right(before, after)
  require was.is_true_to(before, hunt_id) and are_right(rows, after, hunt_id)
  claim if was.solved > 0 {
    any row in rows { row.team_id == was.team_id and not was.is_ahead_of(row) }
  }

  if was.reached_at is some(last) {
    tally.never_falls(before, after, hunt_id, was.team_id, last)
    prove was.solves.count(time => time <= last) == was.solved
    prove was.solved == tally.solved_by(before, hunt_id, was.team_id, last)
    prove every row in rows {
      if row.team_id == was.team_id { not was.is_ahead_of(row) }
    } by {
      prove row.solves.count(time => time <= last) >= was.solved
    }
  }
}

// ## Lemmas

spec fn Standing.has_score(self, score: Score) -> Bool {
  @solved == score.solved and @reached_at == score.reached_at
}

proof fn ranks_agree(rows: [Standing], scores: [Score], own: Standing, score: Score) {
  require rows.size == scores.size and own.has_score(score)
  require every at, row in rows { row.has_score(scores[at]) }
  claim rank_among(rows, own) == ranking.rank(score, scores)

  if rows.size > 0 {
    ranks_agree(rows[..rows.size - 1], scores[..rows.size - 1], own, score)
  }
}

proof fn order_makes_no_difference(
  rows: [Standing],
  unsorted: [Standing],
  db: State,
  hunt_id: Text,
) {
  require is_permutation(rows, unsorted)
  claim if lists_each_team_once(unsorted, db, hunt_id) { lists_each_team_once(rows, db, hunt_id) }
  claim every row in rows { rank_among(rows, row) == rank_among(unsorted, row) }

  permutation_distinct(rows, unsorted, row => row.team_id)
}

// The clues that a player's team has opened.
import server/backend { User }
import ./access
import ./credit
import ./state { State }

pub data Card {
  key id: Text,
  title: Text,
  excerpt: Text,
  sources: List<Text>,  // the clues that lead to this one, of those that the team has opened
  opened_at: Moment,
  solved_at: Moment?,
}

// Gives the team's clues, in the hunt's order.
export query cards(user: User, db: State, hunt_id: Text) -> List<Card> {
  claim if succeeds {
    db.players.row((hunt_id, user.id)) is some(team) and every card in result {
      db.openings.row((hunt_id, team, card.id)) is not none
        and every id in card.sources { db.openings.row((hunt_id, team, id)) is not none }
    }
  }

  team_id = access.own_team(db, user, hunt_id)
  access.opened_steps(db, user, hunt_id).map(step => {
    clue = access.opened_clue(db, user, hunt_id, step.clue_id)
    Card {
      id: step.clue_id,
      title: clue.title,
      excerpt: clue.text.first_bytes(300),
      sources: step.sources,
      opened_at: step.opened_at,
      solved_at: credit.solved_at(db, hunt_id, team_id, step.clue_id),
    }
  })
}

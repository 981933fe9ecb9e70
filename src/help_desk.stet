// Where the organizer reads the teams' questions, and replies.
import server/backend { Tx, User }
import server/private_rows { Private }
import ./access
import ./help
import ./rows { HelpReply, HelpText }
import ./state { RequestKey, State }

export mutation reply(
  user: User,
  edit db: State,
  edit tx: Tx,
  hunt_id: Text,
  team_id: Text,
  clue_id: Text,
  id: Text,
  text: HelpText,
  is_free: Bool,
) {
  _ = access.own_hunt(db, user, hunt_id)
  key: RequestKey = (hunt_id, team_id, clue_id, id)
  help.check_waiting(db, key)
  _ = db.requests.update(key, request => {
    request.reply = HelpReply { text: Private(team_id, text), sent_at: tx.now, is_free }
  })
}

// The ways to find rows by something other than their keys.
import server/store
import ./rows { Guess, Hunt }
import ./state { GuessKey, OpeningKey }

pub data HuntIndexes { begins: store.Due }

pub HuntIndexes is store.Indexes<Text, Hunt> {
  fn add_keys(edit self, _id: Text, hunt: Hunt) {
    if hunt.stage is :published { @begins.add(hunt.details.starts) }
  }
}

pub data PlayerIndexes { team: store.Index<Text> }

pub PlayerIndexes is store.Indexes<(Text, Text), Text> {
  fn add_keys(edit self, _key: (Text, Text), team_id: Text) { @team.add(team_id) }
}

// By team, clue and time.
pub data GuessIndexes { sent: store.Index<(Text, Text, Moment)> }

pub GuessIndexes is store.Indexes<GuessKey, Guess> {
  fn add_keys(edit self, key: GuessKey, guess: Guess) {
    (_, clue_id, _, team_id) = key
    @sent.add((team_id, clue_id, guess.sent_at))
  }
}

pub data OpeningIndexes { clue: store.Index<Text> }

pub OpeningIndexes is store.Indexes<OpeningKey, Moment> {
  fn add_keys(edit self, key: OpeningKey, _opened_at: Moment) { @clue.add(key.2) }
}

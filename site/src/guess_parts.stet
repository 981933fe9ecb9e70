// What several screens show about guesses.
import widgets/relative_time { RelativeTime }
import ../../src/guessing { Attempt }

pub const matching_advice = "Capitals, spaces and punctuation don't matter, but accents do."

pub view AttemptRow(attempt: Attempt) {
  <li>
    <div>
      <span class="phrase">{attempt.text}</span>
      <small>"{attempt.player}, " <RelativeTime at={attempt.sent_at} is_past={true}/></small>
    </div>
    match attempt.mark {
      :wrong => <span class="badge">"Wrong"</span>
      :right => <span class="badge success">"Right"</span>
      :accepted_later => <span class="badge success">"Accepted later"</span>
    }
  </li>
}

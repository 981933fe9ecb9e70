// The rows that the server saves. A form shows the message that follows each `where`.
import server/backend_uploads { SavedFile }
import server/private_rows { Private }

pub type UserName = Text
  where not it.is_blank() and it.char_count() <= 100, "Enter a name of up to 100 characters."

pub type Title = Text
  where not it.is_blank() and it.char_count() <= 80, "Enter a title of up to 80 characters."

// ## Hunts

pub type Introduction = Text where it.char_count() <= 2_000, "Keep it to 2,000 characters."
pub type TeamSize = Int where 1 <= it <= 50, "Choose a number from 1 to 50."
pub type HelpPerWeek = Int where 0 <= it <= 20, "Choose a number from 0 to 20."

pub data Details {
  title: Title,
  introduction: Introduction,
  starts: Moment,
  ends: Moment,
  team_size: TeamSize,
  help_per_week: HelpPerWeek = 0,
}

// A hunt goes through these in order. Whether it has ended depends only on the clock.
pub type Stage = draft | published | begun

pub data Hunt {
  organizer_id: Text,
  details: Details,
  stage: Stage = :draft,

  // Everyone who has handed it over, even if it has since come back to them.
  former_organizer_ids: Set<Text> = Set(),
}

pub type Phase = draft | upcoming | running | ended

pub fn Hunt.phase(self, now: Moment) -> Phase {
  claim (result is :running) == (@stage is :begun and now < @details.ends)

  match @stage {
    :draft => :draft
    :published => :upcoming
    :begun => if now < @details.ends { :running } else { :ended }
  }
}

// An announcement, a hint, a question or a reply.
pub type NoteText = Text
  where not it.is_blank() and it.char_count() <= 1_000,
    "Write something, in up to 1,000 characters."

// An announcement or a hint.
pub data Note { text: NoteText, posted_at: Moment }

// ## Clues

pub type ClueText = Text
  where not it.is_blank() and it.char_count() <= 10_000,
    "Fill this in, with up to 10,000 characters."

// `revised_at` is when the organizer last changed what a team reads.
pub data Clue {
  title: Title,
  text: ClueText,
  picture: SavedFile? = none,
  hints: List<Note> = [],
  revised_at: Moment? = none,
}

// An answer or a guess, as it was typed.
pub type Phrase = Text
  where not it.is_blank() and it.char_count() <= 100, "Enter an answer of up to 100 characters."

// Later answers have greater ids. The text belongs to the hunt.
pub data Answer { id: Text, text: Private<Phrase>, accepted_at: Moment }

// ## Teams

pub type TeamName = Text
  where not it.is_blank() and it.char_count() <= 40, "Enter a name of up to 40 characters."

// Whoever has the code can join. It belongs to the team.
pub data Team { name: TeamName, code: Private<Text> }

// The first time that a team sent a text. The text belongs to the team. Whether it's right isn't
// saved, since that can change.
pub data Guess { player_id: Text, text: Private<Phrase>, sent_at: Moment }

pub fn Guess.came_before(self, answer: Answer) -> Bool { @sent_at < answer.accepted_at }

// ## Help

// A team's question at a clue. It and its reply belong to the team. Whether a solve has closed it
// or given it back isn't saved, since that follows from the solve's time (allowance.stet).
pub data HelpRequest {
  player_id: Text,
  question: Private<NoteText>,
  asked_at: Moment,
  reply: HelpReply? = none,
}

pub data HelpReply { text: Private<NoteText>, sent_at: Moment, is_free: Bool }

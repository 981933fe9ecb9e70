// The dates, the picture and the rows that tests in several files start from.
import calls { Upload }
import codec
import server/private_rows { Private }
import ./rows { Answer, Clue, Details, Guess, HelpReply, HelpRequest, Hunt, NoteText, Phrase, Team }
import ./state { State }
import ./trail { Gate, Step, Trail }

// A scene begins just after this, on 1 March 2027 at 09:00.
pub const monday = Moment.from_seconds(1_803_891_600)

// A hunt that's set for Tuesday, and lasts 30 days.
pub const spring = Details {
  title: "Spring Hunt",
  introduction: "Bring a pencil.",
  starts: monday + 24h,
  ends: monday + 744h,
  team_size: 3,
  help_per_week: 2,
}

const one_pixel =
  "iVBORw0KGgoAAAANSUhEUgAAAAEAAAABCAAAAAA6fptVAAAACklEQVR42mNgAAAAAgAB5Sfe/AAAAABJRU5ErkJggg=="

pub fn png() -> Upload<5_000_000> {
  bytes = codec.from_base64(one_pixel) else panic("that's base64")
  Upload { client_file_name: "gold.png", client_content_type: "image/png", bytes }
}

// ## Rows, for the tests that run no server

// Olga's hunt has begun, and Ann is on the Owls, who have opened the bell. That leads to the vault.
pub fn small_state() -> State {
  var db = State {}
  details = Details { ..spring, help_per_week: 1 }
  db.hunts.insert("hunt", Hunt { organizer_id: "olga", details, stage: :begun })
  db.clues.insert(("hunt", "bell"), clue_in("hunt"))
  db.answers.insert(("hunt", "bell", "ring"), answer("ring"))
  db.clues.insert(("hunt", "vault"), clue_in("hunt"))
  for text in ["gold", "silver"] { db.answers.insert(("hunt", "vault", text), answer(text)) }
  db.trails.insert("hunt", Trail { steps: [step("bell"), step("vault", ["bell"])] })
  for id in ["owls", "foxes"] {
    db.teams.insert(("hunt", id), Team { name: "Team", code: Private(id, Text("code")) })
  }

  db.players.insert(("hunt", "ann"), "owls")
  db.openings.insert(("hunt", "owls", "bell"), spring.starts)
  db
}

// It needs all of its sources.
pub fn step(clue_id: Str, sources: List<Text> = []) -> Step {
  Step { clue_id, gate: Gate { needed: sources.size, sources } }
}

pub fn clue_in(hunt_id: Str) -> Private<Clue> {
  Private(hunt_id, Clue { title: "Clue", text: "Hm?" })
}

pub fn answer(text: Phrase) -> Answer {
  Answer { id: text, text: Private("hunt", text), accepted_at: monday }
}

pub fn guess(player_id: Str, sent_at: Moment) -> Guess {
  text: Phrase = "A guess"
  Guess { player_id, text: Private("owls", text), sent_at }
}

pub fn request(player_id: Str, asked_at: Moment) -> HelpRequest {
  question: NoteText = "A question"
  HelpRequest { player_id, question: Private("owls", question), asked_at }
}

// Ann asked at that time, and Olga replied at once.
pub fn answered(at: Moment, is_free: Bool = false, owner: Str = "owls") -> HelpRequest {
  text: NoteText = "A reply"
  reply = HelpReply { text: Private(owner, text), sent_at: at, is_free }
  HelpRequest { ..request("ann", at), reply }
}

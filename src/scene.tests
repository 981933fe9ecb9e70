// The hunt that the scenes play. Any two of its first three clues open the Vault, and that opens
// the Summit. Olga organizes it. Ann and Bo play for the Owls, and Cy for the Foxes.
import calls { Edit, Seen }
import test_tabs { BrowserTab, css, role }
import server/scenarios { TestClient, checkpoint, kill, move_clock, start }
import ./account { joined }
import ./board
import ./fixtures { spring }
import ./guessing { OpenClue, Verdict }
import ./handover
import ./help { ClueHelp }
import ./help_desk
import ./hunts
import ./people { invited }
import ./repair
import ./rows { Details, HelpPerWeek, TeamName, Title }
import ./schedule
import ./standings
import ./teams { Roster }
import ./writing { ClueForm, WrittenClue }

// The helpers act as `organizer`, who is Olga unless a test puts her successor there. Clues go by
// their titles.
pub data Scene { organizer: TestClient, hunt_id: Text, clue_ids: Map<Text, Text> = Map() }

pub fn draft_hunt() -> Scene {
  (olga, _) = invited("olga", :organizer)
  var scene = Scene { organizer: olga, hunt_id: olga.send(Server.hunts.create(spring)) }
  scene.write("Anchor", "harbor\nharbour")
  scene.write("Bell", "St. Paul's")
  scene.write("Candle", "wick")
  scene.write("Vault", "gold", needed: 2, after: ["Anchor", "Bell", "Candle"])
  scene.write("Summit", "flag", after: ["Vault"])
  scene
}

pub fn published_hunt() -> Scene {
  scene = draft_hunt()
  scene.organizer.send(Server.schedule.publish(scene.hunt_id, Seen.of(spring)))
  scene
}

// Also returns Ann and Cy, who each have a team to themselves. `teammate` adds Bo.
pub fn running_hunt() -> (Scene, TestClient, TestClient) {
  scene = published_hunt()
  (ann, cy) = (scene.captain("ann", "Owls"), scene.captain("cy", "Foxes"))
  scene.start()
  (scene, ann, cy)
}

// ## Clues

pub fn Scene.id(self, title: Str) -> Text { @clue_ids.get(title) else panic("no such clue") }

pub fn Scene.write(
  edit self,
  title: Title,
  answers: rows.ClueText,
  needed: Int = 1,
  after: [Str] = [],
) {
  sources = after.map(source => @id(source))
  form = ClueForm { title, text: "The riddle of the {title}.", sources, needed }
  @clue_ids[title] = @organizer.send(Server.writing.add(@hunt_id, form, answers))
}

pub fn Scene.written(self, title: Str) -> WrittenClue {
  clues = @organizer.send(Server.writing.list(@hunt_id))
  copy (clues.first_where(clue => clue.form.title == title) else panic("no such clue"))
}

pub fn Scene.clue_count(self) -> Int { @organizer.send(Server.writing.list(@hunt_id)).size }

pub fn Scene.set_gate(self, title: Str, needed: Int, after: [Str]) {
  was = @written(title).form
  change = Edit.of(was, ClueForm { ..was, needed, sources: after.map(source => @id(source)) })
  _ = @organizer.send(Server.writing.update(@hunt_id, @id(title), change))
}

pub fn Scene.delete(self, title: Str) {
  @organizer.send(Server.writing.delete(@hunt_id, @id(title), Seen.of(@written(title).form)))
}

// ## Time

pub fn Scene.details(self) -> Details { @organizer.send(Server.hunts.one(@hunt_id)).details }

pub fn Scene.start(self) { @organizer.send(Server.schedule.start_now(@hunt_id)) }

pub fn Scene.end(self) { @organizer.send(Server.schedule.end_now(@hunt_id)) }

// When that day of the hunt begins. Day 1 is its start, and its second week begins on day 8.
pub fn Scene.day(self, number: Int) -> Moment { @details().starts + 24h * (number - 1) }

pub fn skip_to(time: Moment) { move_clock(time - Moment.from_ms(checkpoint().at)) }

// The server crashes, and starts again on what it had saved.
pub fn restart() {
  kill()
  start([])
}

// ## People

// Returns the name that the server gives for the new organizer.
pub fn Scene.hand_over(self, from: TestClient, to: Str) -> Text {
  from.send(Server.handover.give(@hunt_id, "{to}@example.com"))
}

// Returns a new user, who has started a team.
pub fn Scene.captain(self, name: Str, team: TeamName) -> TestClient {
  person = joined(name)
  person.send(Server.teams.create(@hunt_id, team))
  person
}

// Returns a new user, who has joined a team.
pub fn Scene.teammate(self, name: Str, team: Str) -> TestClient {
  person = joined(name)
  person.send(Server.teams.join(@hunt_id, @code(team)))
  person
}

pub fn Scene.leave(self, player: TestClient, team: Str) {
  player.send(Server.teams.leave(@hunt_id, @team(team).id))
}

pub fn Scene.team(self, name: Str) -> Roster {
  rosters = @organizer.send(Server.teams.list(@hunt_id))
  copy (rosters.first_where(it => it.name == name) else panic("no such team"))
}

pub fn Scene.code(self, team: Str) -> Text {
  @team(team).code else panic("the organizer sees every code")
}

// ## Guessing and repairing

pub fn Scene.open_titles(self, player: TestClient) -> List<Text> {
  player.send(Server.board.cards(@hunt_id)).map(card => copy card.title)
}

pub fn Scene.clue(self, player: TestClient, title: Str) -> OpenClue {
  player.send(Server.guessing.clue(@hunt_id, @id(title)))
}

pub fn Scene.guess(self, player: TestClient, title: Str, text: Str) -> Verdict {
  player.send(Server.guessing.send(@hunt_id, @id(title), text))
}

pub fn Scene.accept(self, title: Str, text: Str) {
  @organizer.send(Server.repair.accept(@hunt_id, @id(title), text))
}

// Returns each team's rank, name and number of solves, as in "1 Owls 3".
pub fn Scene.table(self) -> List<Text> {
  @organizer.send(Server.standings.list(@hunt_id)).map(it => "{it.rank} {it.team} {it.solved}")
}

// ## Help

pub fn Scene.help(self, player: TestClient, title: Str) -> ClueHelp {
  player.send(Server.help.at_clue(@hunt_id, @id(title)))
}

pub fn Scene.left(self, player: TestClient) -> Int { @help(player, "Anchor").left }

// Returns the request's id.
pub fn Scene.ask(self, player: TestClient, title: Str, question: Str = "Help?") -> Text {
  player.send(Server.help.ask(@hunt_id, @id(title), question))
  @help(player, title).requests.last()?.id else panic("it was taken")
}

pub fn Scene.withdraw(self, player: TestClient, title: Str, id: Str) {
  player.send(Server.help.withdraw(@hunt_id, @id(title), id))
}

pub fn Scene.reply(
  self,
  team: Str,
  title: Str,
  id: Str,
  text: Str = "Think again.",
  is_free: Bool = false,
) {
  @organizer.send(Server.help_desk.reply(@hunt_id, @team(team).id, @id(title), id, text, is_free))
}

pub fn Scene.allow_help(self, help_per_week: HelpPerWeek) {
  was = @details()
  _ = @organizer.send(Server.hunts.update(@hunt_id, Edit.of(was, Details { ..was, help_per_week })))
}

// ## The page

// Opens one of the hunt's screens, such as "/standings".
pub fn Scene.tab(self, person: TestClient, screen: Str = "") -> BrowserTab {
  person.open_tab("/hunts/{@hunt_id}{screen}")
}

pub fn Scene.editor(self, title: Str) -> BrowserTab { @tab(@organizer, "/trail/{@id(title)}") }

// Picks these clues in a form's "Opened by".
pub fn pick(tab: BrowserTab, titles: [Str]) {
  for title in titles {
    tab.type("Opened by", title)
    tab.click(role(:option, title))
  }
}

// Reads down a table. Its columns count from 1.
pub fn column(tab: BrowserTab, number: Int) -> List<Text> {
  tab.texts(css("tbody tr:not([aria-hidden]) > :nth-child({number})"))
}

// What opens a clue, as the organizer sets it in New clue and in the editor.
import calls { Seen }
import random { Rng }
import test_tabs { BrowserTab, css }
import server/scenarios { TestClient, wait }
import ./fixtures { spring }
import ./main { play }
import ./scene { Scene, draft_hunt, pick, running_hunt }
import ./schedule
import ./writing

with scenarios, test_tabs

const box = "Opened by"
const how_many = "How many must be solved"
const not_picked = "Pick a clue from the list, or empty this box."
const was_saved = "The clue was saved."

// The Vault opens after Candle, which the Owls have solved, and the Summit after Candle and Anchor.
fn hunt_with_a_solve() -> (Scene, TestClient, TestClient) {
  (hunt, ann, cy) = running_hunt()
  hunt.set_gate("Vault", 1, ["Candle"])
  hunt.set_gate("Summit", 2, ["Candle", "Anchor"])
  expect hunt.guess(ann, "Candle", "wick") is :right
  (hunt, ann, cy)
}

data Condition { needed: Int, after: List<Text> }

fn Scene.condition(self, title: Str) -> Condition {
  form = @written(title).form
  after = @clue_ids.keys().filter(source => form.sources.has(@id(source)))
  expect after.size == form.sources.size
  Condition { needed: form.needed, after }
}

// Opens New clue, and fills in all but the condition.
fn Scene.new_garden(self) -> BrowserTab {
  tab = @tab(@organizer, "/trail/new")
  tab.type("Title", "Garden")
  tab.type("Clue", "What grows here?")
  tab.type("Accepted answers", "rose")
  tab
}

fn remove(tab: BrowserTab, titles: [Str]) {
  for title in titles { tab.click("Remove: {title}") }
}

fn is_refused_at_the_box(tab: BrowserTab) -> Bool {
  tab.texts(css(".field-error")) == [not_picked]
    and tab.attribute(box, "aria-invalid") == "true"
    and tab.is_focused(box)
}

test "a new clue is refused while a title is typed in Opened by but not picked" {
  play(() => {
    (hunt, ann, cy) = hunt_with_a_solve()
    tab = hunt.new_garden()
    tab.type(box, "Vault")
    tab.press("tab")
    tab.click("Add clue")
    expect hunt.clue_count() == 5 and is_refused_at_the_box(tab)
    expect ["Title", "Clue", "Accepted answers", box].map(field => tab.value(field))
      == ["Garden", "What grows here?", "rose", "Vault"]

    tab.type(box, "Valt")
    tab.press("enter")
    expect hunt.clue_count() == 5 and is_refused_at_the_box(tab) and tab.value(box) == "Valt"

    pick(tab, ["Vault"])
    tab.click("Add clue")
    expect hunt.condition("Garden") == Condition { needed: 1, after: ["Vault"] }
    expect not hunt.open_titles(ann).has("Garden") and not hunt.open_titles(cy).has("Garden")
  })
}

test "so is the editor, until the box is empty or has only spaces" {
  play(() => {
    (hunt, _, cy) = hunt_with_a_solve()
    tab = hunt.editor("Vault")
    remove(tab, ["Candle"])
    tab.type(box, "Anchor")
    tab.click("Save")
    expect not hunt.open_titles(cy).has("Vault") and not tab.is_visible(was_saved)
    expect is_refused_at_the_box(tab) and tab.value(box) == "Anchor"

    tab.type(box, each("", "  "))
    tab.click("Save")
    expect tab.is_visible(was_saved) and not tab.is_visible(not_picked)
    expect hunt.condition("Vault").after.is_empty() and hunt.open_titles(cy).has("Vault")
  })
}

// Gives the words that "How many must be solved" shows.
fn reading(tab: BrowserTab) -> Text {
  tab.texts(css("select option[value='{tab.value(how_many)}']")).join(" ")
}

test "swapping a clue doesn't weaken the condition" {
  play(() => {
    (hunt, ann, _) = hunt_with_a_solve()
    tab = hunt.editor("Summit")
    remove(tab, ["Anchor"])
    pick(tab, ["Bell"])
    expect reading(tab) == "All 2"
    tab.click("Save")
    expect tab.is_visible(was_saved) and not hunt.open_titles(ann).has("Summit")
    expect hunt.guess(ann, "Bell", "st pauls") is :right and hunt.open_titles(ann).has("Summit")
  })
}

test "all are needed while too few are picked, and the number comes back with more" {
  play(() => {
    (hunt, ann, cy) = hunt_with_a_solve()
    hunt.set_gate("Summit", 3, ["Candle", "Anchor", "Bell"])
    tab = hunt.editor("Summit")
    remove(tab, ["Anchor", "Bell"])
    pick(tab, ["Vault"])
    expect reading(tab) == "All 2"
    pick(tab, ["Bell"])
    expect reading(tab) == "All 3"

    tab.type(how_many, "Any 2 of the 3")
    remove(tab, ["Candle", "Bell", "Vault"])
    pick(tab, ["Anchor", "Bell", "Vault"])
    expect reading(tab) == "Any 2 of the 3"

    remove(tab, ["Bell", "Vault"])
    tab.click("Save")
    expect hunt.condition("Summit") == Condition { needed: 1, after: ["Anchor"] }
    expect not hunt.open_titles(ann).has("Summit") and not hunt.open_titles(cy).has("Summit")
  })
}

test "the number outlasts a refusal and a team's solve, but not a save" {
  play(() => {
    (hunt, _, cy) = hunt_with_a_solve()
    tab = hunt.editor("Vault")
    pick(tab, ["Anchor"])
    tab.type(how_many, "All 2")
    remove(tab, ["Anchor"])
    tab.type(box, "Valt")
    tab.press("enter")
    expect is_refused_at_the_box(tab) and hunt.guess(cy, "Candle", "wick") is :right
    wait(3s)
    pick(tab, ["Bell"])
    expect reading(tab) == "All 2"

    remove(tab, ["Bell"])
    tab.click("Save")
    pick(tab, ["Bell"])
    expect reading(tab) == "Any 1 of the 2"
  })
}

test "the number follows what's saved in another tab" {
  play(() => {
    (hunt, _, _) = hunt_with_a_solve()
    hunt.set_gate("Summit", 3, ["Candle", "Anchor", "Bell"])
    tab = hunt.editor("Summit")
    remove(tab, ["Anchor"])
    (needed, after, expected) = each(
      (3, ["Candle", "Anchor", "Bell", "Vault"][..], "Any 3 of the 4"),
      (1, ["Candle", "Anchor", "Bell"][..], "Any 1 of the 2"),
    )
    hunt.set_gate("Summit", needed, after)
    wait(3s)
    tab.click("Save")
    tab.click("Use theirs")
    expect reading(tab) == expected
  })
}

test "a picked clue that's deleted in another tab doesn't leave a new one open to all" {
  play(() => {
    (hunt, _, _) = hunt_with_a_solve()
    tab = hunt.new_garden()
    pick(tab, ["Summit"])
    hunt.delete("Summit")
    wait(3s)
    tab.click("Add clue")
    expect tab.screen().contains("clues that come before it") and hunt.clue_count() == 4
  })
}

test "the editor warns that saving can open the clue, once the hunt has begun" {
  play(() => {
    hunt = draft_hunt()
    expect not hunt.editor("Summit").screen().contains("at once")
    hunt.organizer.send(Server.schedule.publish(hunt.hunt_id, Seen.of(spring)))
    expect not hunt.editor("Summit").screen().contains("at once")

    warning = "The hunt has begun, so saving can open this clue at once"
    hunt.start()
    expect hunt.editor("Summit").screen().contains(warning)
    wait(1h)
    hunt.end()
    expect hunt.editor("Summit").screen().contains(warning)
  })
}

// ## Random use of both forms

const earlier = ["Anchor", "Bell", "Candle", "Vault"]

fn picked_titles(tab: BrowserTab) -> List<Text> {
  earlier.filter(title => tab.is_visible("Remove: {title}")).map(title => Text(title))
}

// Gives none while the box has text, since the form then shows no condition that can be saved.
fn shown_condition(tab: BrowserTab) -> Condition? {
  if not tab.value(box).is_blank() { return none }
  after = picked_titles(tab)
  Condition { needed: if after.size > 1 { try tab.value(how_many).to_int() } else { 1 }, after }
}

fn wording(needed: Int, picked: Int) -> Text {
  if needed == picked { "All {needed}" } else { "Any {needed} of the {picked}" }
}

// Olga is writing the clue that has this title, which is only saved once she has added it.
type Sitting {
  hunt: Scene,
  tab: BrowserTab,
  title: Text,
  rng: Rng,
  wanted: Int,  // the number that she last chose or saved
}

test "a form keeps the number that was chosen, and only saves the condition that it shows" {
  set_time_limit(5m)
  (seed, is_new) = (each(1..=3), each(true, false))
  play(() => {
    (hunt, _, _) = hunt_with_a_solve()
    (tab, title) = if is_new {
      (hunt.new_garden(), "Garden")
    } else {
      (hunt.editor("Summit"), "Summit")
    }

    var sitting = Sitting {
      hunt,
      tab,
      title,
      rng: random.new(seed),
      wanted: if is_new { 1 } else { 2 },
    }

    for _ in 0..8 {
      for _ in 0..1 + sitting.rng.below(8) {
        sitting.make_a_move()
        sitting.check_the_number()
      }

      sitting.save()
    }
  })
}

fn Sitting.make_a_move(edit self) {
  title = earlier[@rng.below(earlier.size)]
  picked = picked_titles(@tab).size
  match @rng.below(8) {
    0 | 1 => @tab.type(box, [title, title[..2], "Valt", " {title} ", "?", " ", ""][@rng.below(7)])
    2 | 3 if picked > 1 => {
      // A browser only reports a choice that differs from what's shown.
      @wanted = (min(@wanted, picked) + @rng.below(picked - 1)) % picked + 1
      @tab.type(how_many, wording(@wanted, picked))
    }
    _ if @tab.is_visible("Remove: {title}") => remove(@tab, [title])
    else => pick(@tab, [title])
  }

  @tab.focus("Title")  // This closes the list, which may cover the other controls.
}

fn Sitting.check_the_number(self) {
  picked = picked_titles(@tab).size
  expect @tab.is_visible(how_many) == (picked > 1)
  if picked > 1 {
    expect reading(@tab) == wording(min(@wanted, picked), picked)
  }
}

fn Sitting.save(edit self) {
  (hunt_id, shown, typed) = (copy @hunt.hunt_id, shown_condition(@tab), @tab.value(box))
  (before, is_new) =
    (@hunt.organizer.send(Server.writing.list(hunt_id)), not @hunt.clue_ids.has(@title))
  match @rng.below(2) {
    0 => @tab.press_in("Title", "enter")
    else => @tab.click(if is_new { "Add clue" } else { "Save" })
  }

  if shown is none {
    expect @hunt.organizer.send(Server.writing.list(hunt_id)) == before
    expect is_refused_at_the_box(@tab) and @tab.value(box) == typed
    return
  }

  saved = @hunt.condition(@title)
  expect saved == shown
  @wanted = saved.needed
  if is_new {
    @hunt.clue_ids[@title] = @hunt.written(@title).id
    @tab.click(css(".trail a", text: @title))
  }

  expect shown_condition(@tab) == shown
}

// What opens a clue, as the organizer sets it in New clue and in the editor.
import test_tabs { BrowserTab, css, role }
import server/scenarios
import ./main { play }
import ./scene { Scene, candle_hunt }
import ./writing

with scenarios, test_tabs

const box = "Opened by"
const not_picked = "Pick a clue from the list, or empty this box."
const was_saved = "The clue was saved."

data Condition { needed: Int, after: List<Text> }

fn Scene.condition(self, title: Str) -> Condition {
  form = @written(title).form
  after = @clue_ids.keys().filter(source => form.sources.has(@id(source)))
  expect after.size == form.sources.size
  Condition { needed: form.needed, after }
}

fn Scene.clue_count(self) -> Int { @olga.send(Server.writing.list(@hunt_id)).size }

fn Scene.editor(self, title: Str) -> BrowserTab { @tab(@olga, "/trail/{@id(title)}") }

// Opens New clue, and fills in all but the condition.
fn Scene.new_garden(self) -> BrowserTab {
  tab = @tab(@olga, "/trail/new")
  tab.type("Title", "Garden")
  tab.type("Clue", "What grows here?")
  tab.type("Accepted answers", "rose")
  tab
}

fn pick(tab: BrowserTab, titles: [Str]) {
  for title in titles {
    tab.type(box, title)
    tab.click(role(:option, title))
  }
}

fn remove(tab: BrowserTab, titles: [Str]) {
  for title in titles { tab.click("Remove: {title}") }
}

fn is_refused_at_the_box(tab: BrowserTab) -> Bool {
  tab.texts(css(".field-error")) == [not_picked]
    and tab.attribute(box, "aria-invalid") == "true"
    and tab.is_focused(box)
}

test "a new clue is refused while a title is typed in Opened by but not picked" {
  play(() => {
    (hunt, ann, cy) = candle_hunt()
    tab = hunt.new_garden()
    tab.type(box, "Vault")
    tab.press("tab")
    tab.click("Add clue")
    expect hunt.clue_count() == 5 and is_refused_at_the_box(tab)
    expect ["Title", "Clue", "Accepted answers", box].map(field => tab.value(field))
      == ["Garden", "What grows here?", "rose", "Vault"]

    tab.type(box, "Valt")
    tab.press("enter")
    expect hunt.clue_count() == 5 and is_refused_at_the_box(tab) and tab.value(box) == "Valt"

    pick(tab, ["Vault"])
    tab.click("Add clue")
    expect hunt.condition("Garden") == Condition { needed: 1, after: ["Vault"] }
    expect not hunt.open_titles(ann).has("Garden") and not hunt.open_titles(cy).has("Garden")
  })
}

test "so is the editor, until the box is empty or has only spaces" {
  play(() => {
    (hunt, _, cy) = candle_hunt()
    tab = hunt.editor("Vault")
    remove(tab, ["Candle"])
    tab.type(box, "Map")
    tab.click("Save")
    expect not hunt.open_titles(cy).has("Vault") and not tab.is_visible(was_saved)
    expect is_refused_at_the_box(tab) and tab.value(box) == "Map"

    tab.type(box, each("", "  "))
    tab.click("Save")
    expect tab.is_visible(was_saved) and not tab.is_visible(not_picked)
    expect hunt.condition("Vault").after.is_empty() and hunt.open_titles(cy).has("Vault")
  })
}

import calls { Seen }
import test_tabs { css, open_tab }
import server/scenarios { wait }
import ./account { join_by_form, joined, sign_in_by_form }
import ./main { play }
import ./people { invited }
import ./scene { Scene, column }
import ./schedule

with scenarios, test_tabs

// Returns the sample, under way.
pub fn sample_hunt() -> Scene {
  (olga, _) = invited("olga", :organizer)
  hunt_id = olga.send(Server.sample.load())
  details = olga.send(Server.hunts.one(hunt_id)).details
  olga.send(Server.schedule.publish(hunt_id, Seen.of(details)))
  olga.send(Server.schedule.start_now(hunt_id))
  clue_ids =
    Map.of(olga.send(Server.writing.list(hunt_id)), it => (Text(it.form.title), copy it.id))
  Scene { organizer: olga, hunt_id, clue_ids }
}

test "the sample can be played to its end" {
  play(() => {
    hunt = sample_hunt()
    ann = hunt.captain("ann", "Owls")
    for clue in clues {
      expect hunt.guess(ann, clue.title, clue.answers.lines()[0]) is :right
    }

    tab = hunt.tab(ann, "/clues")
    expect tab.is_visible("Your team has solved every clue!") and tab.count(css(".news li")) == 6
    tab.click("Show older news")
    expect tab.count(css(".news li")) == 9
  })
}

test "an organizer with no hunt is offered the sample, and a player isn't" {
  play(() => {
    (tab, ann) = (invited("olga", :organizer).0.open_tab("/"), joined("ann"))
    tab.click("Try a sample")
    expect tab.is_visible("9 clues") and tab.is_visible("Draft")
    expect not ann.open_tab("/").is_visible("Try a sample")
    expect ann.send(Server.sample.load()) fails e and e.kind is :forbidden
  })
}

test "the example in README.md runs as it's shown" {
  play(() => {
    olga = open_tab("/")
    sign_in_by_form(olga, "admin", "a-password")
    for button in ["Try a sample", "Settings", "Publish", "Publish it", "Start now", "Start it"] {
      olga.click(button)
    }

    ann = open_tab("/", browser: "another")
    join_by_form(ann, "ann")
    ann.click(css(".tile h2", text: "The Missing Keeper"))
    ann.type("New team's name", "Owls")
    ann.click("Start a team")
    ann.click("Go to your clues")
    ann.click(css(".clue h3", text: "A Note on the Door"))
    ann.type("Your guess", "atlas")
    ann.click("Guess")
    expect ann.is_visible("That's not it. Keep trying!")
    ann.click("Standings")
    expect ann.texts(css(".rank")) == ["–"] and column(ann, 2) == ["0 of 9"]

    wait(1h)
    olga.click("Review")
    expect olga.texts(css("tbody .phrase")) == ["atlas", "map", "a map"]
    olga.click("Accept atlas for A Note on the Door")
    expect olga.texts(css(".effects strong, .effects .badge")) == ["Owls", "Enters at 1"]
    olga.click("Accept it")

    wait(3s)
    expect ann.texts(css(".rank")) == ["1"] and column(ann, 2) == ["1 of 9"]
    expect column(ann, 3)[0].starts_with("Mar 1, 2027, 9:00")
  })
}

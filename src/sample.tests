import calls { Seen }
import test_tabs { css }
import server/scenarios
import ./account { joined }
import ./main { play }
import ./people { invited }
import ./scene { Scene }
import ./schedule

with scenarios, test_tabs

// Returns the sample, under way.
pub fn sample_hunt() -> Scene {
  (olga, _) = invited("olga", :organizer)
  hunt_id = olga.send(Server.sample.load())
  details = olga.send(Server.hunts.one(hunt_id)).details
  olga.send(Server.schedule.publish(hunt_id, Seen.of(details)))
  olga.send(Server.schedule.start_now(hunt_id))
  clue_ids =
    Map.of(olga.send(Server.writing.list(hunt_id)), it => (Text(it.form.title), copy it.id))
  Scene { organizer: olga, hunt_id, clue_ids }
}

test "the sample can be played to its end" {
  play(() => {
    hunt = sample_hunt()
    ann = hunt.captain("ann", "Owls")
    for clue in clues {
      expect hunt.guess(ann, clue.title, clue.answers.lines()[0]) is :right
    }

    tab = hunt.tab(ann, "/clues")
    expect tab.is_visible("Your team has solved every clue!") and tab.count(css(".news li")) == 6
    tab.click("Show older news")
    expect tab.count(css(".news li")) == 9
  })
}

test "an organizer with no hunt is offered the sample, and a player isn't" {
  play(() => {
    (tab, ann) = (invited("olga", :organizer).0.open_tab("/"), joined("ann"))
    tab.click("Try a sample")
    expect tab.is_visible("9 clues") and tab.is_visible("Draft")
    expect not ann.open_tab("/").is_visible("Try a sample")
    expect ann.send(Server.sample.load()) fails e and e.kind is :forbidden
  })
}

import test_tabs { css, open_tab }
import server/scenarios { anonymous }
import ./account { join_by_form, joined, signed_in }
import ./fixtures { monday, spring }
import ./main { play }
import ./scene { draft_hunt, published_hunt, running_hunt }

with scenarios, test_tabs

test "an organizer creates a draft, which nobody else sees" {
  play(() => {
    tab = signed_in("admin").open_tab("/")
    tab.click("New hunt")
    tab.type("Title", "Spring Hunt")
    tab.click("Create hunt")
    tab.visit("/")
    expect tab.texts(css(".tile h2")) == ["Spring Hunt"]
    expect tab.is_visible("Draft") and tab.is_visible("Mar 2, 2027 to Apr 1, 2027")
    expect joined("ann").send(Server.hunts.list()).is_empty()
    expect anonymous().send(Server.hunts.list()) fails e and e.kind is :signed_out
  })
}

test "a player can't create a hunt" {
  play(() => {
    tab = open_tab("/")
    join_by_form(tab, "ann")
    expect tab.has_text(css(".empty"), "no hunts yet") and not tab.is_visible("New hunt")
    expect signed_in("ann").send(Server.hunts.create(spring)) fails e and e.kind is :forbidden
  })
}

test "a hunt has to end after it starts, and in the future" {
  play(() => {
    admin = signed_in("admin")
    expect admin.send(Server.hunts.create(Details { ..spring, ends: spring.starts })) fails e
      and e.message == "The hunt has to end after it starts."
    past = Details { ..spring, starts: monday - 2h, ends: monday - 1h }
    expect admin.send(Server.hunts.create(past)) fails e
      and e.message == "That end has already passed."
  })
}

test "an organizer deletes their draft" {
  play(() => {
    hunt = draft_hunt()
    expect signed_in("admin").send(Server.hunts.delete_draft(hunt.hunt_id)) fails e
      and e.kind is :not_found
    tab = hunt.tab(hunt.organizer, "/settings")
    tab.click("Delete this draft")
    tab.click("Delete it")
    expect tab.has_text(css(".empty"), "no hunts yet")
  })
}

test "a published hunt can't be deleted, and only its organizer can edit it" {
  play(() => {
    (hunt, ann) = (published_hunt(), joined("ann"))
    expect hunt.organizer.send(Server.hunts.delete_draft(hunt.hunt_id)) fails e
      and e.message.contains("can't be deleted")
    expect ann.send(Server.hunts.update(hunt.hunt_id, Edit.of(spring, spring))) fails e
      and e.kind is :forbidden
    expect hunt.tab(ann, "/settings").is_visible("Only this hunt's organizer can change it.")
  })
}

test "a hunt's tile has its figures, and takes a player straight to their clues" {
  play(() => {
    (hunt, ann, _) = running_hunt()
    tab = ann.open_tab("/")
    expect tab.texts(css(".tile-foot")) == ["5 clues · 2 teams · Organized by olga"]
    tab.click(css(".tile"))
    expect tab.address() == "/hunts/{hunt.hunt_id}/clues"
    expect tab.texts(css(".countdown")) == ["Ends in 1 month"]
    tab.click("Overview")
    expect tab.texts(css(".facts dd")).map(it => Text(it.cut(',').0))
      == ["Mar 1", "Apr 1", "Up to 3", "olga"]
  })
}

test "the form suggests two help requests a week, and takes from 0 to 20" {
  play(() => {
    admin = signed_in("admin")
    tab = admin.open_tab("/new-hunt")
    tab.type("Title", "Spring Hunt")
    tab.click("Create hunt")
    expect admin.send(Server.hunts.list())[0].details.help_per_week == 2

    tab.click("Settings")
    expect tab.is_visible("Changing “Help requests a week” applies to all the weeks so far.")
    for (typed, saved) in [(-1, 2), (21, 2), (20, 20), (0, 0)] {
      tab.type("Help requests a week", "{typed}")
      tab.click("Save")
      expect tab.is_visible("Choose a number from 0 to 20.") == (typed != saved)
      expect admin.send(Server.hunts.list())[0].details.help_per_week == saved
    }
  })
}

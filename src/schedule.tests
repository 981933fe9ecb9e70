import test_tabs { css }
import server/scenarios { TestClient, becomes_true, wait }
import ./account { joined, signed_in }
import ./fixtures { monday, spring }
import ./hunts
import ./main { play }
import ./scene { draft_hunt, published_hunt, restart }

with scenarios, test_tabs

fn phase_of(person: TestClient, hunt_id: Str) -> rows.Phase {
  person.send(Server.hunts.one(hunt_id)).phase
}

test "a published hunt begins and ends by itself, even if the server restarts" {
  play(() => {
    admin = signed_in("admin")
    hunt_id = admin.send(Server.hunts.create(Details { ..spring, ends: spring.starts + 2h }))
    admin.send(
      Server.schedule.publish(hunt_id, Seen.of(admin.send(Server.hunts.one(hunt_id)).details))
    )
    restart()
    wait(23h + 58m)
    expect phase_of(admin, hunt_id) is :upcoming
    wait(3m)
    expect phase_of(admin, hunt_id) is :running
    wait(2h)
    expect phase_of(admin, hunt_id) is :ended
  })
}

test "a draft never begins, and can't be published once its end has passed" {
  play(() => {
    (admin, details) = (signed_in("admin"), Details { ..spring, ends: spring.starts + 1h })
    hunt_id = admin.send(Server.hunts.create(details))
    wait(26h)
    expect phase_of(admin, hunt_id) is :draft
    expect admin.send(Server.schedule.publish(hunt_id, Seen.of(details))) fails e
      and e.message.contains("Change its dates first")
  })
}

test "the organizer publishes, starts, ends and then renames a hunt" {
  play(() => {
    admin = signed_in("admin")
    tab = admin.open_tab("/hunts/{admin.send(Server.hunts.create(spring))}/settings")
    for (button, answer, badge) in [
      ("Publish", "Publish it", "Coming up"),
      ("Start now", "Start it", "Under way"),
      ("End now", "End it", "Ended"),
    ] {
      wait(1s)
      tab.click(button)
      tab.click(answer)
      expect becomes_true(5s, () => tab.texts(css(".hunt-head .badge")) == [badge])
    }

    tab.type("Title", "Short Hunt")
    tab.click("Save")
    expect tab.texts(css("h1")) == ["Short Hunt"]
  })
}

test "only its organizer publishes, starts or ends a hunt" {
  play(() => {
    (admin, ann) = (signed_in("admin"), joined("ann"))
    hunt_id = admin.send(Server.hunts.create(spring))
    publishing = Server.schedule.publish(hunt_id, Seen.of(spring))
    expect ann.send(publishing) fails e and e.kind is :not_found
    admin.send(publishing)
    expect ann.send(Server.schedule.start_now(hunt_id)) fails e and e.kind is :forbidden
    admin.send(Server.schedule.start_now(hunt_id))
    expect ann.send(Server.schedule.end_now(hunt_id)) fails e and e.kind is :forbidden
    expect admin.send(publishing) fails e and e.message.contains("already been published")
  })
}

test "a hunt's start can't be moved once it has begun" {
  play(() => {
    admin = signed_in("admin")
    hunt_id = admin.send(Server.hunts.create(spring))
    admin.send(Server.schedule.publish(hunt_id, Seen.of(spring)))
    wait(25h)
    later = calls.Edit.of(spring, Details { ..spring, starts: spring.starts + 48h })
    expect admin.send(Server.hunts.update(hunt_id, later)) fails e
      and e.message == "The hunt has begun, so its start can't change."
  })
}

test "mistyping a published hunt's start doesn't give away its first clues" {
  play(() => {
    hunt = published_hunt()
    (ann, tab) = (hunt.captain("ann", "Owls"), hunt.tab(hunt.organizer, "/settings"))
    tab.type("Starts", "2027-02-09T09:00")
    tab.click("Save")
    wait(5s)
    expect hunt.open_titles(ann).is_empty()
    expect tab.has_text(css("form"), "That start has already passed.")

    tab.type("Starts", "2027-03-09T09:00")
    tab.click("Save")
    expect ann.send(Server.hunts.one(hunt.hunt_id)).details.starts == spring.starts + 168h
  })
}

test "a draft that's published after its start begins at once, with the help of every week since" {
  play(() => {
    hunt = draft_hunt()
    late = Details { ..spring, starts: monday - 24h * 22, ends: monday + 24h * 8 }
    _ = hunt.organizer.send(Server.hunts.update(hunt.hunt_id, calls.Edit.of(spring, late)))
    expect hunt.start() fails e and e.message == "Publish the hunt first."
    expect hunt.end() fails e and e.message == "This hunt isn't under way."

    tab = hunt.tab(hunt.organizer, "/settings")
    tab.click("Publish")
    expect tab.is_visible("Its start has passed, so it will begin at once.")
    tab.click("Publish it")
    expect becomes_true(5s, () => phase_of(hunt.organizer, hunt.hunt_id) is :running)
    expect hunt.left(hunt.captain("ann", "Owls")) == 8

    moving = calls.Edit.of(late, Details { ..late, starts: monday + 24h })
    expect hunt.organizer.send(Server.hunts.update(hunt.hunt_id, moving)) fails e
      and e.message == "The hunt has begun, so its start can't change."
  })
}

import test_tabs { css, open_tab }
import server/scenarios { anonymous }
import ./account { join_by_form, joined, signed_in }
import ./main { play }

with scenarios, test_tabs

// A scene begins just after this.
pub const monday = Moment.from_seconds(1_803_891_600)

// A hunt that's set for Tuesday, and lasts 30 days.
pub const spring = Details {
  title: "Spring Hunt",
  introduction: "Bring a pencil.",
  starts: monday + 24h,
  ends: monday + 744h,
  team_size: 3,
}

test "an organizer creates a draft, which nobody else sees" {
  play(() => {
    tab = signed_in("admin").open_tab("/")
    tab.click("New hunt")
    tab.type("Title", "Spring Hunt")
    tab.click("Create hunt")
    tab.visit("/")
    expect tab.texts(css(".tile h2")) == ["Spring Hunt"]
    expect tab.is_visible("Draft") and tab.is_visible("Mar 2, 2027 to Apr 1, 2027")
    expect joined("ann").send(Server.hunts.list()).is_empty()
    expect anonymous().send(Server.hunts.list()) fails e and e.kind is :signed_out
  })
}

test "a player can't create a hunt" {
  play(() => {
    tab = open_tab("/")
    join_by_form(tab, "ann")
    expect tab.has_text(css(".empty"), "no hunts yet") and not tab.is_visible("New hunt")
    expect signed_in("ann").send(Server.hunts.create(spring)) fails e and e.kind is :forbidden
  })
}

test "a hunt has to end after it starts, and in the future" {
  play(() => {
    admin = signed_in("admin")
    expect admin.send(Server.hunts.create(Details { ..spring, ends: spring.starts })) fails e
      and e.message == "The hunt has to end after it starts."
    past = Details { ..spring, starts: monday - 2h, ends: monday - 1h }
    expect admin.send(Server.hunts.create(past)) fails e
      and e.message == "That end has already passed."
  })
}

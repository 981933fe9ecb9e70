import test_tabs { css }
import server/scenarios { becomes_true, wait }
import ./main { play }
import ./scene { column, published_hunt, running_hunt }

with scenarios, test_tabs

test "the standings go by clues solved and then by who got there first, as it happens" {
  play(() => {
    (hunt, ann, cy) = running_hunt()
    _ = hunt.captain("di", "Elks")

    // The Owls solve first, but the Foxes get to two first.
    for (player, title, answer) in [
      (copy ann, "Anchor", "harbor"),
      (copy cy, "Candle", "wick"),
      (copy cy, "Anchor", "harbor"),
      (copy ann, "Candle", "wick"),
    ] {
      wait(1h)
      _ = hunt.guess(player, title, answer)
    }

    tab = hunt.tab(ann, "/standings")
    expect tab.texts(css(".rank")) == ["1", "2", "–"]
    expect tab.texts(css(".team-name")) == ["Foxes", "Owls (you)", "Elks"]
    expect column(tab, 2) == ["2 of 5", "2 of 5", "0 of 5"]
    expect column(tab, 3)[0].starts_with("Mar 1, 2027, 12:00")
      and column(tab, 3)[1].starts_with("Mar 1, 2027, 1:00")
    expect hunt.tab(ann, "/clues").texts(css(".stats dd"))[3] == "2 of 3"

    // The chart spans four hours, and the Foxes solved after two and three of them.
    expect tab.texts(css(".legend")) == ["Foxes", "Owls"] and tab.is_visible("2 solved")
    expect tab.attribute(css(".line.series-0"), "d") == "M 0 1000 H 500 V 500 H 750 V 0 H 1000"

    _ = hunt.guess(ann, "Vault", "gold")
    expect becomes_true(3s, () => tab.texts(css(".team-name")) == ["Owls (you)", "Foxes", "Elks"])
  })
}

test "on a phone, the text in your own team's row is clear of its left edge" {
  play(() => {
    (hunt, ann, _) = running_hunt()
    tab = hunt.tab(ann, "/standings")
    tab.resize(390, 800)
    row = tab.bounding_box(css("tr:has(.mine)"))
    cells = tab.bounding_boxes(css("tr:has(.mine) :is(.rank, .tally)"))
    expect cells.size == 2 and cells.all(it => it.x >= row.x + 8.0)
    expect not tab.overflows_horizontally(css(".standings"))
  })
}

test "standings with no teams say so" {
  play(() => {
    hunt = published_hunt()
    expect hunt.tab(hunt.organizer, "/standings").is_visible("There are no teams yet.")
  })
}

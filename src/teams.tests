import calls { Edit }
import tasks
import test_tabs { css }
import server/scenarios { TestClient, becomes_true }
import ./account { joined }
import ./hunts
import ./main { play }
import ./matching
import ./people { invited }
import ./rows { Details, TeamName, TeamSize }
import ./scene { Scene, draft_hunt, published_hunt, restart, running_hunt }

with scenarios, test_tabs

const unknown_code = "No team in this hunt has that code. Ask the team for its current code."
const name_is_taken = "Another team has that name."
const name_is_blank = "Enter a name of up to 40 characters."

fn rosters(hunt: Scene, viewer: TestClient) -> List<Text> {
  viewer.send(Server.teams.list(hunt.hunt_id)).map(team => {
    "{team.name}: {team.players.map(it => copy it.name).join(", ")}"
  })
}

test "a player joins by a code, which only the team and the organizer see" {
  play(() => {
    hunt = published_hunt()
    (ann, bo) = (hunt.captain("ann", "Owls"), joined("bo"))
    expect bo.send(Server.teams.list(hunt.hunt_id))[0].code is none
    expect ann.send(Server.teams.list(hunt.hunt_id))[0].code == hunt.code("Owls")
    expect bo.send(Server.teams.join(hunt.hunt_id, each("", "0123456789"))) fails e
      and e.message == unknown_code
    bo.send(Server.teams.join(hunt.hunt_id, " {hunt.code("Owls").lower_ascii()} "))
    expect rosters(hunt, bo) == ["Owls: ann, bo"]
  })
}

// Wrong codes aren't limited, and the built server refuses about 15,000 of them a second.
test "a script that tries codes for a month is unlikely to get onto any of 30 teams" {
  play(() => {
    hunt = published_hunt()
    _ = hunt.captain("ann", "Owls")
    tries = 15_000.0 * 86_400.0 * 30.0
    expect 30.0 * tries / F64(16).pow(F64(hunt.code("Owls").size)) < 0.000_001
  })
}

test "every code has 16 digits that an outsider can't foresee, however it was issued" {
  play(() => {
    (hunt, ann, bo) = (published_hunt(), joined("ann"), joined("bo"))
    var first_codes = List<Text>(), later_codes = List<Text>(), last_codes = List<Text>()
    for _ in 0..50 {
      ann.send(Server.teams.create(hunt.hunt_id, "Owls"))
      first = hunt.code("Owls")
      bo.send(Server.teams.join(hunt.hunt_id, first))
      owls = hunt.team("Owls")
      hunt.organizer.send(Server.teams.remove_player(hunt.hunt_id, owls.id, owls.players[1].id))
      later = hunt.code("Owls")
      bo.send(Server.teams.join(hunt.hunt_id, later))
      hunt.leave(bo, "Owls")
      last = hunt.code("Owls")
      hunt.leave(ann, "Owls")

      expect not shares_digits(first, owls.id) and not shares_digits(later, "{owls.id} {first}")
      expect not shares_digits(last, "{owls.id} {first} {later}")
      first_codes.push(first)
      later_codes.push(later)
      last_codes.push(last)
    }

    expect [first_codes, later_codes, last_codes].all(codes => varied_places(codes) >= 16)
  })
}

fn shares_digits(code: Str, known: Str) -> Bool {
  for end in 7..=code.size {
    if known.upper_ascii().contains(code[end - 7..end]) { return true }
  }

  false
}

// Counts the places at which most of the 16 digits turn up.
fn varied_places(codes: [Text]) -> Int {
  List.filled_by(codes[0].size, at => Set.of(codes.map(code => code[at])).size).count(n => n > 10)
}

test "nobody is on two teams, takes another team's name, or plays their own hunt" {
  play(() => {
    hunt = published_hunt()
    (ann, _) = (hunt.captain("ann", "Owls"), hunt.captain("cy", "Foxes"))
    (joining, creating) = (
      Server.teams.join(hunt.hunt_id, hunt.code("Foxes")),
      Server.teams.create(hunt.hunt_id, "More"),
    )
    for call in [joining, creating] {
      expect ann.send(call) fails e and e.message == "You're already on a team in this hunt."
      expect hunt.organizer.send(call) fails e and e.message == "You can't play in your own hunt."
    }

    expect joined("di").send(Server.teams.create(hunt.hunt_id, " OWLS")) fails e
      and e.message == name_is_taken
  })
}

test "a name is new only if it differs in more than capitals, extra spaces or what doesn't show" {
  play(() => {
    (hunt, di) = (published_hunt(), joined("di"))
    taken: List<TeamName> = ["Owls", "Night Owls", "Işık", "İzmir"]
    for at, name in taken { _ = hunt.captain("first-{at}", name) }

    var repeats: List<TeamName> = [
      "IŞIK",
      "izmir",
      "Night  Owls",
      "Owls\u{2800}",
      "Ow\u{0}ls",
      "Ow\u{7}ls",
    ]
    for gap in [" ", "\t", "\n", "\u{a0}", "\u{2009}", "\u{2800}"] {
      for unseen in ["", "\u{ad}", "\u{200b}", "\u{200e}", "\u{2060}", "\u{fe0f}"] {
        repeats.push("Ni{unseen}ght{gap}Owls")
        repeats.push("{unseen}{gap}Night{gap}{unseen}{gap}Owls{unseen}")
      }
    }

    for name in repeats {
      expect di.send(Server.teams.create(hunt.hunt_id, name)) fails e and e.message == name_is_taken
    }

    others: List<TeamName> = [
      "Owls!", "Öwls", "Ｏｗｌｓ", "NightOwls", "Night Owls!", "Night Öwls", "🦉", "🦊",
    ]
    for at, name in others { _ = hunt.captain("second-{at}", name) }
  })
}

test "a name in which nothing shows is refused as a blank one is" {
  play(() => {
    (hunt, bo) = (published_hunt(), joined("bo"))
    for name in [" ", "\u{ad}", "\u{3164}", "\u{2800}", "\u{0}", "\u{ad} \u{2800}"] {
      tab = hunt.tab(bo)
      tab.type("New team's name", name)
      tab.click("Start a team")
      expect rosters(hunt, bo).is_empty() and tab.texts(css(".field-error")) == [name_is_blank]
      tab.close()
    }
  })
}

test "two names are the same exactly when they'd be the same guess, if they only have letters" {
  var names = Map<Text?, Text>()  // by fingerprint
  for (_, word) in matching.spelled_words() {
    expect as_seen(word) == names.get_or_insert(matching.fingerprint(word), as_seen(word))
  }

  expect Set.of(names.values()).size == names.size
}

test "every character in a name is a space, or is invisible, or counts in any capitals" {
  set_time_limit(2m)
  (joined_up, spaced) = (as_seen("az"), as_seen("a z"))
  for code in 0..=0x10ffff {
    char = Char.of(code) else continue
    (label, name) = (unicode.category(char).label, "a{char}z")
    if char.is_space() or char == '\u{2800}' {
      expect as_seen(name) == spaced and as_seen("{char}").is_empty()
    } else if label == "Cc" or unicode.is_default_ignorable(char) {
      expect as_seen(name) == joined_up and as_seen("{char}").is_empty()
    } else if label != "Cn" and label != "Co" {
      seen = as_seen(name)
      expect seen != joined_up and seen != spaced and not as_seen("{char}").is_empty()
      expect [unicode.upper(name), unicode.lower(name), unicode.nfd(name)].all(
        it => as_seen(it) == seen
      )
    }
  }
}

test "there's no joining a draft" {
  play(() => {
    expect draft_hunt().captain("ann", "Owls") fails e and e.kind is :not_found
  })
}

test "there's no joining a hunt that has ended" {
  play(() => {
    hunt = published_hunt()
    hunt.start()
    hunt.end()
    expect hunt.captain("ann", "Owls") fails e and e.message == "This hunt has ended."
  })
}

test "four people race for a team's last two places, and two get in" {
  play(() => {
    hunt = published_hunt()
    ann = hunt.captain("ann", "Owls")
    joining = Server.teams.join(hunt.hunt_id, hunt.code("Owls"))
    people = ["bo", "di", "ed", "flo"].map(name => joined(name))
    replies =
      simulate(only: [], () => tasks.map_index(people.size, i => people[i].post_call(joining)))
    expect replies.count(reply => reply.contains("That team is full.")) == 2
    expect ann.send(Server.teams.list(hunt.hunt_id))[0].players.size == 3
  })
}

fn Scene.set_team_size(self, team_size: TeamSize) {
  was = @details()
  _ = @organizer.send(Server.hunts.update(@hunt_id, Edit.of(was, Details { ..was, team_size })))
}

test "a lower team size removes nobody, and keeps newcomers out until it's raised" {
  play(() => {
    (hunt, ann, _) = running_hunt()
    (bo, di) = (hunt.teammate("bo", "Owls"), joined("di"))
    joining = Server.teams.join(hunt.hunt_id, hunt.code("Owls"))
    hunt.set_team_size(1)
    expect rosters(hunt, di)[0] == "Owls: ann, bo"
    expect hunt.guess(ann, "Candle", "flame") is :wrong
      and hunt.guess(bo, "Candle", "wax") is :wrong
    expect di.send(joining) fails e and e.message == "That team is full."

    hunt.set_team_size(3)
    di.send(joining)
    expect rosters(hunt, di)[0] == "Owls: ann, bo, di"
  })
}

test "a team keeps its solves and its name without its last player, who starts afresh" {
  play(() => {
    (hunt, _, cy) = running_hunt()
    hunt.set_gate("Vault", 1, ["Candle"])
    expect hunt.guess(cy, "Candle", "wick") is :right and hunt.open_titles(cy).has("Vault")
    foxes = hunt.team("Foxes")
    hunt.organizer.send(Server.teams.remove_player(hunt.hunt_id, foxes.id, foxes.players[0].id))
    expect hunt.table() == ["1 Foxes 1", "2 Owls 0"] and hunt.team("Foxes").players.is_empty()

    expect cy.send(Server.teams.create(hunt.hunt_id, "Foxes")) fails e
      and e.message == name_is_taken
    cy.send(Server.teams.create(hunt.hunt_id, "Elks"))
    expect hunt.table() == ["1 Foxes 1", "2 Owls 0", "2 Elks 0"]
    expect hunt.open_titles(cy) == ["Anchor", "Bell", "Candle"]
  })
}

test "a team goes when its last player leaves" {
  play(() => {
    hunt = published_hunt()
    (ann, bo) = (hunt.captain("ann", "Owls"), hunt.teammate("bo", "Owls"))
    leaving = Server.teams.leave(hunt.hunt_id, hunt.team("Owls").id)
    ann.send(leaving)
    expect rosters(hunt, ann) == ["Owls: bo"]
    expect ann.send(leaving) fails e and e.message == "You aren't on that team."
    bo.send(leaving)
    expect rosters(hunt, ann).is_empty()
  })
}

test "only the organizer removes a player, whose code then stops working" {
  play(() => {
    hunt = published_hunt()
    (ann, bo) = (hunt.captain("ann", "Owls"), hunt.teammate("bo", "Owls"))
    (owls, old_code) = (hunt.team("Owls"), hunt.code("Owls"))
    removing = Server.teams.remove_player(hunt.hunt_id, owls.id, owls.players[1].id)
    expect ann.send(removing) fails e and e.kind is :forbidden
    hunt.organizer.send(removing)
    expect rosters(hunt, bo) == ["Owls: ann"]
    expect bo.send(Server.teams.join(hunt.hunt_id, old_code)) fails e and e.kind is :invalid
  })
}

// Whether the player gets just the reply that a made-up code gets.
fn Scene.refuses(self, player: TestClient, code: Str) -> Bool {
  (reply, made_up) = (
    player.post_call(Server.teams.join(@hunt_id, code)),
    player.post_call(Server.teams.join(@hunt_id, "0123456789ABCDEF")),
  )

  reply.status() >= 400 and (reply.status(), reply.body) == (made_up.status(), made_up.body)
}

test "the code that a player kept lets nobody in once they've left" {
  play(() => {
    hunt = published_hunt()
    (ann, bo, di) = (hunt.captain("ann", "Owls"), hunt.teammate("bo", "Owls"), joined("di"))
    old_code = hunt.code("Owls")
    hunt.leave(bo, "Owls")
    expect hunt.refuses(di, old_code) and hunt.refuses(bo, old_code)
    expect bo.send(Server.teams.list(hunt.hunt_id))[0].code is none

    new_code = ann.send(Server.teams.list(hunt.hunt_id))[0].code else panic("Ann sees her code")
    di.send(Server.teams.join(hunt.hunt_id, new_code))
    restart()
    expect hunt.refuses(bo, old_code) and rosters(hunt, bo) == ["Owls: ann, di"]
  })
}

test "each leaving ends a code, and neither a joining nor another team's leaving does" {
  play(() => {
    hunt = published_hunt()
    (_, _, spy) = (hunt.captain("ann", "Owls"), hunt.captain("cy", "Foxes"), joined("spy"))
    (first, foxes) = (hunt.code("Owls"), hunt.code("Foxes"))
    (bo, _) = (hunt.teammate("bo", "Owls"), hunt.teammate("di", "Owls"))
    expect (hunt.code("Owls"), hunt.code("Foxes")) == (first, foxes)

    hunt.leave(bo, "Owls")
    second = hunt.code("Owls")
    bo.send(Server.teams.join(hunt.hunt_id, second))
    expect hunt.code("Foxes") == foxes
    hunt.leave(bo, "Owls")
    expect hunt.refuses(spy, first) and hunt.refuses(spy, second) and hunt.code("Foxes") == foxes
    spy.send(Server.teams.join(hunt.hunt_id, hunt.code("Owls")))
    expect rosters(hunt, spy) == ["Owls: ann, di, spy", "Foxes: cy"]
  })
}

test "a call to leave that's refused leaves the code working" {
  play(() => {
    (hunt, ann, _) = running_hunt()
    code = hunt.code("Owls")
    _ = hunt.guess(ann, "Bell", "ring")
    expect hunt.leave(ann, "Owls") fails e and e.kind is :forbidden
    expect hunt.code("Owls") == code
    joined("di").send(Server.teams.join(hunt.hunt_id, code))
    expect rosters(hunt, ann)[0] == "Owls: ann, di"
  })
}

test "a join that races a leaving is either taken first, or refused like a made-up code" {
  play(() => {
    hunt = published_hunt()
    (_, bo, di) = (hunt.captain("ann", "Owls"), hunt.teammate("bo", "Owls"), joined("di"))
    (owls, code) = (hunt.team("Owls"), hunt.code("Owls"))
    calls = [
      bo.new_call(Server.teams.leave(hunt.hunt_id, owls.id)),
      di.new_call(Server.teams.join(hunt.hunt_id, code)),
    ]
    replies = simulate(only: [], () => tasks.map_index(2, i => calls[i].send()))
    expect rosters(hunt, bo)
      == [if replies[1].contains(unknown_code) { "Owls: ann" } else { "Owls: ann, di" }]
    expect hunt.refuses(bo, code)
  })
}

type Person = Int where 0 <= it < 2
type Exit = leaves | is_removed

// A person who is on the team goes by that exit, and one who isn't joins.
type Moves = List<(Person, Exit)> where it.size <= 12

test "once a player is off a team, no code that they saw on it lets anyone in" (moves: Moves) {
  set_time_limit(2m)
  play(() => {
    hunt = published_hunt()
    (_, spy, people) = (hunt.captain("ann", "Owls"), joined("spy"), [invited("bo"), invited("di")])
    var seen = List.filled(people.size, Set<Text>())
    for (mover, exit) in moves {
      ((player, player_id), owls) = (people[mover], hunt.team("Owls"))
      if not owls.players.any(it => it.id == player_id) {
        player.send(Server.teams.join(hunt.hunt_id, hunt.code("Owls")))
      } else if exit is :leaves {
        hunt.leave(player, "Owls")
      } else {
        hunt.organizer.send(Server.teams.remove_player(hunt.hunt_id, owls.id, player_id))
      }

      for at, (person, _) in people {
        team = copy person.send(Server.teams.list(hunt.hunt_id))[0]
        if team.code is some(code) { _ = seen[at].add(code) }
        if not team.is_mine { expect seen[at].all(code => hunt.refuses(spy, code)) }
      }
    }
  })
}

// ## Through the page

test "a player starts a team, and a friend joins by its link and then leaves" {
  play(() => {
    hunt = published_hunt()
    ann = hunt.tab(joined("ann"))
    ann.type("New team's name", "Owls")
    ann.click("Start a team")
    ann.click("Copy link")
    query = "?code={hunt.code("Owls")}"
    expect ann.copied()?.ends_with("/hunts/{hunt.hunt_id}{query}") == true

    bo = hunt.tab(joined("bo"), query)
    bo.click("Join team")
    expect becomes_true(3s, () => ann.texts(css(".player")) == ["ann", "bo"])
    bo.click("Leave this team")
    expect bo.is_visible("The team's invitations will stop working.")
    bo.click("Leave")
    expect bo.is_visible("Start a team")

    di = hunt.tab(joined("di"), query)
    di.click("Join team")
    expect di.is_visible(unknown_code)
    expect becomes_true(3s, () => ann.texts(css(".phrase")) == [hunt.code("Owls")])
  })
}

test "the organizer removes a player on the list of teams, where others only look" {
  play(() => {
    hunt = published_hunt()
    (ann, _, _) =
      (hunt.captain("ann", "Owls"), hunt.teammate("bo", "Owls"), hunt.captain("cy", "Foxes"))
    (anns, olgas) = (hunt.tab(ann, "/teams"), hunt.tab(hunt.organizer, "/teams"))
    expect anns.texts(css(".phrase")) == [hunt.code("Owls")] and not anns.is_visible("Remove bo")
    olgas.click("Remove bo")
    olgas.click("Remove them")
    expect olgas.texts(css(".team h2, .player")) == ["Owls", "ann", "Foxes", "cy"]
  })
}

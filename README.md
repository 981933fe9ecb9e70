# The Month Long Hunt

A web app for a team clue hunt, written in Stet. An organizer writes clues, their answers and what opens each one. Teams guess together, and each solve opens new branches. If a clue turns out to be broken, the organizer accepts a wrong guess as another answer, and every team that sent it gets credit from when it first did. A team that's stuck can ask the organizer privately, from a weekly allowance of help requests.

## Starting it
    ADMIN_EMAIL=you@example.com ADMIN_PASSWORD=choose-a-password stet run --watch

Open http://127.0.0.1:8081, sign in, and press **Try a sample** or **New hunt**. Publish it and start it under Settings. An organizer can't play their own hunt, so create a second account in another browser. Its code to join is printed in place of being mailed. This needs Node 22.15 or later.

An admin makes other people organizers at /people. Admins can also demote or disable each other. An organizer who will be away can hand their hunt to another, or to an admin, under Settings. Neither of them can play in it afterward.

Two teams in a hunt can't have names that differ only in capitals, extra spaces or invisible characters, but they can still look alike. Punctuation, accents and emoji make a different name, and so does any other look-alike, such as a letter from another alphabet. Emoji that differ only in invisible characters, as the flags of England and Scotland do, count as the same.

## What's proved
These rules are proved of the server: of every change that it can make, or every call that a rule names. They stop short of the screens. What the page sends and draws is only tested, and so are the lists and figures that the server gives it, unless a rule below says otherwise.

Credit:
- **Credit is right.** A team's solve dates from its earliest guess that matches an answer which is now accepted. With no such guess, the clue is unsolved. Which texts match each other is mostly only tested (below).
- **Credit is never lost.** No change takes a solve away, or makes it later.
- **A guess can't be faked.** It's only saved with its real sender and time, for their own team, at a clue that the team has opened, while the hunt is under way. It's never changed or removed.
- **A fair guess is taken.** Before the end, a player's guess of up to 100 characters at an open clue is refused for just three reasons: it has no letter or digit, it has a character that Unicode hasn't assigned, or the team has made 10 guesses there lately. Finding those characters and those recent guesses is only tested.
- **The verdict is true.** It's "right" exactly when the guess has just solved the clue, and "already solved" exactly when the clue was solved before. With any other verdict, the guess is on record for a repair.
- **A refused guess changes nothing,** so it uses no try. No new guess is saved with an unassigned character.
- **The wait is worked out right.** It's the fewest whole seconds until fewer than 10 of the team's recent guesses are under 5 minutes old. Putting that number in the refusal is only tested.
- **A repair is taken** whenever the organizer gives a clue a new answer that has a letter or a digit, in up to 100 characters. Every guess of it at that clue then counts from when it was sent, and no other guess is affected.
- **The standings that the server sends are right.** They list each team once, in order of rank, with one time for each clue that it has solved. A team's rank is one more than the number of teams that have more solves, or as many and got there sooner. No change lowers its number of solves, or leaves it with as many at a later time.

Clues:
- **A clue opens exactly when it's earned,** with no delay, and no solve counts twice toward that. This goes by the condition that was saved. That it's the one that the form showed is only tested.
- **An opened clue stays open,** and its team is allowed to read it, for as long as the team exists.
- **A team that's in use isn't removed.** That's one with guesses, players or help requests. Finding its players and requests is only tested.
- **The board names no locked clue,** even as one that leads to an open one. That it lists every open clue is only tested.
- **A published hunt's start is never moved into the past,** and doesn't move at all once the hunt has begun. That the hunt begins when its start comes is only tested.
- **No team gets stuck.** Once the hunt has begun, if a team has any clues left to solve then one of those is open.

Help:
- **No team goes over its allowance,** unless the clock is set back. The weeks are counted right too: one begins at the start, and another every 168 hours before the end. Multiplying them by the hunt's weekly number is only tested.
- **Used requests are counted right.** A waiting request counts until the clue is solved. An answered one counts unless the reply was free, or the team's solve dates from before it asked. So a broken clue never costs a team help.
- **A request that a solve or a free reply gives back stays so,** and can't be given back again.
- **A question is taken exactly when** a player asks it before the end, at a clue that their team has opened and not solved, with none waiting there and a request left. One that's refused changes nothing. Its length is checked as the call is read.
- **A request can't be faked, and only changes while it's waiting.** It bears its real asker and time. Only its team can withdraw it, and only the hunt's organizer can reply. A reply then stays as it is.
- **Asking, withdrawing and replying change nothing but the requests,** so they don't affect a solve, an opening or the standings.

It's only tested that those three do their job: that a question which is taken is saved as it was typed, that a withdrawal removes it, and that a reply is taken and saved.

Who may do what:
- **Only its organizer changes a hunt** or its clues, apart from its beginning by itself on time. A hunt has one organizer, and only they can change who that is. Only organizers and admins create hunts, and only an admin sets someone else's name.
- **A handover is taken exactly when** the hunt's organizer asks, and the colleague is another organizer or admin who isn't disabled, only invited, or on a team in the hunt. That colleague then organizes it. Finding their account from the address, and the words of a refusal, are only tested.
- **A handover changes nothing but who organizes that hunt, and who once did,** so it doesn't affect a solve, an opening, a code, the standings or any team's help. One that's refused changes nothing.
- **Nobody starts or joins a team in a hunt that they have organized,** even as a draft, however many handovers follow. Nor can a hunt be handed to someone who is on one of its teams. This goes by accounts, so it doesn't stop someone from using a second one, and it leaves out handovers from before the rule (Upgrading, below). That other people are let in, and the words of the refusal, are only tested.
- **The call to join a team only works with that team's code.** That the right code gets a player in, and that no other call does, are only tested.
- **A team's code only changes when it loses a player.** That it does change then is checked as the server runs (below).
- **Private text is only unlocked for those who may read it.** The organizer can read all of it in their hunt. A team can read the clues that it has opened, and its own guesses, questions, replies and code. A check at startup also reads answers and guesses, and says only whether all passed.

That last proof doesn't show that secrets are kept. Any code on the server can still read what opens each clue, who has opened what, and who has asked for help where. It can read the fingerprints (hashes) by which texts are matched, which a dictionary would turn back into most answers. It can also compare a private text with one that it has, as joining does with a code. That no reply gives those away is only tested.

The proofs trust Stet's store, sign-in and Unicode tables. They say nothing of a call that panics, or that's refused by the server's limits or by the checks below.

## What's checked as it runs
The server checks every change, and saves nothing if it would leave a clue with no answer, overfill a team, or take a player off a team and leave its code as it was. It checks most of the proved rules about changes again too.

When it starts on data that another build saved, it checks all of that against the facts in src/validity.stet, which the proofs rest on. If one is false, it doesn't start.

## What's only tested
Everything else, including all of the page. In particular:
- That capitals, spaces and punctuation don't matter, and that letters, digits and accents do. src/matching.tests goes through Unicode a character at a time, and spells out the capitals of Armenian, Turkish, German and Greek. It's proved that a mark which is stripped from a text makes no difference wherever it stands.
- That a new team's name shows, and differs from the others (src/teams.tests).
- That a clue's form keeps the number that was chosen, and saves just the condition that it shows. src/conditions.tests uses both forms at random.
- That a repair's preview is what accepting then does, and that the organizer's other edits do what was asked. src/random_hunts.tests compares random hunts with the plain model in src/model.tests.
- That no reply gives away a locked clue or its condition, hints or picture, an answer, a team's code, a draft, a rival's guess, question or reply, or which clue a rival solved or asked about (src/access.tests).
- That a hunt's last organizer is refused its pictures and screens, even in an open tab, and that a handover doesn't give away a player's address (src/handover.tests and src/access.tests).
- That a team's code is too hard to guess, that an earlier one never comes back, that nobody leaves a team once it has guessed or asked for help, and that a clue's screen shows all of the team's guesses.
- That the Help screen and the news show the right requests, when more are promised, and that a lower allowance is taken if every team is within it.
- That a flood of guesses doesn't use up a request's memory, unless it's the flooding team's own, for a far page of the review, or for all of that team's guesses on the Help screen, and that opening many clues at once is cheap (src/load.tests).
- Races, in only about ten orders each, and lost replies and crashes. test/large_hunt.py plays 30 teams, 60 clues, 10,000 guesses and 600 help requests on the built server.

To run it all, use `stet prove --thorough` and `stet test --thorough --scripts`. The tests need Chromium and Python 3.

## Reading the code
NOTES.md has the rules, including those that the brief doesn't give.

- src/ is the server. Start with rows.stet and state.stet for what's saved, and access.stet for who may see it. The game itself is in matching, trail, credit, opening, ranking and allowance.stet. Most other files export what a screen calls.
- earning.stet, rationing.stet, tally.stet and standings_proofs.stet are only for proofs. validity.stet has what's true of the saved rows at all times.
- No solve is saved. It's worked out from the guesses and the answers, so a repair only adds an answer. Openings are saved, since they have to outlast any later edit.
- No balance of help is saved either. What became of a request follows from its reply and the solve's time, so neither a guess nor a repair has to touch it.
- site/ is the page. It uses Stet's data table, pagination, sortable list, zoomable frame, uploads, dialogs, tabs, toasts and MultiSelect. The map of clues is drawn by hand, since a clue can have several parents and extra/tree_view shows a tree. So is the chart, for which there's no part. Answers are typed one to a line, since MultiSelect would split one at its comma. The Help screen has cards and not a data table, since each holds a form and two lists. No screen has enough actions to need a menu.
- After changing a saved type, run `stet accept` and commit saved/.

## Putting it online
Stet's pages are experimental, and `stet doc KNOWN.pages` lists their known bugs.

For a hosting service, run `stet release --verify --target x86_64-linux-gnu` and then `stet deploy docker`, which adds a Dockerfile and out/backup. Ship everything in out/, and give it these settings. `stet doc DEPLOY BACKUPS` has the rest.
- HOST=0.0.0.0 serves other machines, and PORT is 8080 by default. HOSTS lists the names that people call it by, separated by commas, such as notes.example.com or a router's nas.lan or nas.fritz.box. The server refuses any other, apart from an address or a local name such as localhost.
- STET_BEHIND_PROXY=https says that a proxy in front of it handles TLS. With no proxy, as on a local network, set it to `none`. Passwords and cookies then travel unencrypted.
- DATA is the folder that it saves in, which has to be on a disk that lasts. After the first start, set DATA_THERE=1, so that it won't start empty if that disk is missing. Back it up with `out/backup --from FOLDER --to NEW_FOLDER`, and never with cp.
- ADMIN_EMAIL and ADMIN_PASSWORD add an admin. Use an address that's yours, since its mail can reset the password. If no admin can sign in, a new address adds another.
- SMTP is the mail relay's HOST:PORT, and SMTP_LOGIN is user:password@HOST if it needs a login. MAIL_FROM is the sender's address, and SITE_URL is where a mail's links lead.

Anyone can create an account, so for a closed group turn off `anyone_may_join` in share/joining.stet. A script can send 86,400 guesses at each clue in a month. At ten clues the Review screen then takes 2 seconds, and at about 60 it would need its filter by clue to load at all.

## Upgrading
A hunt that was saved before there were help requests opens with 0 a week. Once this build has saved a hunt or a request, the builds before it may refuse the data, so take a backup first.

Earlier builds didn't record a hunt's former organizers. So in a hunt that one of them saved, the rule against playing covers its present organizer and all later ones, but not someone who had already handed it over. Nobody is taken off a team. Saved teams also keep their names, even if two are the same or one is invisible.

Each guess and answer is saved under a fingerprint of its letters and digits. A build that would give any of them another fingerprint refuses to start on that data, and changes nothing. A player can't cause that with a character that's new to Unicode, since such a guess is refused. An upgrade can still run into:
- A guess with an unassigned character that was saved before those were refused, once a newer Unicode makes it a letter, a digit or an accent.
- An organizer's answer with such a character, including one that was accepted from such a guess.
- A newer Unicode that reclassifies a character which is already assigned, or changes its capitals. That's rare, but any saved guess could have the character.
- A guess or an answer that has the Armenian "եվ", in any capitals and even with spaces or punctuation between those two letters, if it was saved before "և", "եւ" and "եվ" counted as the same. One that only has "և" or "եւ" keeps its fingerprint.
- Any other change to src/matching.stet that affects a saved text.

So try a new build on a backup first. If it's refused, keep the old build, or start anyway as its log says. Each text then keeps its old fingerprint, so nobody loses a solve, but it no longer matches the same text typed again. The proofs about credit don't cover those rows.

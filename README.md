# The Month Long Hunt

A web app for a team clue hunt, written in Stet. An organizer writes clues, their answers and what opens each one. Teams guess together, and each solve opens new branches. If a clue turns out to be broken, the organizer accepts a wrong guess as another answer, and every team that sent it gets credit from when it first did.

## Starting it
    ADMIN_EMAIL=you@example.com ADMIN_PASSWORD=choose-a-password stet run --watch

Open http://127.0.0.1:8081, sign in, and press **Try a sample** or **New hunt**. Publish it and start it under Settings. An organizer can't play their own hunt, so create a second account in another browser. Its code to join is printed in place of being mailed. This needs Node 22.15 or later.

An admin makes other people organizers at /people. Admins can also demote or disable each other.

## What's proved
- **Credit is right.** A clue's solve time is that of the team's earliest guess which matches an answer that's now accepted. With no such guess, it's unsolved.
- **Credit is never lost.** No change that the server can make takes a solve away, or makes it later.
- **An opened clue stays open** for as long as the team exists.
- **A guess is saved** only with its real sender and time, for their own team, at a clue that it has opened, while the hunt is under way. It's never changed or removed.
- **One team ranks above another** exactly when it has more solves, or as many and its last came sooner. Gathering each team's solves for that is only tested.
- **A hunt has no dead ends.** While any clue is unsolved, a team has met the condition for an unsolved one. That the clue then opens is only tested.
- **Only its organizer changes a hunt** or its clues, apart from its beginning by itself on time. An organizer never joins a team in their own hunt.
- **Only three functions can read** a saved clue, the text of an answer or a guess, or a team's code. Each refuses anyone but the hunt's organizer, a team that has opened the clue, or the team that owns the guess or code.

## What's checked or only tested
The server checks every change, and saves nothing if it would open a clue that isn't earned, delete one that's open, leave one with no answer, overfill a team, or remove a team that has players or guesses.

Everything else is only tested, including all of the page. In particular:
- That capitals, spaces and punctuation don't matter (src/matching.tests).
- That clues open as soon as they're earned, and that the standings follow each repair. src/model.tests compares random hunts with a plain model.
- That no reply gives away a locked clue, an answer or a rival's guess (src/access.tests).
- Races, lost replies and crashes. test/large_hunt.py plays 30 teams, 60 clues and 10,000 guesses on the built server.

To run it all, use `stet prove --thorough` and `stet test --thorough --scripts`. The tests need Chromium and Python 3.

## Reading the code
NOTES.md has the rules, and the questions that the brief left open.

- src/ is the server. Start with rows.stet and state.stet for what's saved, and access.stet for who may see it. The game itself is in matching, trail, credit, opening and ranking.stet. Most other files export what a screen calls.
- No solve is saved. It's worked out from the guesses and the answers, so a repair only adds an answer. Openings are saved, since they have to outlast any later edit.
- site/ is the page. It uses Stet's data table, sortable list, zoomable frame, uploads, dialogs, tabs, toasts and MultiSelect. The map of clues is drawn by hand, since a clue can have several parents and extra/tree_view shows a tree. So is the chart, for which there's no part. Answers are typed one to a line, since MultiSelect would split one at its comma. No screen has enough actions to need a menu.
- After changing a saved type, run `stet accept` and commit saved/.

## Putting it online
Stet's pages are experimental, and `stet doc KNOWN.pages` lists their known bugs.

For a hosting service, run `stet release --verify --target x86_64-linux-gnu` and then `stet deploy docker`, which adds a Dockerfile and out/backup. Ship everything in out/, and give it these settings. `stet doc DEPLOY BACKUPS` has the rest.
- HOST=0.0.0.0 serves other machines, and PORT is 8080 by default. HOSTS lists the names that people call it by, separated by commas, such as notes.example.com or a router's nas.lan or nas.fritz.box. The server refuses any other, apart from an address or a local name such as localhost.
- STET_BEHIND_PROXY=https says that a proxy in front of it handles TLS. With no proxy, as on a local network, set it to `none`. Passwords and cookies then travel unencrypted.
- DATA is the folder that it saves in, which has to be on a disk that lasts. After the first start, set DATA_THERE=1, so that it won't start empty if that disk is missing. Back it up with `out/backup --from FOLDER --to NEW_FOLDER`, and never with cp.
- ADMIN_EMAIL and ADMIN_PASSWORD add an admin. Use an address that's yours, since its mail can reset the password. If no admin can sign in, a new address adds another.
- SMTP is the mail relay's HOST:PORT, and SMTP_LOGIN is user:password@HOST if it needs a login. MAIL_FROM is the sender's address, and SITE_URL is where a mail's links lead.

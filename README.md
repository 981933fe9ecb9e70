# The Month Long Hunt

This is a web app for running a clue hunt between teams, written in Stet. An organizer writes the clues, their answers and what opens each one. Teammates guess together, and each solve opens new branches. If a clue turns out to be broken, the organizer accepts a wrong guess as another answer, and every team that sent it gets credit from when it first did. A team that's stuck can ask the organizer privately, from a weekly allowance of help requests.

## Trying it
You need Stet, and Node 22.15 or later. Start the server from this folder:

    ADMIN_EMAIL=you@example.com ADMIN_PASSWORD=choose-a-password stet run --watch

You'll be both the organizer and a player, so you need two browsers, or one and a private window.

1. **Start a hunt.** Open http://127.0.0.1:8081, and sign in as `you@example.com` with `choose-a-password`. Press **Try a sample**, which gives you a draft with nine clues. Under **Settings**, press **Publish** and then **Start now**, and confirm each.
2. **Add a player.** Open the same address in the other browser, and press **Create an account**. Enter `ann@example.com`, the name `Ann` and a password, and press **Join**. The server prints a code under "Your code to join", in place of mailing it. Enter that, and press **Join** again.
3. **Start a team.** As Ann, open The Missing Keeper. Type `Owls` as the new team's name, and press **Start a team**.
4. **Guess wrong.** Press **Go to your clues**, and open A Note on the Door. Its answer is "map", but guess `atlas`. The page says "That's not it. Keep trying!" Under **Standings**, the Owls have solved 0 of 9, and have no rank.
5. **Accept the guess.** As the organizer, open **Review**, which lists "atlas" beside the clue's answers. Press **Accept…** to see what that would do. The Owls' row says "Enters at 1". Press **Accept it**.
6. **See the new standings.** Ann's page now ranks the Owls first, with 1 of 9. The time under "Got there" is when she sent "atlas", and not when you accepted it.

To write your own hunt, press **New hunt**. An admin makes other people organizers at /people, and admins can also demote or disable each other there. An organizer who will be away can hand their hunt to another, or to an admin, under Settings.

## What's proved, and what's only tested
A proved rule holds for every change that the server can make, or every call that the rule names. The proofs stop short of the screens. **Whatever isn't listed as proved is at most tested,** including all that the page sends and draws, and the other lists and figures that the server gives it.

To check it all, run `stet prove --thorough` and then `stet test --thorough --scripts`. The tests need Chromium and Python 3.

### Guesses and credit
These are proved:
- **Credit is right.** A team's solve dates from its earliest guess that matches an answer which is now accepted. With no such guess, the clue is unsolved.
- **Credit is never lost.** No change takes a solve away, or makes it later.
- **A guess can't be faked.** It's only saved with its real sender and time, for their own team, at a clue that the team has opened, while the hunt is under way. It's never changed or removed.
- **A fair guess is taken.** Before the end, a player's guess of up to 100 characters at an open clue is refused for just three reasons: it has no letter or digit, it has a character that Unicode hasn't assigned, or the team has made 10 guesses there lately.
- **A refused guess changes nothing,** so it uses no try. No new guess is saved with an unassigned character.
- **The wait is worked out right.** It's the fewest whole seconds until fewer than 10 of the team's recent guesses are under 5 minutes old.
- **The verdict is true.** It's "right" exactly when the guess has just solved the clue, and "already solved" exactly when the clue was solved before. With any other verdict, the guess is on record for a repair.
- **A repair is taken** whenever the organizer gives a clue a new answer that has a letter or a digit, in up to 100 characters. Every guess of it at that clue then counts from when it was sent, and no other guess is affected.
- **The standings that the server sends are right.** They list each team once, in order of rank, with one time for each clue that it has solved. A team's rank is one more than the number of teams that have more solves, or as many and got there sooner. No change lowers its number of solves, or leaves it with as many at a later time.
- **A mark that's stripped from a text makes no difference,** wherever it stands.

These are only tested:
- The right texts match each other. Capitals, spaces and punctuation don't matter, and letters, digits and accents do. The tests go through Unicode a character at a time, and spell out the capitals of Armenian, Turkish, German and Greek.
- The server finds a guess's unassigned characters and a team's recent guesses, and puts the wait in its refusal.
- A repair's preview is what accepting then does, and a clue's screen shows all of the team's guesses.

### Clues
These are proved:
- **A clue opens exactly when it's earned,** by the condition that was saved. There's no delay, and no solve counts twice toward it.
- **An opened clue stays open,** and its team is allowed to read it, for as long as the team exists.
- **No team gets stuck.** Once the hunt has begun, if a team has any clues left to solve then one of those is open.
- **The board names no locked clue,** even as one that leads to an open one.
- **A published hunt's start is never moved into the past,** and doesn't move at all once the hunt has begun.

These are only tested:
- A clue's form keeps the number that was chosen, and saves just the condition that it shows. The organizer's other edits do what was asked.
- The board lists every open clue, and a hunt begins when its start comes.

### Help
These are proved:
- **No team goes over its allowance,** unless the clock is set back. One week begins at the start, and another every 168 hours before the end.
- **Used requests are counted right.** A waiting request counts until the clue is solved. An answered one counts unless the reply was free, or the team's solve dates from before it asked. So a broken clue never costs a team help.
- **A request that a solve or a free reply gives back stays so,** and can't be given back again.
- **A question is taken exactly when** a player asks it before the end, at a clue that their team has opened and not solved, with none waiting there and a request left. One that's refused changes nothing. Its length is checked as the call is read.
- **A request can't be faked, and only changes while it's waiting.** It bears its real asker and time. Only its team can withdraw it, and only the hunt's organizer can reply. A reply then stays as it is.
- **Asking, withdrawing and replying change nothing but the requests,** so they don't affect a solve, an opening or the standings.

These are only tested:
- The allowance is the hunt's weekly number times the weeks that have begun, and a lower number is taken if every team is within it.
- A question is saved as it was typed, a withdrawal removes it, and a reply is taken and saved.
- The Help screen and the news show the right requests, and a team is told when more will come.

### Organizers and teams
These are proved:
- **Only its organizer changes a hunt** or its clues, apart from its beginning by itself on time. A hunt has one organizer, and only they can change who that is. Only organizers and admins create hunts, and only an admin sets someone else's name.
- **A handover is taken exactly when** the hunt's organizer asks, and the colleague is another organizer or admin who isn't disabled, only invited, or on a team in the hunt. That colleague then organizes it.
- **A handover changes nothing but who organizes that hunt, and who once did,** so it doesn't affect a solve, an opening, a code, the standings or any team's help. One that's refused changes nothing.
- **No account starts or joins a team in a hunt that it has organized,** even as a draft, however many handovers follow. Nor can a hunt be handed to someone who is on one of its teams. This leaves out handovers from before the rule (see Upgrading).
- **The call to join a team only works with that team's code,** and the code only changes when the team loses a player.
- **A team that's in use isn't removed.** That's one with guesses, players or help requests.

These are only tested:
- A handover finds the colleague's account from their address, and each refusal has the right words.
- Other people are let onto teams. The right code gets a player in, and no other call does. A code is too hard to guess, and an earlier one never comes back.
- The server finds a team's players and requests, and nobody leaves a team once it has guessed or asked for help.
- A new team's name shows, and differs from the others.

### Secrets
It's proved that **private text is only unlocked for those who may read it.** The organizer can read all of it in their hunt. A team can read the clues that it has opened, and its own guesses, questions, replies and code. A check at startup also reads answers and guesses, and says only whether all passed.

That doesn't prove that secrets are kept. Any code on the server can still read what opens each clue, who has opened what, and who has asked for help where. It can read the fingerprints (hashes) by which texts are matched, which a dictionary would turn back into most answers. It can also compare a private text with one that it has, as joining does with a code. So these are only tested:
- No reply gives away a locked clue or its condition, hints or picture, an answer, a team's code, a draft, a rival's guess, question or reply, or which clue a rival solved or asked about.
- A hunt's last organizer is refused its pictures and screens, even in an open tab, and a handover doesn't give away a player's address.

### Load and failures
These are only tested:
- A flood of guesses doesn't use up a request's memory, unless it's the flooding team's own, for a far page of Review, or for all of that team's guesses on the Help screen. Opening many clues at once is cheap.
- The server copes with lost replies and crashes, and with races, which are each tried in only about ten orders.
- The built server can play a hunt of 30 teams, 60 clues, 10,000 guesses and 600 help requests.

### What's checked as it runs
The server saves no change that would leave a clue with no answer, overfill a team, or take a player off a team and leave its code as it was. It checks most of the proved rules about changes again too. When it starts on data that another build saved, it checks the facts in src/validity.stet, which the proofs rest on. If one is false, it doesn't start.

The proofs trust Stet's store, sign-in and Unicode tables. They say nothing of a call that panics, or that's refused by the server's limits or by these checks.

## Limits
Fairness:
- A repair doesn't make up the time that the clues behind it were locked. They open at the repair, and count from when the team answers them.
- Anyone can create an account, and a second account's team has its own tries and help. A hunt's present or former organizer can play from one too. For a closed group, turn off `anyone_may_join` in share/joining.stet.
- Some marks that look like punctuation can decide a guess, such as "º", "℃", U+02CA and an Arabic tatweel. The organizer can accept such a guess.

Organizing:
- A draft that's published after its start gets the help of all the weeks since. It begins at once, so its start can't be corrected.
- A team that has guessed can't be taken out of the standings, and no team can be renamed.
- Teams' names can look alike, since punctuation, an accent, an emoji or a letter from another alphabet makes a different name. But emoji that differ only in invisible characters, as the flags of England and Scotland do, count as the same.
- A disabled organizer's hunt can't be repaired or handed over, even by an admin, until their account is enabled again.
- A new guess can move Review's rows under the pointer, so that a click dismisses the wrong one. It can be restored from Dismissed.

The server:
- A flood of guesses can fill a small server's memory, and then saving is refused. There's no cap on a team's total, and a script can send 86,400 at each clue in a month. 864,000 took about 400 MB.
- With that many guesses, Review takes 2 seconds. With a flood at about 60 clues, it would need its filter by clue to load at all.
- Stet's support for web pages is experimental.

## Putting it online
For a hosting service, run `stet release --verify --target x86_64-linux-gnu` and then `stet deploy docker`, which adds a Dockerfile and out/backup. Ship everything in out/, and give it these settings:
- HOST=0.0.0.0 serves other machines, and PORT is 8080 by default. HOSTS lists the names that people call it by, separated by commas, such as notes.example.com or a router's nas.lan or nas.fritz.box. The server refuses any other, apart from an address or a local name such as localhost.
- STET_BEHIND_PROXY=https says that a proxy in front of it handles TLS. With no proxy, as on a local network, set it to `none`. Passwords and cookies then travel unencrypted.
- DATA is the folder that it saves in, which has to be on a disk that lasts. After the first start, set DATA_THERE=1, so that it won't start empty if that disk is missing. Back it up with `out/backup --from FOLDER --to NEW_FOLDER`, and never with cp.
- ADMIN_EMAIL and ADMIN_PASSWORD add an admin. Use an address that's yours, since its mail can reset the password. If no admin can sign in, a new address adds another.
- SMTP is the mail relay's HOST:PORT, and SMTP_LOGIN is user:password@HOST if it needs a login. MAIL_FROM is the sender's address, and SITE_URL is where a mail's links lead.

## Upgrading
Take a backup, and try the new build on that first. Once it has saved anything, the builds before it may refuse the data.

What an earlier build saved is kept as it was, and nobody is taken off a team:
- A hunt from before there were help requests has 0 a week.
- Someone who handed a hunt over before former organizers were recorded can still play in it.
- Teams keep their names, even if two are the same or one is invisible.
- A code that a player kept, before leaving began to change codes, works until that team next loses a player.

Each guess and answer is saved under a fingerprint of its letters and digits. A build that would give any of them another fingerprint refuses to start on that data, and changes nothing. Any of these can cause that:
- A newer Unicode assigns a character that's in an organizer's answer, or in a guess that was saved before such guesses were refused.
- A newer Unicode reclassifies a character, or changes its capitals. That's rare, but any saved guess could have the character.
- A guess or an answer has the Armenian "եվ", in any capitals and even with spaces or punctuation between those two letters, and was saved before "և", "եւ" and "եվ" counted as the same.
- Some other change to src/matching.stet affects a saved text.

If the data is refused, keep the old build, or start anyway as the log says. Each text then keeps its old fingerprint, so nobody loses a solve, but it no longer matches the same text typed again. The proofs about credit don't cover those rows.

## Reading the code
SPEC.md is the brief. NOTES.md has the rules that must always hold, and the smaller ones that people will notice.

- src/ is the server. Start with rows.stet and state.stet for what's saved, and access.stet for who may see it. The game itself is in matching, trail, credit, opening, ranking and allowance.stet. Most other files export what a screen calls.
- earning, rationing, tally, counting and standings_proofs.stet are only for proofs. validity.stet has what's true of the saved rows at all times.
- No solve is saved, and no balance of help. Both are worked out from the guesses, the answers and the requests, so a repair only adds an answer. Openings are saved, since they have to outlast any later edit.
- Most tests are beside what they test, and play the one hunt in src/scene.tests. src/random_hunts.tests compares random hunts with the plain model in src/model.tests, src/access.tests looks for leaks, and test/large_hunt.py drives the built server.
- site/ is the page. It uses Stet's data table, pagination, sortable list, zoomable frame, uploads, dialogs, tabs, toasts and MultiSelect. The map of clues is drawn by hand, since a clue can have several parents and extra/tree_view shows a tree. So is the chart, for which there's no part. Answers are typed one to a line, since MultiSelect would split one at its comma. The Help screen has cards and not a data table, since each holds a form and two lists. No screen has enough actions to need a menu.
- After changing a saved type, run `stet accept` and commit saved/.

# Reviews

## 2027-01-08, at 3b9d0d2

### What was tried
All of this was on the built server, by its calls and in Chromium. Only what's listed further down went wrong.
- Handing over: odd addresses, 60 races between two handovers, handing back, a restart, pictures, and five open tabs.
- Guessing and repairs: 27 odd spellings, a second guess on a slow network, a guess during a repair's preview, and Review's pages, search and selection.
- Editing: conditions, a reload in the middle of a question or a reply, a change of clocks, and dates from year 0 to 9999.
- Size: 304 teams, 120 clues and 109,000 guesses, saved by the build from before help requests. This build started on them in 2 seconds with the same standings, and no call took much over half a second.

Not tried: the month-long flood of guesses that README.md describes, damaged data files and a real mail relay.

### Bugs, worst first
**1. A clue opens for every team, for good, if the title in "Opened by" was typed but not picked from the list.**
- Input: in a hunt that's under way, no team has opened Vault. The organizer fills in New clue, types "Vault" in Opened by, and presses Add clue. The box still reads "Vault", like any other filled-in field, even after Tab.
- Right answer: the clue opens after Vault, or else the form is refused and says why. SPEC.md lets the organizer say what opens each clue, and an opening can't be undone.
- What it did: it saved the clue as open from the start, with no word that "Vault" was dropped. Both teams had it on their boards at once.
- A typo does the same: typing "Valt" and pressing Enter sends the form.
- So does the editor. Vault opens after Candle. Remove Candle, type "Map" and press Save. The page says "The clue was saved." and still shows "Map", but Vault is now open to a team that has solved nothing. Picking Map afterward doesn't lock it again.

**2. Two teams can have the same name, apart from its capitals or an invisible character.**
- Input: with a team called "Işık" in the hunt, start one called "IŞIK", which is that name in capitals. Or with one called "Owls", start "Owls" followed by U+2800, a blank, or call the server with a U+0000 inside "Owls".
- Right answer: "Another team has that name." NOTES.md says that names are unique "whatever their capitals, extra spaces or invisible characters". As guesses, "IŞIK" and "ışık" do match.
- What it did: it took each one. The standings listed both Işık and IŞIK.
- It also takes a name that's only a soft hyphen (U+00AD), or only U+3164. The first has a row in the standings with no name showing.

**3. The warning about a picture isn't the one that NOTES.md promises.**
- Input: give Candle, whose answer is "wick", a PNG whose embedded title is "wick".
- Right answer: NOTES.md says "The editor warns that a location or a title in the file can give away the answer."
- What it did: the editor says only "Teams get the file as it is, with any location that a camera saved in it." It mentions neither a title nor the answer. A player's download had the title in it.

### For the owner to decide
These follow README.md and NOTES.md, but could hurt someone. Each was seen.
- **A former organizer can win the hunt, or read a team's private questions.** Olga handed hers to Pat, started a team, sent the three answers and ranked first. In another hunt she joined the Owls by the code that she had seen as organizer, and read their question. The Owls weren't asked. This is the second open question in NOTES.md.
- **A draft that's published after its start gets help for weeks in which nobody could play.** With a start 22 days ago and 2 a week, a new team had 8 requests, though the overview promises 2 at the start. With the year mistyped as 0027 it had 208,712. The hunt begins at once, so the start can't be corrected.
- **A second account gets round the limits on guesses and help.** Its own team had 10 more tries at a clue and could ask a question, and the real team's tries and requests were untouched. Anyone can create an account.
- **A hunt whose organizer is disabled can't be repaired or handed over.** An admin's handover is refused, so the only way out is to enable that account again and have its owner act.
- **Some marks that a player would take for punctuation decide a guess.** "90º" is wrong for "90°", "100℃" for "100°C", and "Paulˊs" (U+02CA) for "Paul's". So is an Arabic word that's stretched with a tatweel (U+0640). The organizer can accept each of them.

## 2027-01-08, at 0d6db97
This looked where the review above didn't. The code is the same, so that one's findings stand.

### What was tried
This was on the built server, by its calls and in Chromium, apart from the passing of weeks, which was in a scene. Only what's listed further down went wrong.
- Accounts: joining with an address that's invited or taken, odd addresses, an invitation link as a visitor, and a second person on the same browser.
- Mail, through a stand-in SMTP relay: refused and deferred addresses among good ones, and a crash with mail waiting. That was sent five minutes later.
- Data files: cut short, emptied, missing, with a bit flipped, behind a link, and shared by two servers. The server refused to start, or logged what it had dropped. A missing or cut picture gave an error. A crash among eight callers lost no guess that had been answered.
- Pictures: empty, SVG, 5 MB and a byte over, very tall or wide, and still there after four weeks.
- The page: conflicting edits in two tabs, a reply whose request moves or closes, a guess while offline, double clicks, a new week's help in an open tab, and the longest texts on a phone.
- Matching: about 40 more pairs, in eight scripts.
- The flood: 864,000 guesses of 100 characters, which is a month at ten clues. They were saved by a scratch build that skipped the wait, and then read by this one. Review took 1 to 2 seconds, as README.md says.

Not tried: a relay with TLS or a login, out/backup, and hundreds of open tabs at once.

### Bugs
**1. Capitals decide an Armenian guess that has the letter "և".** It's a small one, since the organizer can accept the other form.
- Input: the answer is "Երևան" (Yerevan), and a team guesses "ԵՐԵՎԱՆ", which is how Armenia writes it in capitals. Or the other way round.
- Right answer: right. SPEC.md says that capitals never decide a guess. NOTES.md's exception is for accents, and this has none.
- What it did: it called the guess wrong, both ways round. "ՀԱՅԱՍՏԱՆ" does match "Հայաստան".

### For the owner to decide
Each was seen. None breaks a written rule, but they could hurt someone.
- **One player's flood can stop the whole hunt on a small server.** The 864,000 guesses, all from one team, left the server using about 400 MB. With STET_MEMORY=512M, a rival's right guess, a question and the organizer's repair were all refused with "This site has no room to save that." Removing the player didn't help, and guesses can't be removed. With 1G, a guess and a repair were still taken. NOTES.md says that there's no cap, but README.md warns only that Review slows down.
- **Swapping one clue in "Opened by" can weaken the condition, and open the clue for good.** Summit needs "All 2" of Candle and Map, and the Owls have solved only Candle. The organizer removes Map, picks Bell and presses Save. "How many must be solved" has changed by itself to "Any 1 of the 2", so Summit opens for the Owls. The form does show that, but nothing points it out. Unlike New clue, the editor doesn't warn that saving can open a clue at once. "All 3" becomes "Any 2 of the 3" in the same way.
- **A broken clue can still cost a team the win.** Vault opens after Candle. The Owls send "flame" at Candle first, and the Foxes then solve both. The organizer accepts "flame", and the Owls answer Vault as soon as it opens. They rank second, since they can't make up the time that it was locked. NOTES.md chooses this, but SPEC.md promises a repair "without cheating anyone of credit".
- **A team that cheats can't be taken out of the standings.** With its only player removed, it still ranked first, and that player could start a new team at once. Nor is there a way to change an offensive team name.
- **A new guess moves Review's rows under the pointer.** The organizer aimed at Dismiss beside "junk", a team sent "due north", and the click dismissed that instead. It can be restored, but only if they notice.

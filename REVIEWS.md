# Reviews

## 2027-01-08, at 3b9d0d2

### What was tried
All of this was on the built server, by its calls and in Chromium. Only what's listed further down went wrong.
- Handing over: odd addresses, 60 races between two handovers, handing back, a restart, pictures, and five open tabs.
- Guessing and repairs: 27 odd spellings, a second guess on a slow network, a guess during a repair's preview, and Review's pages, search and selection.
- Editing: conditions, a reload in the middle of a question or a reply, a change of clocks, and dates from year 0 to 9999.
- Size: 304 teams, 120 clues and 109,000 guesses, saved by the build from before help requests. This build started on them in 2 seconds with the same standings, and no call took much over half a second.

Not tried: the month-long flood of guesses that README.md describes, damaged data files and a real mail relay.

### Bugs, worst first
**1. A clue opens for every team, for good, if the title in "Opened by" was typed but not picked from the list.**
- Input: in a hunt that's under way, no team has opened Vault. The organizer fills in New clue, types "Vault" in Opened by, and presses Add clue. The box still reads "Vault", like any other filled-in field, even after Tab.
- Right answer: the clue opens after Vault, or else the form is refused and says why. SPEC.md lets the organizer say what opens each clue, and an opening can't be undone.
- What it did: it saved the clue as open from the start, with no word that "Vault" was dropped. Both teams had it on their boards at once.
- A typo does the same: typing "Valt" and pressing Enter sends the form.
- So does the editor. Vault opens after Candle. Remove Candle, type "Map" and press Save. The page says "The clue was saved." and still shows "Map", but Vault is now open to a team that has solved nothing. Picking Map afterward doesn't lock it again.

**2. Two teams can have the same name, apart from its capitals or an invisible character.**
- Input: with a team called "Işık" in the hunt, start one called "IŞIK", which is that name in capitals. Or with one called "Owls", start "Owls" followed by U+2800, a blank, or call the server with a U+0000 inside "Owls".
- Right answer: "Another team has that name." NOTES.md says that names are unique "whatever their capitals, extra spaces or invisible characters". As guesses, "IŞIK" and "ışık" do match.
- What it did: it took each one. The standings listed both Işık and IŞIK.
- It also takes a name that's only a soft hyphen (U+00AD), or only U+3164. The first has a row in the standings with no name showing.

**3. The warning about a picture isn't the one that NOTES.md promises.**
- Input: give Candle, whose answer is "wick", a PNG whose embedded title is "wick".
- Right answer: NOTES.md says "The editor warns that a location or a title in the file can give away the answer."
- What it did: the editor says only "Teams get the file as it is, with any location that a camera saved in it." It mentions neither a title nor the answer. A player's download had the title in it.

### For the owner to decide
These follow README.md and NOTES.md, but could hurt someone. Each was seen.
- **A former organizer can win the hunt, or read a team's private questions.** Olga handed hers to Pat, started a team, sent the three answers and ranked first. In another hunt she joined the Owls by the code that she had seen as organizer, and read their question. The Owls weren't asked. This is the second open question in NOTES.md.
- **A draft that's published after its start gets help for weeks in which nobody could play.** With a start 22 days ago and 2 a week, a new team had 8 requests, though the overview promises 2 at the start. With the year mistyped as 0027 it had 208,712. The hunt begins at once, so the start can't be corrected.
- **A second account gets round the limits on guesses and help.** Its own team had 10 more tries at a clue and could ask a question, and the real team's tries and requests were untouched. Anyone can create an account.
- **A hunt whose organizer is disabled can't be repaired or handed over.** An admin's handover is refused, so the only way out is to enable that account again and have its owner act.
- **Some marks that a player would take for punctuation decide a guess.** "90º" is wrong for "90°", "100℃" for "100°C", and "Paulˊs" (U+02CA) for "Paul's". So is an Arabic word that's stretched with a tatweel (U+0640). The organizer can accept each of them.

# Notes

## Open questions
None.

## Rules that always hold
Who may see and do what:
- A visitor can only sign in or create an account.
- Anyone who is signed in sees each published hunt: its dates, its number of clues, its announcements, its teams and their players, and its standings. Those say when a team solved a clue, but not which.
- A player sees the clues that their team has opened, and nothing of the others but how many there are.
- Only a team's present players and the hunt's organizer see its guesses, its invitation code and its help requests, including which clue each is about.
- A team gets a new code whenever a player leaves or is removed, and at no other time. So once a player is off a team, no code that they saw on it lets anyone in.
- A hunt always has exactly one organizer. Only they change it, hand it over, or see its draft and its answers. Other organizers and admins are ordinary players there.
- Only organizers and admins create hunts, and only admins give roles.

Fair play:
- A clue opens for a team once the hunt has begun and the team has solved enough of the clues that lead to it.
- A clue is only saved with the condition that its form shows.
- A clue that a team has opened never locks again, and can't be deleted.
- A clue is only opened by earlier clues, and never needs more of them than there are. So a hunt has no dead ends.
- A solve counts once, both toward opening a clue and in the standings.
- Capitals, spaces and punctuation never decide whether a guess is right.
- A clue counts as solved from the first time that the team sent any answer that's now accepted.
- A guess is saved with who sent it and when, and is never changed or removed.
- Nobody loses credit: a solve is never taken away, and its time never gets later.
- A guess is only taken from a player on the team, at a clue that it has opened, while the hunt is under way.
- A guess or a question that's refused, for any reason, saves nothing, and uses no try or request.
- A team that waits as long as it was told has a try at that clue, unless a teammate used it or the hunt ended.
- Teams rank by clues solved, and then by who got there first.
- Nobody is on two teams in one hunt.
- Organizers don't play. A hunt's organizer is never on one of its teams, and nobody starts or joins a team in a hunt that they have organized, even as a draft. README.md, under Upgrading, gives the exceptions that old data can have, to this and to the rule on codes.
- A handover changes nothing but who the organizer is and has been. So it never changes a team's solves, open clues, rank or help left.
- Every clue has at least one answer.

Help:
- No team has ever used more requests than it has been allowed so far, and none is given back twice.
- A broken clue never costs a team help: no request asked at a clue after the team's solve time there counts as used.
- Help never changes a solve, an opening or the standings.
- A question is only taken from a player on the team, at a clue that it has opened and not solved, while the hunt is under way.
- Only a waiting request can be answered or withdrawn, and a solve closes it. A reply is never changed or removed.

## Other rules that people will notice
Hunts:
- A hunt's organizer keeps it, and can still hand it over, even if an admin later makes them a player.
- A published hunt's start can be moved to any time in the future, until it has begun. Only a draft can be deleted.
- A hunt's end can be moved to any time in the future, which reopens a hunt that has ended.
- The end reveals nothing. A team still sees only the clues that it opened.

Handing over:
- The organizer can hand over a hunt at any stage, by typing a colleague's email address. Its capitals and the spaces around it don't matter. They first confirm a warning that they can't take the hunt back themselves, and that neither person can play in it afterward.
- An unknown address, a player's, a disabled account's and an unaccepted invitation's are all refused in the same words.
- The organizer's own address is refused in other words, and so is that of a colleague who is on a team in the hunt. A refusal changes nothing, and the address stays in the box.
- A handover takes effect at once, and the colleague isn't asked or mailed. The hunt shows their name, and never an address.
- The new organizer can do all that the last one could, including handing it on or back. The last one loses the organizer's screens and calls, even in a tab that's open, and no longer sees the hunt if it's a draft.
- A former organizer who tries to start or join a team is told why they can't. The overview gives that reason in place of those forms, even from an invitation link.

Repairs and standings:
- The organizer can still accept answers after the end, and the standings follow. Clues that open then can't be answered, unless the hunt is reopened.
- An answer can only be taken back while no team has sent it. So the organizer is shown what accepting will do, and has to confirm it.
- Of two teams with as many clues solved, the one whose latest solve is earlier got there first. Teams that are level on both, to the millisecond, share a rank.
- A team that has solved nothing is listed without a rank.

Clues:
- A clue that's added midway, or made easier to open, opens at once for each team that has earned it. Making one harder to open only affects the teams that haven't opened it. Once the hunt has begun, both New clue and the editor warn that saving can open it.
- While "Opened by" holds text that hasn't been picked from its list, even an exact title, New clue and the editor are refused. They say why at the box, save nothing and keep all that was typed. Spaces alone don't count.
- "How many must be solved" keeps the number that was last chosen or saved, which for a new clue starts at 1. While fewer clues than that are picked, the form shows and saves all of them as needed, and the number comes back as more are picked.
- A clue that leads to another can't be deleted.
- A hint or a picture goes to every team that has opened its clue. A picture is sent without its file's name.
- A picture is otherwise sent as it is, since a puzzle may hide something in one on purpose. The editor says that teams get any location that a camera saved in the file.

Guesses:
- Accents count, so "cafe" isn't "café" until the organizer accepts it. They count in capitals too, so "ΟΔΟΣ" isn't "οδός". The page says that accents matter wherever it says what doesn't.
- In Armenian, "և", "եւ" and "եվ" count as the same, in any capitals. Elsewhere "ւ" and "վ" differ.
- Symbols are treated as punctuation, so "C++" is "c", "-5" is "5" and "3.14" is "314". Unicode decides what's a symbol, so "ˆ" and the frame of "1️⃣" count.
- A guess or an answer needs a letter or a digit, though a lone accent also passes. It has up to 100 characters, counting its spaces and punctuation.
- A guess is refused if it has a character that the server's version of Unicode hasn't assigned, even if the rest is right or a repeat. At a solved clue the reply is still "already solved". The organizer's answers may have such characters.
- A team gets 10 guesses at one clue in any 5 minutes. One that's over the limit earns nothing in a repair. The refusal says that it wasn't taken, and gives the time until the team's next try there, rounded up to whole seconds. The text stays in the box.
- A guess that the team has already tried, or one at a clue that it has solved, isn't saved again and doesn't count toward that limit.
- Dismissing a wrong guess only tidies the organizer's list. It stays dismissed if more teams send it, and can still be accepted.

Help requests:
- A hunt allows 0 to 20 a week. The form for a new hunt suggests 2. The sample has 0.
- Every team has the requests of all the weeks so far, however late it formed. Unused ones carry over. Reopening a hunt also brings those of the weeks that it was closed.
- A change to the number applies to all the weeks so far, as Settings says. Lowering it is refused if some team, even one with no players, has used more than it would allow.
- Ending a hunt in the very millisecond that a week begins would take that week's requests away. If a team has already used one of them, the hunt ends a millisecond later.
- If the server's clock is set back into an earlier week, that week's allowance applies. A team that has used more has none left, and its requests stand.
- A question or a reply has up to 1,000 characters, and isn't blank.
- When a question is refused, the page says why, and the text stays in the box. So a box that has text in it stays, even once the clue is solved or the hunt has ended.
- At 0 a week, neither a clue nor the overview offers help. Questions that are on record can still be read.
- Any teammate can withdraw a waiting request, which is given back and disappears. The organizer can't.
- The team reads the organizer's reply at the clue and in its news.
- A request that's waiting at the end can still be answered or withdrawn.
- An answered request that was asked in the very millisecond of the solve stays used. One that a repair gives back can still be read, and the repair's preview gives the number for each team that gets any back.
- The Help screen lists the waiting requests oldest first, and the finished ones apart, newest first, ten to a page. Each has the team's latest 20 guesses at that clue, and a button for the rest.

Teams:
- Teams can be started, and joined by their codes, from a hunt's publication until its end.
- A new team's name has to differ from the others in its hunt by more than capitals, extra spaces or invisible characters. Capitals are ignored just as in a guess. U+2800 counts as a space, and a control character that isn't a space counts as invisible.
- A name with only spaces and invisible characters is refused as a blank one is.
- A code has 16 random hex digits, and wrong ones aren't limited. The question before a leaving or a removal warns that the code will change. An old code or link is refused just like a made-up one, with the advice to ask the team for its current code.
- Lowering the team size removes nobody.
- A player can leave while their team has no guess and no help request on record. After that only the organizer can remove them, which frees them to join another. A withdrawn request isn't on record, but a free one is.
- A team goes when its last player does, unless it has a guess or a help request on record.

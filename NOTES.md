# Notes

## Open questions
The brief leaves these open. Each has the answer that the app gives today.

- **What does "got there first" mean?** Of two teams with as many clues solved, the one whose latest solve is earlier ranks higher. Teams that are level on both share a rank.
- **Does a repair make up for lost time further on?** No. The repaired clue counts from the first guess, but the clues behind it open at the repair, and count from when the team answers them.
- **Can an answer that was accepted by mistake be taken back?** Only while no team has sent it, since that would take credit away. So the organizer is shown what accepting will do, and has to confirm it.
- **Do accents and symbols decide a guess?** Accents do, so "cafe" isn't "café" until the organizer accepts it. Symbols are treated as punctuation, so "C++" is "c", "-5" is "5" and "3.14" is "314".
- **Is everything revealed when a hunt ends?** No. A team still sees only the clues that it opened.

## Rules that always hold
Who may see and do what:
- A visitor can only sign in or create an account.
- Anyone who is signed in sees each published hunt: its dates, its number of clues, its announcements, its teams and their players, and its standings. Those say when a team solved a clue, but not which.
- A player sees the clues that their team has opened, and nothing of the others but how many there are.
- A team's guesses and its invitation code are seen only by its players and the hunt's organizer.
- Only a hunt's own organizer changes it, or sees its draft and its answers. Other organizers and admins are ordinary players there.
- Only organizers and admins create hunts, and only admins give roles.

Fair play:
- A clue opens for a team once the hunt has begun and the team has solved enough of the clues that lead to it.
- A clue that a team has opened never locks again, and can't be deleted.
- A clue is only opened by earlier clues, and never needs more of them than there are. So a hunt has no dead ends.
- Capitals, spaces and punctuation never decide whether a guess is right.
- A clue counts as solved from the first time that the team sent any answer that's now accepted.
- A guess is saved with who sent it and when, and is never changed or removed.
- Nobody loses credit: a solve is never taken away, and its time never gets later.
- A guess is only taken from a player on the team, for a clue that it has opened, before the hunt ends.
- Teams rank by clues solved, and then by who got there first.
- Nobody is on two teams in one hunt, or plays in a hunt that they organize.

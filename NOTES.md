# Notes

## Open questions
None.

## Rules that always hold
1. If I'm here, I have one seat or one rest in the round. If I'm away, I have neither.
2. Every table has exactly four. The next round never has more tables than the limit, and four of us
   never rest while the limit allows another table.
3. I never rest while someone who has rested less than I have gets to play.
4. A suggested swap never leaves us with more repeated partnerships.
5. Nothing that's done to the next round changes a round that we've already played.
6. If I've won more than I've lost, I'm above everyone who hasn't, however much they've played.
7. The scores aren't lost when the program stops.
8. If I undo a score and then press Enter, I'm typing the score of the game that I undid.
9. The screen never says that no swap would help when one is held back only because it would rest
   someone twice running.
10. The draw never leaves me resting while it seats someone who has rested as often as I have and
    waited less.
11. Changing the limit never changes a round that has started, or the standings.
12. A game counts for exactly the four who are shown at its table.
13. Sitting in changes no other seat of that round, no score, and no earlier round.
14. When I retype a refused score, nothing left over is added to what I type.
15. When someone leaves, no more of us at the remaining tables lose our seats than the order of
    rests requires.

## Other rules
- A round counts toward rests and repeats from when it starts, and a game counts toward the
  standings once it has a score. A round can start before the last one is scored.
- Rests and repeats count over one night.
- A latecomer rests first until level with the others, even if that takes more than one round.
- A swap that breaks the order of rests is refused.
- The draw looks one round ahead, since people come and go.
- Being away isn't a rest. Someone who leaves and comes back that night keeps their rests.
- The limit on tables is a whole number from 1 to 99, or there's none, as in a new club or one saved
  before there were limits. It lasts into later nights. Spaces around the answer don't count, and an
  answer that's refused is cleared.
- The next round has as many full tables as the limit and the attendance allow. Everyone else rests.
- A player's wait is how many rounds running they have rested, up to the last one started. Playing
  or being away for a round ends it. The line about a player gives a wait of two or more.
- Someone who arrives rests, or completes a table if the limit allows another. A lower limit closes
  the highest-numbered tables, and a higher one opens tables after the others.
- A seat that comes free goes to the resting player who has rested most, and among equals to the
  longest wait. If someone leaves while nobody is resting, the last table breaks up, and its players
  count as resting. If they're all equal, the last in the lineup takes the leaver's seat.
- A round that's taken back gets its places back, and is then fitted to the limit now in force. The
  seat of someone who has left since, or at a table that it didn't have, is one that comes free. If
  too few are left for its tables, the last one breaks up.
- When someone sits in, the leaver goes from the next round as in any departure, with that round no
  longer counted among the substitute's rests. So the substitute may have to rest in the next.
- After any of those, anyone else moves only to keep the rests in turn, and as few as possible do.
  Of those who have rested equally, the shortest wait gives up a seat first.
- Swaps are ranked by repeated partnerships, then by how often those pairs have played, and then by
  the same two for opponents. One that raises how often the pairs have played isn't suggested.
- A suggestion never rests someone who rested in the last round, and the draw does so only if the
  order of rests forces it. The organizer may, among those who have rested equally.
- An arrival, a departure, sitting in, a new limit or taking back a round moves as few as it can,
  even if someone then rests twice running.
- After `s` on the seats screen, the notice is "Swapped until no suggestion was left." if a swap is
  held back for a second rest running, and otherwise "Swapped until no swap would help."
- All who rest and are still here are offered to sit in, in alphabetical order. By rule 3, a choice
  is refused if another who rests in that round has rested more, even one who has gone home, so it
  can happen that nobody may sit in. After a refusal, the question stays open for another.
- The pair with more points wins, whatever the target, and equal points are a tie. Points are whole
  numbers from 0 to 4,294,967,295.
- The standings go by the rating in README.md. Players who are level on rating and margin share a
  rank. One scored game is enough for a rank, and a player with no scored game has none.
- Names must differ by more than case and spacing. A player can be renamed but not removed.
- Names that differ by an invisible character are different, and a saved club opens whatever
  characters its names have.
- Alphabetical order ignores case and accents, and Ñ comes after N.
- A shortened name is compared with every player's in the club, here or away, and case doesn't count
  as a difference. If another player's own name ends in its number, that gets a second "#".
- The seats screen lists those who rest four to a row. The scores screen gives their number if their
  names don't fit in the rows that the tables leave, or in one row if they leave none.
- The printed list wraps those who rest between names at 80 columns. A name that's too long for that
  has a line to itself.
- While people are here, the seats screen shows either the cursor's row or, at the top right,
  "Window too small". A row counts as shown if its title is whole, even if its names don't fit. The
  keys work either way.
- Undo goes back as far as the program's start. Otherwise an earlier night can't be changed.
- Undoing anything but a score stays on the same screen.
- Only one copy of the program can have a club open, though `--print` works beside it.
- `--print` creates nothing. If the folder is missing or has no club.json, it says "no saved club
  in" and the folder's name on standard error, and exits with 1. A club is first saved at its first
  change.
- A file whose rests are out of turn is refused with a short message, which README.md explains.
- If something else changes club.json while the club is open, the next save first copies that
  version to replaced-1.json (or the next free number) beside it. The screen says so until the
  program ends.
- A change that was undone still counts as a change, for the save on quitting.
- If a save fails, the screen says so and it's retried every second, and again on quitting. A save
  fails if the club's folder has been removed.

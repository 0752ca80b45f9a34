# Notes

## Open questions
None.

## Rules that always hold
1. If I'm here, I have one seat or one rest in the round. If I'm away, I have neither.
2. Every table has exactly four. The next round never has more tables than the limit, and four of us
   never rest while the limit allows another table.
3. I never rest while someone who has rested less than I have gets to play. Nor does the draw leave
   me resting while it seats someone who has rested as often and waited less.
4. A suggested swap never leaves us with more repeated partnerships.
5. Nothing that's done to the next round or to the limit changes a round that has started, or the
   standings.
6. If I've won more than I've lost, I'm above everyone who hasn't, however much they've played.
7. The scores aren't lost when the program stops. They're saved, or else printed.
8. If I undo a score and then press Enter, I'm typing the score of the game that I undid.
9. The screen never says that no swap would help when one is held back only because it would rest
   someone twice running.
10. A game counts for exactly the four who are shown at its table.
11. Sitting in changes no other seat of that round, no score, and no earlier round.
12. When I retype a refused score, nothing left over is added to what I type.
13. When someone leaves, no more of us at the remaining tables lose our seats than the order of
    rests requires.

## Other rules
Rests and seats:
- A round counts toward rests and repeats from when it starts, which may be before the last one is
  scored. Being away isn't a rest, and someone who comes back that night keeps their rests.
- A player's wait is how many rounds running they have just rested. Playing or being away for a
  round ends it. The line below the seats gives a wait of two or more.
- The limit on tables is a whole number from 1 to 99, and lasts into later nights. A new club has
  none, and an empty answer removes it. Spaces around an answer don't count, and a refused one is
  cleared. A lower limit closes the last tables, and a higher one opens more after them.
- An arrival, a departure, sitting in, a new limit or taking back a round makes no new draw:
  - Someone who arrives goes last. The last player takes a leaver's place, and if too few are left,
    the last table breaks up and its players count as resting. In a round that's taken back, those
    who are still here get their places back, under the limit now in force.
  - Each seat that's new or has come free then goes to whoever has rested most, of those who have no
    seat of their own, and among equals to the longest wait. In a tie, whoever is in it stays.
  - Anyone else moves only to keep the rests in turn. Of those who have rested equally, the shortest
    wait gives up a seat first.
- The draw rests someone twice running only if the order of rests forces it, and it keeps rule 3
  even if that repeats a partnership. The organizer may swap any two who have rested equally.
- Swaps are ranked by repeated partnerships, then by how often those pairs have played, and then by
  the same two for opponents. Each suggestion's figures are exact.
- Repeats with no suggestion get "No single swap would help.", or in rule 9's case, "Only a swap
  that rests someone twice running would help." The notice after `s` is likewise "Swapped until no
  swap would help." or "Swapped until no suggestion was left."

Sitting in:
- It works only in the last round started, at a table with no score. All who rest in that round and
  are still here are offered, in alphabetical order. After a refusal, the question stays open for
  another, though it can happen that nobody may sit in.
- The whole game is the substitute's, and the round is no longer a rest for them, so they may have
  to rest in the next. The leaver is marked away, and has no game and no rest in that round. One `u`
  undoes it all.

Scores and standings:
- The pair with more points wins, whatever the target, and equal points are a tie.
- Points are whole numbers from 0 to 4,294,967,295. Anything else is refused at that pair's Enter,
  with a notice that names them, and the points are emptied from that pair on. In a correction, a
  blank keeps the pair's old points.
- Undoing the entry, correction or erasure of a score shows that game, and the notice gives its
  round, table and points. Any other undo stays on the same screen. Only undo can change an earlier
  night.
- Tonight's standings list those who are here, or have a game or a rest tonight. Players who are
  level share a rank, in alphabetical order. Those with no scored game come last, and have no rank.

Names:
- Names must differ by more than case and spacing. Alphabetical order ignores case and accents, and
  Ñ comes after N.
- A name that's too long for its place is shortened so that it differs from every other player's,
  here or away, whole or shortened, by more than case, spaces and "…". If another player's own name
  ends in its number, that gets a second "#".

Screens and the printed list:
- The seats screen lists those who rest four to a row. The scores screen gives their number if their
  names don't fit in the rows that the tables leave, or in one row if they leave none.
- While people are here, the seats screen shows either the cursor's row or, at the top right,
  "Window too small". A row counts as shown if its title is whole. The keys work either way.
- The printed list has a line for each table if they all fit in 80 columns. Otherwise it has a line
  for each pair, and a pair that's still too wide breaks after the "&". All who rest are listed,
  wrapped between names. Names stay whole, so only a line with a single name can pass 80.

Saving:
- Only one copy of the program can have a club open, though `--print` works beside it.
- A club is first saved at its first change. `--print` creates nothing, and if there's no club.json,
  it says "no saved club in" and the folder's name on standard error, and exits with 1.
- If a save fails, the screen says so, and it's retried every second.
- Once a save has overwritten a version that something else wrote, the screen says where its copy is
  until the program ends. The program also names the copy on stopping.
- On `q`, Ctrl-C or a signal that can be caught, the club is saved again if the last save failed, or
  if club.json is missing or isn't as the program left it. If that fails, the club is printed, and
  the exit code is 1. Nothing is written unless something has changed since opening, and a change
  that was undone counts.

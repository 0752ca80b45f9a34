# Domino Night Partners

A full-screen terminal program for the organizer of a domino club. It seats those who are here two
pairs to a table, rotates partners and opponents, shares out the rests and keeps individual
standings.

    stet build                 # writes tmp/main
    tmp/main                   # opens the club in the folder domino-club, or starts one
    tmp/main tuesdays          # the same, in a folder that you name
    tmp/main --print           # prints the next round's table list, for a pipe to a printer

## Running a night
The keys 1 to 5 choose a screen, and the arrows move around it. `u` undoes, and `q` quits. Every
change is saved as it's made.

| Screen | Keys |
|-|-|
| 1 Players | `a` adds players, Space marks one here or away, `r` renames, `n` begins a new night |
| 2 Seats | Space on two players swaps them, `a` `b` `c` take a suggested swap, `s` swaps until no suggestion is left, `d` draws new seats, `t` sets the limit on tables, `p` writes the list to tables.txt in the club's folder, `g` starts the round |
| 3 Scores | Enter takes a table's points, `x` erases them, `s` lets someone sit in, Left and Right change round, `p` writes that round's list, `b` takes back the last round if it has no scores |
| 4 Standings | `t` switches between tonight and all nights |
| 5 Rounds | Each player's partner and result in each round. Left and Right scroll |

Mark who is here, press `2`, then `d` to mix the first round, and `g` when they sit down. That fixes
the round's seats and draws the next, which follows people as they come and go. A repeated
partnership turns yellow and shows which game of theirs it would be, and `vs*` marks a table with
repeated opponents:

    Table 1    Goyo        &    Dani         vs*  Lázaro       &    Ñico
    Table 2    Iván        &    Caridad      vs*  Kiko         ×2   Beto
    Resting    Fela             Mirta

    a  Swap Dani and Kiko: partnerships -1, opponents -2

A suggestion never rests someone twice running. If there's no suggestion and such a swap is held
back, the screen says "Only a swap that rests someone twice running would help.", and you can make
it by hand. Repeats with no suggestion otherwise get "No single swap would help."

If the club has too few tables for everyone, press `t` on the seats screen and type how many it has,
from 1 to 99. The screen then says "up to 3 tables", and everyone without a seat rests. The limit
lasts into later nights, and an empty answer removes it. A lower limit closes the last tables and a
higher one opens more, without a new draw. A round that has started keeps its tables.

Rests go first to those who have rested least. A player's wait is how many rounds running they have
just rested, and among those who have rested equally, the draw seats the longest waits first, even
if that repeats a partnership. A seat that comes free goes in the same order, and if the last table
breaks up, its players count as resting. The line below the seats gives a wait of two or more, as
"waiting 2 rounds". If those who rested are too many to name on the scores screen, it gives their
number, and `p` prints them all.

Points that aren't a whole number are refused at that pair's Enter, and the notice names the pair.
Type again from there: their points are emptied, and if they're the first pair, so are the second's.
A blank is refused too, except in a correction, where it keeps the pair's old points.

If a player has to leave in mid-game, select their table on the scores screen and press `s`. Choose
who is leaving, and then who sits in, from those who rest in that round and are still here. Esc at
either question changes nothing, and one `u` undoes it all. It works only in the last round started,
at a table that has no score.

The substitute takes the leaver's seat. The whole game is theirs, for partners, opponents and
standings, and the round is no longer a rest for them. The leaver is marked away, and has no game
and no rest in that round. The next round isn't drawn again. It loses the leaver, and the substitute
may have to rest in it, having one rest fewer.

Undoing the entry, correction or erasure of a score shows that game on the scores screen, so Enter
types its score again. The notice gives its round and table, and the points that had been entered or
erased. There's no redo.

The standings go by a rating, (won + half of tied + 1) / (games + 2), and then by the average margin
of points. The extra win and loss keep one lucky game from beating five wins in six.

A name that's too long for its place is shortened, and then differs from every other player's name,
whole or shortened, by more than "…" and spaces. An initial that tells namesakes apart is kept, as
in "J Carlos P". The last resort is a number, as in "Maximi…#2", which means the second player who
was added to the club. It's not a rank or a table, and it never changes.

The printed list has a line for each table if they all fit in 80 columns. Otherwise it has a line
for each pair, and a pair that's still too wide breaks after the "&". Names stay whole, so only a
line with a single name can pass 80.

Quit before you restore a backup. If you've changed anything since opening, and club.json is then
missing or isn't as the program left it, the club is saved again on `q`, Ctrl-C or a signal that can
be caught. The other version is kept in replaced-1.json, or the next free number, and the program
says so. If that save fails, the club is printed instead, and the exit code is 1. If you've changed
nothing, nothing is written.

## Limits
- Rests and repeats count over one night, and start from nothing on the next.
- A latecomer has rested least, and so rests first until level with the others. That can take more
  than one round running, and a limit on tables lengthens the wait, since the others have rested
  more.
- Any crowd that's a whole multiple of the seats plays in fixed shifts that never meet, unless you
  swap by hand. You can do that between shifts that have rested equally.
- A swap that breaks the order of rests is refused. If someone wants to sit out, mark them away for
  that round.
- A swap isn't suggested if it raises how often the pairs have already played together, even when it
  leaves fewer repeated partnerships.
- A substitute is refused if someone else who rests in that round has rested more, even someone who
  has since gone home. The screen says who.
- Sitting in can't be undone after quitting.
- An arrival, a departure, sitting in, a new limit or taking back a round moves as few as it can,
  even if someone then rests twice running. `d` draws new seats, which avoid that if the order of
  rests allows.
- The draw looks one round ahead, since people come and go. So five players over five rounds usually
  get two repeated partnerships, where a plan for the whole night would have none.
- One scored game is enough for a rank in the standings.
- Two names that differ only by an invisible character, as a pasted one may, are two players who
  look the same. Rename one of them. A saved club opens whatever characters its names have.
- A pasted list becomes one name.
- The screens are meant for at least 60 columns by 24 rows. At 80 columns the seats screen needs 12
  rows to show a table, and more under a warning or in a narrower window. With fewer it says "Window
  too small".

## What's proved
Seats and rests:
- Everyone who is here has exactly one seat or rest in the next round, and nobody else has any.
  Every table has four. There are never more tables than the limit, and four never rest while it
  allows another. A round starts with just those seats.
- Nobody rests while someone who has rested less that night has a seat, in the next round or in any
  that has been started.
- The draw never leaves someone resting while it seats a player who has rested as often and waited
  less.
- The draw rests someone two rounds running only if every seated player has rested more, or rested
  in the last round too.
- A suggested swap, or a run of them, never raises the number of pairs who have already been
  partners tonight, and each suggestion's figure for that is exact. Nor does it move someone
  who rested in the last round from a seat to a rest.
- Swapping, drawing, marking attendance and changing the limit never change a round that has
  started, on any night. Entering a score changes only that table's score, and a round that has a
  score can't be taken back.
- Nothing but setting the limit changes it, not even a new night.

Who moves in the next round:
- A free seat goes "in turn" if nobody is left resting who has rested more than the one who gets it,
  or as often and waited longer.
- When someone arrives, leaves or sits in, or a round is taken back, no more players at the
  remaining tables lose their seats than the order of rests requires: whoever loses one has rested
  less than everyone who gets one.
- If a seated player leaves and their table remains, their seat goes in turn. If someone was resting
  already, no other seat changes hands. If the leaver was resting, or at the table that breaks up,
  the last player on the seats screen takes their place.
- Someone who arrives goes last on the seats screen.
- A higher limit leaves the old tables as they were, and any new seats go in turn. A limit that
  leaves as many tables moves nobody.
- A round that's taken back has just the seats that it had, if the same players are here and have as
  many tables. Otherwise those who are still here get their places back, where those still exist.
  Its free seats go in turn.
- After any of those, or when a lower limit closes tables, players move only to keep the rests fair:
  a seat passes to someone who was resting and has rested more.

Sitting in:
- Those who are offered are exactly those who rest in the last round and are still here. The one you
  choose is refused if, and only if, another who rests in it has rested more, even one who has gone
  home. Then nothing changes.
- The substitute gets the leaver's seat and has one rest fewer. The leaver is away, and has no place
  in that round. Nobody else's attendance or number of rests changes.
- No other seat of that round changes, nor any score, nor any earlier round.
- In the next round, the leaver's place is filled as in any departure. Anyone else moves only to
  keep the rests fair, which can cost the substitute their seat in it.

Standings:
- Each player's wins, ties, losses and margin are those of their own scored games.
- The list goes by the rating and then the margin per game, with those who have no game last. A rank
  is one more than the number who did better.
- Whoever has won more than they've lost is above everyone who hasn't, in the list and by rank. Of
  two who have played, with as many ties and losses, the one with more wins is higher. With as many
  ties and wins, so is the one with fewer losses.
- The list of players has each one once. Tonight's list has just those who are here, or have a game
  or a rest tonight. The standings have one row for each player on the list that they're made from.

Players:
- No player is removed, and adding or renaming one changes nobody else.
- No change gives two players the same name. Which names count as the same is only tested.

These proofs are about the club's changes and the tables that are worked out from it, and they stop
short of the screen. That each key makes the right change, and that each screen shows the right
table, is only tested. Undo is outside them too: it puts back an earlier club, so it can remove a
player who was just added, or a round along with its scores.

## What's checked when a club is opened
A saved club is refused, and left as it is, if any of these is so:
- The next round's players aren't exactly those who are here.
- A started round has too few players, an unknown one, one in two places or the wrong number of
  scores. Who was here for it isn't recorded apart from its places, so that can't be checked.
- Someone rests out of turn, in the next round or in a started one of any night.
- Two names differ only in case and spacing.
- A limit isn't a whole number from 1 to 99. A club or a round that has no `"limit"` has no limit.

After an edit by hand, these short messages mean that someone rests while a player who had rested
less that night has a seat. Those who rest are the ones left over at the end of a round's list,
after the fours that its limit allows.

| `breaks a rule on` | The rest that's out of turn is in |
|-|-|
| `"rounds"` | a round that has started tonight |
| `"rounds" and "next"` | the next round |
| `"earlier_nights"` | a round of an earlier night |

## What's only tested
- That a swap that would help is suggested, that the first suggestion is the best single swap, and
  the counts of repeated opponents. These are compared with a plain count on random nights.
- That the screen never says that no swap would help when one is held back only for a second rest
  running. What it says is compared with trying every swap on random nights.
- That the draw avoids repeats. It's a search of one round at a time, so it may miss the best
  lineup, or leave a later round with a repeat that planning ahead would have avoided.
- That waits settle a tie when a player has to take another's seat to keep the rests in turn.
- Who gets a free seat, of those who have the same rests and wait.
- The standings screen: which players and rounds it asks for, the figures as they're printed, and
  the alphabetical order of those who are level. It's compared with a plain count on random nights.
- That a game counts for the four names that the scores screen shows, after people have sat in. It's
  tried on random nights.
- That `s` is refused in an earlier round, at a table with a score, or with nobody to sit in, and
  that the arrows reach all who could sit in.
- That nothing is left over when a refused score is retyped. It's tried on random mistakes.
- That undoing a score selects its game, from any screen. It's tried on random nights.
- The other screens and their keys, the colors of repeats, undo and the printed list.
- That the cursor reaches all who rest, that the scores screen has their names or their number, and
  that the printed list wraps them and the tables at 80 columns.
- That a club which was saved before there were limits opens as it was.
- That the seats screen shows the cursor's row or "Window too small", on terminals of up to 100
  columns by 24 rows that can hold those words.
- What `--print` says when it has no list to print, and that it creates nothing.
- That shortened names can be told apart and keep their initials, for random namesakes and on
  terminals of 60 to 140 columns.
- Saving, including a kill, a power cut or a failing disk in the middle of a save, and saving
  again on quitting.
- That a club.json which something else has changed is copied before it's overwritten. A change that
  comes during the save itself can still be lost.

The tests play two nights of 20 rounds in the built program, one of 203 players with no limit and
one of 200 at five tables.
